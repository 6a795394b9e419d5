// Lemmas about a history's entries and marks.
part of history

// An entry's marks depend only on it and the entry before it, wherever the two have moved to.
proof fn stays_marked<T: Owned>(
  before: History<T>,
  was: Int,
  marks: Marks,
  times: [Moment],
  samples: [Sample<T>?],
  index: Int,
) {
  require 0 <= was < before.times.size, 0 <= index < times.size, times.size == samples.size
  require (was == 0) == (index == 0), times[index] == before.times[was]
  require identical(samples[index], before.samples.items()[was])
  require index == 0 or identical(samples[index - 1], before.samples.items()[was - 1])
  require marks.moves.items().has(times[index]) == before.marks.moves.items().has(times[index])
  require marks.run_starts.items().has(times[index])
    == before.marks.run_starts.items().has(times[index])
  claim is_marked_right(marks, times, samples, index)
}

// The parent is the same at two moments if there's no move between them, or no start of a run.
proof fn keeps_parent<T: Owned>(history: History<T>, first: Moment, last: Moment) {
  require first <= last
  require has_none_in(history.marks.moves.items(), first, last)
    or has_none_in(history.marks.run_starts.items(), first, last)
  decreases (last - first).micros()
  claim history.in_force(first)?.parent == history.in_force(last)?.parent

  times = history.times.items()
  index = entries_until(times, last) - 1
  if index >= 0 and times[index] > first { keeps_parent(history, first, times[index] - tick) }
}

// Within a run, the link is fresh for as long as the run's last sample is.
proof fn run_is_unbroken<T: Owned>(history: History<T>, first: Moment, last: Moment) {
  require has_none_in(history.marks.run_starts.items(), first, last)
  claim every moment: Moment {
    if first <= moment <= last {
      history.fresh_parent(moment) == parent_if_fresh(history.in_force(last), moment)
    }
  } by {
    if first <= moment <= last { fresh_within_run(history, moment, last) }
  }
}

proof fn fresh_within_run<T: Owned>(history: History<T>, at: Moment, last: Moment) {
  require at <= last, has_none_in(history.marks.run_starts.items(), at, last)
  claim history.fresh_parent(at) == parent_if_fresh(history.in_force(last), at)

  keeps_parent(history, at, last)
}

// Just before a run starts, the link isn't fresh under that run's parent.
proof fn run_start_is_a_break<T: Owned>(history: History<T>, start: Moment) {
  require history.marks.run_starts.items().has(start)
  claim start == earliest
    or history.fresh_parent(start) is none
    or history.fresh_parent(start - tick) != history.fresh_parent(start)
}

// Forgetting keeps the entries on either side of each moment that's left.
pub proof fn keeps_neighbors<T: Owned>(
  before: History<T>,
  after: History<T>,
  horizon: Moment,
  at: Moment,
) {
  require after.keeps_entries_of(before, horizon), horizon <= at
  claim after.entry_until(at) == before.entry_until(at)
  claim after.entry_after(at) == before.entry_after(at)
}

pub proof fn same_start<T: Owned>(one: History<T>, other: History<T>, at: Moment) {
  require every time: Moment { one.has_entry(time) == other.has_entry(time) }
  claim one.future_start(at) == other.future_start(at)

  prove one.entry_until(at) == other.entry_until(at)
}

spec fn has_none_in(marks: [Moment], after: Moment, last: Moment) -> Bool {
  every mark in marks { mark <= after or last < mark }
}

spec fn parent_if_fresh<T: Owned>(entry: Sample<T>?, at: Moment) -> NodeId? {
  if entry is some(sample) and at <= sample.fresh_until { sample.parent } else { none }
}

// What one node's link to its parent has been over time.
import ./span { Span, latest, tick }

// A node's position in its tree's list of nodes.
pub type NodeId = Size

pub data Sample<T: Owned> { parent: NodeId, offset: T, fresh_until: Moment }

// An entry is in force from its time until the next entry's. It has no sample if the node was
// detached then.
pub data Entry<T: Owned> { at: Moment, sample: Sample<T>? }

// Each queue is in order of time. The last two let us skip over entries that change nothing.
pub type History<T: Owned> {
  entries: Deque<Entry<T>>,

  // The times of the first entry, and of each that has a different parent from the one before.
  moves: Deque<Moment>,

  // The times at which runs start. A run is a series of entries that have the same parent, with no
  // stale moment between them.
  run_starts: Deque<Moment>,
}

pub fn History.new() -> History<T> {
  History { entries: Deque(), moves: Deque(), run_starts: Deque() }
}

// Returns the entry that's in force at a moment, even if it's stale.
pub fn History.entry_at(self, at: Moment) -> read Entry<T>? {
  @entries.get(count_entries(@entries, at) - 1)
}

pub fn History.parent_at(self, at: Moment) -> NodeId? { @entry_at(at)?.sample?.parent }

// Returns the first entry, if it comes after `at`.
pub fn History.awaited_entry(self, at: Moment) -> read Entry<T>? {
  if @entries.first() is some(first) and at < first.at { first } else { none }
}

// Returns the moments for which an entry would be in force, if it were put at `at`.
pub fn History.term_from(self, at: Moment) -> Span {
  index = count_entries(@entries, at)
  Span { first: at, last: if index < @entries.size { @entries[index].at - tick } else { latest } }
}

// Returns the last moment before the node's parent next changes.
pub fn History.same_parent_until(self, at: Moment) -> Moment { end_before_next(@moves, at) }

// Returns the longest span around `at` in which the node has the same parent and fresh data. It has
// to have fresh data at that moment.
pub fn History.span_at(self, at: Moment) -> Span {
  first = @run_starts[count_marks(@run_starts, at) - 1]
  run_end = end_before_next(@run_starts, at)
  final = @entry_at(run_end)?.sample else panic("a run that has a sample ends with one")
  Span { first, last: min(final.fresh_until, run_end) }
}

// Adds an entry, in place of any that has the same time.
pub fn History.put(edit self, take entry: Entry<T>) {
  var index = count_entries(@entries, entry.at)
  if index > 0 and @entries[index - 1].at == entry.at {
    index -= 1
    @entries.set(index, entry)
  } else {
    @entries.insert(index, entry)
  }

  @update_marks(index)
  if index + 1 < @entries.size { @update_marks(index + 1) }
}

// Drops the entries that were replaced by a later one at or before `at`.
pub fn History.forget_before(edit self, at: Moment) {
  while @entries.size > 1 and @entries[1].at <= at {
    _ = @entries.pop_front()
    _ = @moves.pop_front()
    _ = @run_starts.pop_front()
    @update_marks(0)
  }
}

// Makes `moves` and `run_starts` right about one entry.
fn History.update_marks(edit self, index: Int) {
  entry = @entries[index]
  is_move = index == 0 or @entries[index - 1].sample?.parent != entry.sample?.parent
  set_mark(edit @moves, entry.at, is_move)
  set_mark(edit @run_starts, entry.at, is_move or not lasts_until(@entries[index - 1], entry.at))
}

// Whether an entry is fresh at every moment up to the one before `next`.
fn lasts_until<T: Owned>(entry: Entry<T>, next: Moment) -> Bool {
  entry.sample is some(sample) and next <= sample.fresh_until + tick
}

fn set_mark(edit marks: Deque<Moment>, at: Moment, is_wanted: Bool) {
  count = count_marks(marks, at)
  is_there = count > 0 and marks[count - 1] == at
  if is_wanted and not is_there { marks.insert(count, at) }
  if is_there and not is_wanted { marks.remove(count - 1) }
}

// Returns the last moment before the first mark that's after `at`.
fn end_before_next(marks: Deque<Moment>, at: Moment) -> Moment {
  if marks.get(count_marks(marks, at)) is some(next) { next - tick } else { latest }
}

fn count_entries<T: Owned>(entries: Deque<Entry<T>>, at: Moment) -> Int {
  count_until(entries, at, entry => entry.at)
}

fn count_marks(marks: Deque<Moment>, at: Moment) -> Int { count_until(marks, at, mark => mark) }

// Counts the items whose time is `at` or earlier, in a queue that's in order of time.
inline fn count_until<Item>(items: Deque<Item>, at: Moment, time_of: fn(Item) -> Moment) -> Int {
  // Live data is nearly always recorded and read at the newest end.
  if items.is_empty() or time_of(items[items.size - 1]) <= at { return items.size }

  var low = 0, high = items.size - 1
  while low < high {
    middle = low + (high - low) / 2
    if time_of(items[middle]) <= at { low = middle + 1 } else { high = middle }
  }

  low
}

// What one node's link to its parent has been over time.
import ./span { Span, latest, tick }

// A node's position in its tree's list of nodes.
pub type NodeId = Size

pub data Sample<T: Owned> { parent: NodeId, offset: T, fresh_until: Moment }

// An entry is in force from its time until the next entry's. It has no sample if the node was
// detached then.
pub data Entry<T: Owned> { at: Moment, sample: Sample<T>? }

// A run is a series of entries that have the same parent, with no stale moment between them.
// Keeping the time at which each run starts lets us find its ends without visiting its entries.
// Both queues are in order of time.
pub type History<T: Owned> { entries: Deque<Entry<T>>, run_starts: Deque<Moment> }

pub fn History.new() -> History<T> { History { entries: Deque(), run_starts: Deque() } }

// Returns the entry that's in force at a moment, even if it's stale.
pub fn History.entry_at(self, at: Moment) -> read Entry<T>? {
  @entries.get(count_entries(@entries, at) - 1)
}

pub fn History.parent_at(self, at: Moment) -> NodeId? { @entry_at(at)?.sample?.parent }

// Returns the first entry, if it comes after `at`.
pub fn History.awaited_entry(self, at: Moment) -> read Entry<T>? {
  if @entries.first() is some(first) and at < first.at { first } else { none }
}

// Returns the moments for which an entry would be in force, if it were put at `at`.
pub fn History.term_from(self, at: Moment) -> Span {
  index = count_entries(@entries, at)
  Span { first: at, last: if index < @entries.size { @entries[index].at - tick } else { latest } }
}

// Returns the last moment before the next run starts. The parent stays the same until then.
pub fn History.run_end(self, at: Moment) -> Moment {
  if @run_starts.get(count_starts(@run_starts, at)) is some(next) { next - tick } else { latest }
}

// Returns the longest span around `at` in which the node has the same parent and fresh data. It has
// to have fresh data at that moment.
pub fn History.span_at(self, at: Moment) -> Span {
  first = @run_starts[count_starts(@run_starts, at) - 1]
  run_end = @run_end(at)
  final = @entry_at(run_end)?.sample else panic("a run that has a sample ends with one")
  Span { first, last: min(final.fresh_until, run_end) }
}

// Adds an entry, in place of any that has the same time.
pub fn History.put(edit self, take entry: Entry<T>) {
  var index = count_entries(@entries, entry.at)
  if index > 0 and @entries[index - 1].at == entry.at {
    index -= 1
    @entries.set(index, entry)
  } else {
    @entries.insert(index, entry)
  }

  update_run_start(edit @run_starts, @entries, index)
  if index + 1 < @entries.size { update_run_start(edit @run_starts, @entries, index + 1) }
}

// Drops the entries that were replaced by a later one at or before `at`.
pub fn History.forget_before(edit self, at: Moment) {
  while @entries.size > 1 and @entries[1].at <= at {
    _ = @entries.pop_front()
    _ = @run_starts.pop_front()
    update_run_start(edit @run_starts, @entries, 0)
  }
}

// Whether `next` belongs to the same run as the entry before it.
fn continues<T: Owned>(previous: Entry<T>, next: Entry<T>) -> Bool {
  previous.sample is some(before)
    and next.sample is some(after)
    and before.parent == after.parent
    and next.at <= before.fresh_until + tick
}

// Lists the time of one entry if it starts a run, and otherwise takes it off the list.
fn update_run_start<T: Owned>(
  edit run_starts: Deque<Moment>,
  entries: Deque<Entry<T>>,
  index: Int,
) {
  at = entries[index].at
  starts_run = index == 0 or not continues(entries[index - 1], entries[index])
  started = count_starts(run_starts, at)
  is_listed = started > 0 and run_starts[started - 1] == at
  if starts_run and not is_listed { run_starts.insert(started, at) }
  if is_listed and not starts_run { run_starts.remove(started - 1) }
}

fn count_entries<T: Owned>(entries: Deque<Entry<T>>, at: Moment) -> Int {
  count_until(entries, at, entry => entry.at)
}

fn count_starts(run_starts: Deque<Moment>, at: Moment) -> Int {
  count_until(run_starts, at, start => start)
}

// Counts the items whose time is `at` or earlier, in a queue that's in order of time.
inline fn count_until<Item>(items: Deque<Item>, at: Moment, time_of: fn(Item) -> Moment) -> Int {
  // Live data is nearly always recorded and read at the newest end.
  if items.is_empty() or time_of(items[items.size - 1]) <= at { return items.size }

  var low = 0, high = items.size - 1
  while low < high {
    middle = low + (high - low) / 2
    if time_of(items[middle]) <= at { low = middle + 1 } else { high = middle }
  }

  low
}

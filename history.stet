// What one node's link to its parent has been over time.
part proofs/history

import ./room { Room }
import ./span { Span, earliest, latest, tick }
import ./tally { Tally }

// A node's position in its tree's list of nodes.
pub type NodeId = Size

pub data Sample<T: Owned> {
  parent: NodeId,
  offset: T,
  fresh_until: Moment,
  is_smooth: Bool,

  // What's left of a smooth sample whose place a reparenting took. Few samples have one, so it's
  // boxed to keep the others small.
  replaced: Box<Target<T>>? = none,
}

// The end of a blend. The smooth sample before an entry blends toward it, if it has this parent.
pub data Target<T: Owned> { parent: NodeId, offset: T }

fn Sample.as_target<T: Owned + Copy>(self) -> Target<T>? {
  if @is_smooth { Target { parent: @parent, offset: @offset } } else { @replaced?.value }
}

// How far a link has come on its way from one sample to the next, whose offset is `later`.
pub data Progress<T: Owned> { later: T, elapsed: Duration, interval: Duration }
  where 0s < elapsed < interval

// How an edit changed which parents a history has samples under. It adds at most one sample, but
// may drop many.
pub data ParentChange { gained: NodeId? = none, lost: List<NodeId> = [] }

// A series of entries, each of which is in force from its time until the next one's. Every queue is
// in order of time.
pub type History<T: Owned> {
  // The times are kept apart from the samples so that a search reads less memory.
  times: Deque<Moment>,

  // An entry has no sample if the node was detached then.
  samples: Deque<Sample<T>?>,

  marks: Marks,

  // The queues all give back their spare room together.
  room: Room,

  // Each sample's parent. One that stayed after its last sample had gone would slow cycle checks.
  pub readonly parents: Tally<NodeId>,
}
  claim @samples.size == @times.size
  claim is_ascending(@times.items())
  claim every index in 0..@times.size {
    if @samples.items()[index] is some(sample) { @times[index] <= sample.fresh_until }
  }
  claim every id: NodeId {
    @parents.has(id) == any entry in @samples.items() { entry?.parent == id }
  }
  claim every id: NodeId { @parents.count(id) == count_under(@samples.items(), id) }
  claim are_among(@marks, @times.items())
  claim every index in 0..@times.size {
    is_marked_right(@marks, @times.items(), @samples.items(), index)
  }

// The times of the entries that change something, which let a search skip over the rest.
type Marks {
  // The first entry, and each that has a different parent from the one before.
  moves: Deque<Moment>,

  // The entries that start a run. A run is a series of entries that have the same parent, with no
  // stale moment between them.
  run_starts: Deque<Moment>,
}
  claim is_ascending(@moves.items())
  claim is_ascending(@run_starts.items())

pub fn History.new() -> History<T> {
  claim every at: Moment { result.in_force(at) is none }
  claim result.times.is_empty() and every id: NodeId { not result.parents.has(id) }

  marks = Marks { moves: Deque(), run_starts: Deque() }
  History { times: Deque(), samples: Deque(), marks, room: Room.new(0), parents: Tally.new() }
}

// Returns the sample that's in force at a moment, even if it's stale. Inlining it takes a tenth off
// a lookup of recent data.
pub inline fn History.sample_at(self, at: Moment) -> read Sample<T>? {
  claim (result is none) == (@in_force(at) is none)
  claim if result is some(sample) { identical(some(sample), @in_force(at)) }

  count = count_until(@times, at)
  if count > 0 and @samples[count - 1] is some(sample) { sample } else { none }
}

pub fn History.parent_at(self, at: Moment) -> NodeId? {
  claim result == @in_force(at)?.parent

  @sample_at(at)?.parent
}

// Returns the parent that the node had just before a moment.
pub fn History.parent_before(self, at: Moment) -> NodeId? {
  claim result == @in_force_before(at)?.parent

  if at == earliest { none } else { @parent_at(at - tick) }
}

pub fn History.has_entry_at(self, at: Moment) -> Bool {
  claim result == @has_entry(at)

  @times.get(count_until(@times, at) - 1) == at
}

// Returns what the entry at exactly this moment gives the sample before it to blend toward.
pub fn History.target_at<T: Owned + Copy>(self, at: Moment) -> Target<T>? {
  claim identical(result, @target(at))

  if @has_entry_at(at) { @sample_at(at)?.as_target() } else { none }
}

// Returns how far the link is between two samples that blend. It's none wherever a sample holds.
pub fn History.progress_at<T: Owned + Copy>(self, at: Moment) -> Progress<T>? {
  claim identical(result, @progress(at))

  next = count_until(@times, at)
  if next == 0 or next == @times.size { return none }
  (start, end) = (@times[next - 1], @times[next])
  if start < at
      and @samples[next - 1] is some(earlier)
      and earlier.is_smooth
      and @samples[next]?.as_target() is some(later)
      and earlier.parent == later.parent
      and end <= earlier.fresh_until {
    Progress { later: later.offset, elapsed: at - start, interval: end - start }
  } else {
    none
  }
}

// Returns the time of the newest entry, if that's a smooth sample from before `at`.
pub fn History.waiting_since(self, at: Moment) -> Moment? {
  claim result == @wait_start(at)

  newest = try @times.last()
  if newest < at and @samples[@samples.size - 1] is some(sample) and sample.is_smooth {
    newest
  } else {
    none
  }
}

// Returns the time of the first entry, if that comes after `at`.
pub fn History.start_after(self, at: Moment) -> Moment? {
  claim result == @future_start(at)

  if @times.first() is some(start) and at < start { start } else { none }
}

// Returns the moments for which an entry would be in force, if it were put at `at`.
pub fn History.term_from(self, at: Moment) -> Span {
  claim result.first == at and at <= result.last
  claim every moment: Moment { result.has(moment) == @would_reach(at, moment) }

  Span { first: at, last: end_before_next(@times, at) }
}

// Returns the last moment before the node's parent next changes.
pub fn History.same_parent_until(self, at: Moment) -> Moment {
  claim at <= result
  claim every moment: Moment {
    if at <= moment <= result { @in_force(moment)?.parent == @in_force(at)?.parent }
  } by {
    if at <= moment <= result { keeps_parent(self, at, moment) }
  }

  // It only stops for a change of parent or the first entry, so a search doesn't crawl.
  claim result == latest
    or @in_force(result + tick)?.parent != @in_force(at)?.parent
    or @future_start(at) == result + tick

  last = end_before_next(@marks.moves, at)
  proof keeps_parent(self, at, last)  // The move that comes next is away from this parent.
  last
}

// Returns the longest span around `at` in which the node has the same parent and fresh data. It has
// to have fresh data at that moment.
pub fn History.span_at(self, at: Moment) -> Span {
  proved require @fresh_parent(at) is not none
  claim never panics
  claim result.has(at)
  claim every moment: Moment {
    if result.has(moment) { @fresh_parent(moment) == @fresh_parent(at) }
  }

  claim result.first == earliest or @fresh_parent(result.first - tick) != @fresh_parent(at)
  claim result.last == latest or @fresh_parent(result.last + tick) != @fresh_parent(at)

  first = @marks.run_starts[count_until(@marks.run_starts, at) - 1]
  run_end = end_before_next(@marks.run_starts, at)
  proof keeps_parent(self, at, run_end)
  final = @sample_at(run_end) else panic("a run that has a sample ends with one")

  // The run has data throughout, and there's a break at each end of it.
  proof {
    run_is_unbroken(self, first, run_end)
    run_start_is_a_break(self, first)
    if run_end < latest { run_start_is_a_break(self, run_end + tick) }
  }

  Span { first, last: min(final.fresh_until, run_end) }
}

// Adds an entry, in place of any that has the same time.
pub fn History.put(edit self, at: Moment, take sample: Sample<T>?) -> ignorable ParentChange {
  proved require if sample is some(link) { at <= link.fresh_until }
  claim every moment: Moment {
    identical(
      @in_force(moment),
      if (old self).would_reach(at, moment) { old sample } else { (old self).in_force(moment) },
    )
  }

  claim every moment: Moment {
    @has_entry(moment) == (moment == at or (old self).has_entry(moment))
  }

  claim result.is_between(old @parents, @parents)
  claim result.gained is none or result.gained == (old sample)?.parent

  var change = ParentChange {}
  if sample is some(link) and @parents.add(link.parent) { change.gained = link.parent }
  var index = count_until(@times, at)
  if index > 0 and @times[index - 1] == at {
    index -= 1
    uncount(edit @parents, @samples[index]?.parent, edit change)
    @samples.set(index, sample)
  } else {
    @times.insert(index, at)
    @samples.insert(index, sample)
    @room.grow_to(@times.size)
  }

  @marks.update(@times, @samples, index)
  if index + 1 < @times.size { @marks.update(@times, @samples, index + 1) }

  prove are_among(@marks, @times.items())

  spec added = @times.size - old @times.size
  prove every i in 0..index { is_marked_right(@marks, @times.items(), @samples.items(), i) } by {
    stays_marked(old self, i, @marks, @times.items(), @samples.items(), i)
  }

  prove every i in index + 2..@times.size {
    is_marked_right(@marks, @times.items(), @samples.items(), i)
  } by {
    stays_marked(old self, i - added, @marks, @times.items(), @samples.items(), i)
  }

  change
}

// Removes an entry, so that the one before it lasts until the one after it.
pub fn History.remove(edit self, at: Moment) -> ignorable ParentChange {
  proved require @has_entry(at)
  claim every moment: Moment {
    identical(
      @in_force(moment),
      if (old self).would_reach(at, moment) {
        (old self).in_force_before(at)
      } else {
        (old self).in_force(moment)
      },
    )
  }

  claim every moment: Moment {
    @has_entry(moment) == (moment != at and (old self).has_entry(moment))
  }

  claim result.is_between(old @parents, @parents) and result.gained is none

  var change = ParentChange {}
  index = count_until(@times, at) - 1
  uncount(edit @parents, @samples[index]?.parent, edit change)
  _ = @times.remove(index)
  _ = @samples.remove(index)
  set_mark(edit @marks.moves, at, false)
  set_mark(edit @marks.run_starts, at, false)
  if index < @times.size { @marks.update(@times, @samples, index) }

  prove are_among(@marks, @times.items())

  prove every i in 0..index { is_marked_right(@marks, @times.items(), @samples.items(), i) } by {
    stays_marked(old self, i, @marks, @times.items(), @samples.items(), i)
  }

  prove every i in index + 1..@times.size {
    is_marked_right(@marks, @times.items(), @samples.items(), i)
  } by {
    stays_marked(old self, i + 1, @marks, @times.items(), @samples.items(), i)
  }

  change
}

// Whether `forget_before` would free anything. Most nodes are idle, and asking is much quicker.
pub inline fn History.has_waste(self, at: Moment) -> Bool {
  claim result or @is_trimmed(at)

  (@times.size > 1 and @times[1] <= at) or @room.is_too_large_for(@times.size)
}

// Drops the entries that were replaced by a later one at or before `at`, and gives back the room
// that they and any withdrawn ones took.
pub fn History.forget_before(edit self, at: Moment) -> ignorable ParentChange {
  claim every moment: Moment {
    moment < at or identical(@in_force(moment), (old self).in_force(moment))
  }

  // What's left at an earlier moment is right, if there's anything.
  claim every moment: Moment {
    @in_force(moment) is none or identical(@in_force(moment), (old self).in_force(moment))
  }

  claim @keeps_entries_of(old self, at) and @is_trimmed(at)
  claim result.is_between(old @parents, @parents) and result.gained is none

  var change = ParentChange {}
  for next in 1..@times.size {
    invariant change.is_between(old @parents, @parents) and change.gained is none
    invariant @times.size == old @times.size - (next - 1)
    invariant @keeps_entries_of(old self, at)
    invariant every moment: Moment {
      (moment < at and @in_force(moment) is none)
        or identical(@in_force(moment), (old self).in_force(moment))
    }

    if @times[1] > at { break }
    for parent in @drop_first().lost { change.lost.push(parent) }
  }

  if @room.is_too_large_for(@times.size) { @shrink() }
  change
}

fn History.shrink(edit self) {
  claim @times.items() == (old @times).items()
  claim identical(@samples.items(), (old @samples).items())
  claim identical(@parents, old @parents)

  @times.shrink_to_fit()
  @samples.shrink_to_fit()
  @marks.moves.shrink_to_fit()
  @marks.run_starts.shrink_to_fit()
  @room = Room.new(@times.size)
}

fn History.drop_first(edit self) -> ParentChange {
  proved require @times.size > 1
  claim @times.items() == (old @times).items()[1..]
  claim identical(@samples.items(), (old @samples).items()[1..])
  claim result.is_between(old @parents, @parents) and result.gained is none

  prove is_marked_right(@marks, @times.items(), @samples.items(), 0)
  prove @marks.moves.items()[0] == @times[0] and @marks.run_starts.items()[0] == @times[0]
  var change = ParentChange {}
  uncount(edit @parents, @samples[0]?.parent, edit change)
  _ = @times.pop_front()
  _ = @samples.pop_front()
  _ = @marks.moves.pop_front()
  _ = @marks.run_starts.pop_front()
  @marks.update(@times, @samples, 0)

  prove every i in 1..@times.size {
    is_marked_right(@marks, @times.items(), @samples.items(), i)
  } by {
    stays_marked(old self, i + 1, @marks, @times.items(), @samples.items(), i)
  }

  change
}

// Stops counting an entry that has gone, and notes its parent as lost if no other entry has it.
inline fn uncount(edit parents: Tally<NodeId>, parent: NodeId?, edit change: ParentChange) {
  proved require if parent is some(id) { parents.has(id) }

  if parent is some(id) and parents.remove(id) { change.lost.push(id) }
}

// Makes the marks right about one entry.
fn Marks.update<T: Owned>(edit self, times: Deque<Moment>, samples: Deque<Sample<T>?>, index: Int) {
  proved require 0 <= index < times.size and times.size == samples.size
  claim is_marked_right(self, times.items(), samples.items(), index)
  claim agree_except(@moves.items(), (old @moves).items(), times[index])
  claim agree_except(@run_starts.items(), (old @run_starts).items(), times[index])

  at = times[index]
  is_move = index == 0 or samples[index - 1]?.parent != samples[index]?.parent
  set_mark(edit @moves, at, is_move)
  set_mark(edit @run_starts, at, is_move or not lasts_until(samples[index - 1], at))
}

// Whether there's a sample, and it's fresh up to the moment before `next`.
fn lasts_until<T: Owned>(entry: Sample<T>?, next: Moment) -> Bool {
  entry is some(sample) and next <= sample.fresh_until + tick
}

fn set_mark(edit marks: Deque<Moment>, at: Moment, is_wanted: Bool) {
  proved require is_ascending(marks.items())
  claim is_ascending(marks.items())
  claim marks.items().has(at) == is_wanted
  claim agree_except(marks.items(), (old marks).items(), at)

  count = count_until(marks, at)
  is_there = count > 0 and marks[count - 1] == at
  if is_wanted and not is_there { marks.insert(count, at) }
  if is_there and not is_wanted { marks.remove(count - 1) }
}

// Returns the moment before the first time that's after `at`, or `latest` if there's no such time.
fn end_before_next(times: Deque<Moment>, at: Moment) -> Moment {
  proved require is_ascending(times.items())
  claim at <= result
  claim every time in times { time <= at or result < time }
  claim result == latest or times.items().has(result + tick)

  if times.get(count_until(times, at)) is some(next) { next - tick } else { latest }
}

// Counts the times that are `at` or earlier.
fn count_until(times: Deque<Moment>, at: Moment) -> Int {
  proved require is_ascending(times.items())
  claim result == entries_until(times.items(), at)

  // Live data is nearly always recorded and read at the newest end.
  if times.is_empty() or times[times.size - 1] <= at { return times.size }

  var low = 0, high = times.size - 1
  while low < high {
    middle = low + (high - low) / 2
    if times[middle] <= at { low = middle + 1 } else { high = middle }
  }

  low
}

// The claims above are written in terms of these definitions.

spec fn is_ascending(times: [Moment]) -> Bool {
  every j in 0..times.size {
    every i in 0..j { times[i] < times[j] }
  }
}

spec fn entries_until(times: [Moment], at: Moment) -> Int {
  claim 0 <= result <= times.size
  claim every i in 0..result { times[i] <= at }
  claim result == times.size or at < times[result]

  times.find_where(time => at < time) else times.size
}

spec fn count_under<T: Owned>(samples: [Sample<T>?], parent: NodeId) -> Int {
  samples.count(entry => entry?.parent == parent)
}

// The sample of the last entry at or before a moment.
pub spec fn History.in_force(self, at: Moment) -> Sample<T>? {
  count = entries_until(@times.items(), at)
  if 0 < count <= @samples.size { @samples.items()[count - 1] } else { none }
}

// The sample of the last entry before a moment.
pub spec fn History.in_force_before(self, at: Moment) -> Sample<T>? {
  if at == earliest { none } else { @in_force(at - tick) }
}

// Whether there's an entry for exactly this moment.
pub spec fn History.has_entry(self, at: Moment) -> Bool { @times.items().has(at) }

// The time of the last entry at or before a moment.
pub spec fn History.entry_until(self, at: Moment) -> Moment? {
  claim if result is some(last) { last <= at and @has_entry(last) }
  claim every time: Moment {
    if time <= at and @has_entry(time) { result is some(last) and time <= last }
  }

  @times.items().get(entries_until(@times.items(), at) - 1)
}

// The time of the first entry after a moment.
pub spec fn History.entry_after(self, at: Moment) -> Moment? {
  claim if result is some(next) { at < next and @has_entry(next) }
  claim every time: Moment {
    if at < time and @has_entry(time) { result is some(next) and next <= time }
  }

  @times.items().get(entries_until(@times.items(), at))
}

// The smooth sample at exactly a moment, even if a reparenting has taken its place.
pub spec fn History.target(self, at: Moment) -> Target<T>? {
  if not @has_entry(at) { return none }
  sample = try @in_force(at)
  if not sample.is_smooth { return sample.replaced?.value }
  Target { parent: sample.parent, offset: sample.offset }
}

// A link blends strictly between two neighboring entries that are smooth samples under one parent,
// if the earlier is still fresh at the time of the later. The later may have been reparented.
pub spec fn History.progress(self, at: Moment) -> Progress<T>? {
  (start, end) = (try @entry_until(at), try @entry_after(at))
  (earlier, later) = (try @in_force(at), try @target(end))
  are_joined = earlier.is_smooth and earlier.parent == later.parent
  if are_joined and start < at < end <= earlier.fresh_until {
    Progress { later: later.offset, elapsed: at - start, interval: end - start }
  } else {
    none
  }
}

// A link is waiting if its newest entry is a smooth sample from before the moment.
pub spec fn History.wait_start(self, at: Moment) -> Moment? {
  (start, sample) = (try @entry_until(at), try @in_force(at))
  if @entry_after(at) is none and sample.is_smooth and start < at { start } else { none }
}

// Whether this has the entries of `before`, less any that a later one has replaced by `horizon`.
pub spec fn History.keeps_entries_of(self, before: History<T>, horizon: Moment) -> Bool {
  dropped = before.times.size - @times.size
  dropped >= 0
    and @times.items() == before.times.items()[dropped..]
    and (dropped == 0 or (@times.size > 0 and @times[0] <= horizon))
}

// Whether this is exactly how one set of parents became another.
pub spec fn ParentChange.is_between(self, before: Tally<NodeId>, after: Tally<NodeId>) -> Bool {
  every id: NodeId {
    (@gained == id) == (after.has(id) and not before.has(id))
      and @lost.has(id) == (before.has(id) and not after.has(id))
  }
}

// Whether at most one entry is from `horizon` or before.
pub spec fn History.is_trimmed(self, horizon: Moment) -> Bool {
  every index in 1..@times.size { horizon < @times.items()[index] }
}

// The time of the first entry, if there's none at or before `at`.
pub spec fn History.future_start(self, at: Moment) -> Moment? {
  claim if result is some(first) { at < first and @has_entry(first) and @in_force(at) is none }
  claim if result is some(first) {
    every time: Moment { not @has_entry(time) or first <= time }
  }

  if entries_until(@times.items(), at) == 0 { @times.items().first() } else { none }
}

// Whether an entry that's put at `at` would be the last one at or before `moment`.
pub spec fn History.would_reach(self, at: Moment, moment: Moment) -> Bool {
  at <= moment and every time in @times { time <= at or moment < time }
}

// The parent at a moment, if the link is fresh then.
pub spec fn History.fresh_parent(self, at: Moment) -> NodeId? {
  if @in_force(at) is some(sample) and at <= sample.fresh_until { sample.parent } else { none }
}

spec fn agree_except(a: [Moment], b: [Moment], at: Moment) -> Bool {
  (every time in a { time == at or b.has(time) }) and every time in b { time == at or a.has(time) }
}

spec fn are_among(marks: Marks, times: [Moment]) -> Bool {
  (every mark in marks.moves.items() { times.has(mark) })
    and every mark in marks.run_starts.items() { times.has(mark) }
}

spec fn is_marked_right<T: Owned>(
  marks: Marks,
  times: [Moment],
  samples: [Sample<T>?],
  index: Int,
) -> Bool {
  if not 0 <= index < min(times.size, samples.size) { return false }
  at = times[index]
  is_move = index == 0 or samples[index - 1]?.parent != samples[index]?.parent
  follows_on = index > 0 and samples[index - 1] is some(before) and at - before.fresh_until <= tick
  marks.moves.items().has(at) == is_move
    and marks.run_starts.items().has(at) == (is_move or not follows_on)
}

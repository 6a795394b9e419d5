import ./tests/helpers { time }

data Entry { at: Moment, sample: Sample<Int> } where at <= sample.fresh_until

fn sampled(parent: NodeId, seconds: Int, max_age: Duration) -> Entry {
  at = time(seconds)
  Entry {
    at,
    sample: Sample { parent, offset: seconds, fresh_until: at + max_age, is_smooth: false },
  }
}

fn add(edit history: History<Int>, entry: Entry) { history.put(entry.at, entry.sample) }

fn history_of(entries: [Entry]) -> History<Int> {
  var history = History<Int>.new()
  for entry in entries { add(edit history, entry) }
  history
}

test "the latest entry at or before a moment is in force, whatever order they came in" {
  history = history_of([sampled(0, 20, 1s), sampled(0, 30, 1s), sampled(0, 10, 1s)])
  expect history.sample_at(time(10) - tick) is none
  expect history.sample_at(time(10))?.offset == 10
  expect history.sample_at(time(30) - tick)?.offset == 20
  expect history.sample_at(latest)?.offset == 30
}

test "an entry replaces one that has the same time" {
  history = history_of([sampled(0, 10, 1s), sampled(1, 10, 2s)])
  expect history.samples.size == 1 and history.parent_at(time(10)) == 1
}

test "a late sample joins the spans on either side of it" {
  var history = history_of([sampled(0, 0, 10s), sampled(0, 20, 10s)])
  expect history.span_at(time(5)) == Span { first: time(0), last: time(10) }
  add(edit history, sampled(0, 10, 10s))
  expect history.span_at(time(5)) == Span { first: time(0), last: time(30) }
}

test "a late sample with another parent splits a span" {
  history = history_of([sampled(0, 0, 60s), sampled(0, 20, 60s), sampled(1, 10, 60s)])
  expect history.span_at(time(0)) == Span { first: time(0), last: time(10) - tick }
  expect history.span_at(time(10)) == Span { first: time(10), last: time(20) - tick }
  expect history.span_at(time(20)) == Span { first: time(20), last: time(80) }
}

test "a single stale moment breaks a span" {
  unbroken = history_of([sampled(0, 0, 1s - tick), sampled(0, 1, 0s)])
  expect unbroken.span_at(time(0)).last == time(1)
  broken = history_of([sampled(0, 0, 1s - tick * 2), sampled(0, 1, 0s)])
  expect broken.span_at(time(0)).last == time(1) - tick * 2
}

test "a span can cover all of time" {
  sample = Sample { parent: 0, offset: 1, fresh_until: latest, is_smooth: false }
  history = history_of([Entry { at: earliest, sample }])
  expect history.span_at(each(earliest, latest)) == Span { first: earliest, last: latest }
}

test "an entry is only found at exactly its time" {
  history = history_of([sampled(0, 10, 60s), sampled(1, 20, 60s)])
  expect history.has_entry_at(time(each(10, 20)))
  expect not history.has_entry_at(each(earliest, time(10) - tick, time(10) + tick, latest))
}

test "the parent before a moment leaves out that moment's own entry" {
  sample = Sample { parent: 0, offset: 1, fresh_until: latest, is_smooth: false }
  history = history_of([Entry { at: earliest, sample }, sampled(1, 20, 60s)])
  expect history.parent_before(earliest) is none
  expect history.parent_before(time(20)) == 0 and history.parent_before(time(20) + tick) == 1
}

test "removing any entry leaves the same entries and marks as never adding it" {
  entries = [
    sampled(0, 0, 10s),
    sampled(0, 10, 10s),
    sampled(0, 20, 60s),
    sampled(1, 30, 10s),
    sampled(0, 40, 0s),
    sampled(0, 50, 10s),
  ]

  index = each(0..entries.size)
  var history = history_of(entries)
  history.remove(entries[index].at)
  without = history_of(entries[..index] + entries[index + 1..])
  expect history.times == without.times and history.samples == without.samples
  expect history.marks == without.marks
}

test "forgetting keeps only what's still in force, so a stream needs no more memory" {
  var history = History<Int>.new()
  max_age = each(0s, 1s)
  for seconds in 0..100 {
    add(edit history, sampled(0, seconds, max_age))
    history.forget_before(time(seconds) - 1500ms)
    expect history.samples.size <= 3 and history.marks.run_starts.size <= 3
  }
}

test "forgetting frees old parents too, and keeps those that are still in force" {
  var history = History<Int>.new()
  for seconds in 0..100 {
    add(edit history, sampled(seconds, seconds, 1s))
    history.forget_before(time(seconds) - 1s)
    expect history.parents.size() <= 2
    expect history.parents.has(seconds) and history.parents.has(max(seconds - 1, 0))
  }
}

type Small = Int where 0 <= it <= 3

// A parent of none is a detach.
type Edit = put(Small, Small?) | remove(Small) | forget(Small)

test "a history lists just the parents that it has, however its entries went" (edits: List<Edit>) {
  var history = History<Int>.new()
  for change in edits {
    match change {
      :put(seconds, parent) =>
        history.put(time(seconds), parent.map(id => sampled(id, seconds, 1s).sample))
      :remove(seconds) => if history.has_entry_at(time(seconds)) { history.remove(time(seconds)) }
      :forget(seconds) => history.forget_before(time(seconds))
    }

    for id in 0..=3 {
      expect history.parents.has(id) == history.samples.any(entry => entry?.parent == id)
    }
  }
}

test "a gap in the data isn't a change of parent" {
  history = history_of([sampled(0, 0, 1s), sampled(0, 10, 1s), sampled(1, 20, 1s)])
  expect history.same_parent_until(time(-5)) == time(0) - tick
  expect history.same_parent_until(time(0)) == time(20) - tick
  expect history.same_parent_until(time(20)) == latest
}

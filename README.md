# frametree
Relates any two nodes in a tree of timestamped, invertible offsets, such as a robot's parts, a
scene's objects or nested timelines. You supply the transform type, and record where each node is in
its parent's frame. A lookup finds the path as it stood at some moment, and returns the combined
transform and the span of time for which that path has data.

Add it with `stet add DIR local/frametree`, where DIR is this folder. That reports some guards and
calls of `panic`. The package's own checks prove that none of them is ever reached, but your
program's build doesn't check that again.

```stet
import local/frametree { Transform, Tree }

// A position along a line.
data Shift { meters: Int }

Shift is Transform {
  fn identity() -> Shift { Shift { meters: 0 } }
  fn compose(self, inner: Shift) -> Shift { Shift { meters: @meters + inner.meters } }
  fn inverse(self) -> Shift { Shift { meters: -@meters } }
}

fn main() {
  start = Moment.epoch()
  var tree = Tree<Shift>.new()
  tree.fix("crate", "track", Shift { meters: 30 })
  tree.record("cart", "track", Shift { meters: 28 }, start, max_age: 2s)

  // The crate is loaded onto the cart, which then moves.
  tree.reparent("crate", "cart", start)
  tree.record("cart", "track", Shift { meters: 40 }, start + 1s, max_age: 2s)

  crate = tree.lookup("crate", "track", start + 1s)
  Console.print("{crate.transform.meters} m, with data until {crate.span.last - start}")

  _ = tree.lookup("crate", "track", start + 5s) catch error { Console.print("{error}") }
}
```
```text
42 m, with data until 3s
the link from cart to its parent track is stale after 1970-01-01T00:00:03.000Z
```
demo/main.stet is a longer program, with a robot that turns.

## Blending
A sample holds until the next one, unless you record both with `is_smooth: true` and your transform
names a `Blend`. A type that names none holds even its smooth samples, which can still be waiting.

After its newest smooth sample a link is *waiting*. The lookup answers from that sample while it's
fresh, but the next one may revise the answer, so check `waiting` before you rely on it.

```stet
import local/frametree { Blender, Transform, Tree, Waiting }

data Shift { meters: Int }

Shift is Transform {
  Blend = Linear

  fn identity() -> Shift { Shift { meters: 0 } }
  fn compose(self, inner: Shift) -> Shift { Shift { meters: @meters + inner.meters } }
  fn inverse(self) -> Shift { Shift { meters: -@meters } }
}

data Linear {}

// This is only called with 0s < elapsed < interval.
Linear is Blender<Shift> {
  fn blend(earlier: Shift, later: Shift, elapsed: Duration, interval: Duration) -> Shift {
    moved = ((later.meters - earlier.meters) * elapsed.micros()).floor_div(interval.micros())
    Shift { meters: earlier.meters + moved }
  }
}

fn main() {
  start = Moment.epoch()
  var tree = Tree<Shift>.new()
  tree.fix("crate", "track", Shift { meters: 50 })
  tree.record("cart", "track", Shift { meters: 0 }, start, max_age: 10s, is_smooth: true)
  tree.record("cart", "track", Shift { meters: 80 }, start + 10s, max_age: 10s, is_smooth: true)
  Console.print("{tree.lookup("cart", "track", start + 4s).transform.meters} m at 4s")

  // If an answer is waiting, you can ask again at the moment of that link's newest sample.
  if tree.lookup("cart", "track", start + 12s).waiting is some(waiting) {
    settled = tree.lookup("cart", "track", waiting.newest)
    Console.print("{settled.transform.meters} m at {waiting.newest - start}")
  }

  // Or you can wait for its next sample, as a reparenting has to.
  tree.reparent("crate", "cart", start + 12s) catch Waiting(waiting) { Console.print("{waiting}") }
  tree.record("cart", "track", Shift { meters: 90 }, start + 15s, max_age: 10s, is_smooth: true)
  tree.reparent("crate", "cart", start + 12s)
  Console.print("{tree.lookup("cart", "track", start + 12s).transform.meters} m at 12s")
}
```
```text
32 m at 4s
80 m at 10s
the link from cart to its parent track is waiting for a sample after 1970-01-01T00:00:10.000Z
84 m at 12s
```
demo/turning.stet blends a heading that wraps around, and puts off the answers that are waiting.

- Two neighboring smooth samples blend if they name the same parent, and are no further apart than
  the earlier one's `max_age`. Everywhere else a link holds, and nothing is extrapolated.
- If several links on the path are waiting, `waiting` names the one whose newest sample is oldest.
  Asking again then is an ordinary lookup. It fails if that moment is forgotten or another link had
  no data yet, and may be waiting too if the path was different.
- An answer that isn't waiting keeps its transform, so long as each new entry is later than both the
  moment that you asked for and its node's newest entry. A late one can still change it, and so can
  a withdrawal.
- A reparenting's sample is held. If it takes the place of one of the child's smooth samples, the
  stretch before it still blends toward that sample, until you withdraw the reparenting or replace
  it with another kind of entry. If it comes between two samples, the stretch before it is held.

## Withdrawing
`withdraw` takes back a node's entry at exactly one moment, whether that's a sample, a fixed link, a
reparenting's sample or a `detach`. The entry before it then lasts until the one after it.

```stet
import local/frametree { NoEntry, Transform, Tree }

data Shift { meters: Int }

Shift is Transform {
  fn identity() -> Shift { Shift { meters: 0 } }
  fn compose(self, inner: Shift) -> Shift { Shift { meters: @meters + inner.meters } }
  fn inverse(self) -> Shift { Shift { meters: -@meters } }
}

fn main() {
  start = Moment.epoch()
  var tree = Tree<Shift>.new()
  tree.record("cart", "track", Shift { meters: 28 }, start, max_age: 10s)
  tree.record("cart", "track", Shift { meters: 500 }, start + 5s, max_age: 10s)

  tree.withdraw("cart", start + 5s)
  Console.print("{tree.lookup("cart", "track", start + 6s).transform.meters} m at 6s")

  tree.withdraw("cart", start + 5s) catch NoEntry(error) { Console.print("{error}") }
}
```
```text
28 m at 6s
cart has no entry at 1970-01-01T00:00:05.000Z
```
A sample that the entry had replaced doesn't come back, and a reparenting that used it isn't
revised. A link that was fixed with no `since` is at `earliest`.

A withdrawal is refused with the first of these that applies.

| Failure | Means |
|-|-|
| `:forgotten(horizon)` | The moment is at or before one that was given to `forget_before`, other than `earliest`. |
| `:unknown(name)` | No link has ever named that node. |
| `NoEntry { node, at }` | The node has no entry at exactly that moment. |
| `Cycle { link, at }` | The link before the entry would last until it put the node under itself. Withdraw or end another link of that cycle first. |

## Calls
An offset converts from the child's frame to the parent's, and `a.compose(b)` applies `b` first. To
use a transform type from another package, wrap it in a record of your own.

| Call | What it does |
|-|-|
| `record(child, parent, offset, at, max_age, is_smooth = false)` | Adds a sample, which is in force until the child's next one, and is stale once it's older than `max_age`. Samples may come in any order, and one replaces another for the same moment. |
| `fix(child, parent, offset, since = earliest)` | Adds a sample that never goes stale. |
| `reparent(child, parent, at, max_age = never_stale)` | Adds the sample that puts a node under a new parent without moving it. It uses the data that's there, so record the moment's other samples first. |
| `detach(node, at)` | Makes a node a root until its next sample. |
| `withdraw(node, at)` | Removes the node's entry at exactly that moment. Its name is kept, even if it has no entries left. |
| `lookup(node, relative_to, at)` | Returns a `transform` from the first node's frame to the second's, a `span` whose `first` and `last` moments are both included, and `waiting`, which is none or has a `link` and the moment of its `newest` sample. |
| `parent(node, at)` | Returns the node's parent at that moment, if it had one. |
| `forget_before(at)` | Frees old samples, so that the tree's memory is in proportion to the names and entries that are left. Nothing is dropped until you call it, and nodes' names are always kept. |

A link that would put a node under itself is refused with `Cycle`. A lookup fails with a
`LookupError`, and so does a `reparent` that can't relate its two nodes. Failing those, a `reparent`
is refused with `Waiting` if a link between its nodes is waiting, other than the child's own.

| Case | Means |
|-|-|
| `:missing(link, first)` | That link on the path has no data until `first`. |
| `:stale(link, last)` | That link on the path was only fresh until `last`. |
| `:disconnected(root, root)` | The nodes were in separate trees. |
| `:unknown(name)` | No link has ever named that node. |
| `:forgotten(horizon)` | The moment is before one that was given to `forget_before`. |

Links above the nodes' common ancestor needn't have data.

## Speed
A lookup does a few binary searches for each ancestor of the two nodes. A sample that changes a
node's parent is checked for a cycle until that node's next entry, and so is a withdrawal that
changes it. That's quick if few nodes are below the child, however deep the tree is, or if few are
above the new parent, however often they move, so long as the new parent is never below the child.
Here "below" and "above" follow the links of every moment together, but an entry that's been
withdrawn, replaced or dropped by `forget_before` doesn't count.

These orders of work are still slow. Each call takes time in proportion to the size of the job, so
50,000 of them can take minutes.
- **Changing the middle of a long history.** A late sample or a withdrawal takes time in proportion
  to its distance from the nearer end of its node's history. So sort a large shuffled log before you
  record it, and record a node's earlier log before its later one.
- **Moving a large subtree under a deep node,** again and again, even in order of time. Each move
  climbs the new parent's ancestors.
- **Recording one log of moves after another, or withdrawing one newest first,** if many nodes are
  both above the new parent and below the child. Each check then visits every later move above the
  new parent. Record such logs together, in order of time.
- **Either of those last two, however few the nodes, if the new parent is below the child.** That's
  so if a cup goes on a tray, and the tray has an entry on the cup at some other moment. If that
  entry was a mistake, withdraw it.
- **Looking up or reparenting in a very deep tree.** Both climb to the root, even for a path of one
  link.
- **Forgetting after each sample, with many names.** `forget_before` visits every node that has ever
  been named.

## What's proved
**Changes**
- A sample or a `detach` is in force from its time until the node's next one, whatever order they
  came in, and adding it changes no other. A sample is smooth just if you said so, and a fixed link
  is held and never goes stale.
- `forget_before` drops just the entries that are no longer in force by its moment. From that moment
  on, it changes no transform, and no link starts or stops waiting.
- No node is its own ancestor at any moment that can be looked up.
- `record` and `fix` succeed unless the link is from a node to itself or would make such a cycle. A
  refusal names the link and the first such moment. `detach` succeeds unless its node is unknown.
- `reparent` is refused for just three reasons, in this order: a lookup between its two nodes would
  fail, it would make a cycle, or a link between them is waiting, other than the child's own. If
  several are waiting, it chooses among them as a lookup does.
- A withdrawal removes that one entry, and every other keeps its sample. The entry before it is then
  in force until the one after. `withdraw` succeeds unless one of its four failures applies, and
  otherwise gives the first that does, with the right names and moment.
- The shortcuts in the search for a cycle go by just the links of the entries that are left.
- A change that's refused changes nothing. Only `record` and `fix` add names, and just the two that
  they're given. No call loses a name, and only `forget_before` changes which moments are forgotten.

**Lookups**
- A lookup succeeds exactly when the moment isn't forgotten, the nodes are connected and every link
  between them is fresh. Otherwise it fails with the case in the table above, with the right names
  and moment, and so does a `reparent` that can't relate its nodes.
- If two nodes aren't connected, but would be once every node's first entry was in force, the
  failure is `missing`, and names the first link that has no data yet. If they're connected, a
  failure names the first stale link on the path. NOTES.md says which link counts as first.
- The two nodes aren't connected before that `missing` link starts, so long as no node changes its
  parent in between, other than by its first entry.
- Every link on the path is there and fresh throughout the span. Just outside either end, one of
  them isn't, or the moment is forgotten.
- An answer is waiting exactly when a link on its path is. It names the one whose newest sample is
  oldest, and that sample's moment. NOTES.md says who wins a tie.
- An answer that isn't waiting keeps its transform, and still isn't waiting, when you add an entry
  that's later than both the moment that you asked for and all of its own node's other entries.
- `parent` returns the parent of the sample that's in force, unless the moment is forgotten.
- A lookup's whole answer, or its failure, depends only on the entries that are there, the names in
  the order they were added, and what's forgotten. So a withdrawn entry no longer counts. But its
  names stay, a sample that it replaced is still gone, and a reparenting that used it keeps the
  offset that it got.
- If you record a sample and your next change withdraws it, every lookup answers as it did before,
  so long as the sample added no name and replaced no entry.

**Transforms**
- A link's offset is that of its latest sample, except strictly between two that blend, as described
  above. There it's what your blend returns for their two offsets and the exact durations.
- With any transform, even one that rounds or can overflow, a lookup returns the path's offsets
  combined in order. Each node's side of the path is composed from that node upward, and the result
  is `second.inverse().compose(first)`. `reparent` records just that offset as a held sample, and
  leaves every node under the root that it had at that moment.
- A reparenting at the moment of one of its node's entries changes no transform at any earlier
  moment, and no link starts or stops waiting there. It keeps the smooth sample that it replaces, or
  the one that an earlier reparenting kept, and no other kind of entry keeps one.
- With exact transforms, a lookup agrees with both nodes' positions relative to their root, going
  there and back is the identity, and reparenting leaves every node's position relative to its root
  as it was at that moment. Exact means that the type obeys the laws of a group for all of its
  values (`is_exact`), so it never rounds or overflows. Nothing is asked of its blend.
- With integer offsets that simply add up (`is_additive`), like `Shift` above, going there and back
  comes to zero. A lookup at the moment of a reparenting gives the same offset before and after it,
  if both succeed.

**Every call ends, and none panics,** unless your transform or its blend does that itself, or memory
runs out. A negative `max_age` is checked at run time, and panics at your call.

### Where the proofs stop
- They cover calls that return or fail, so they say nothing of one in which your transform or
  its blend overflows.
- They're checked for an exact type whose order of composition matters and a type that obeys no laws
  (both in proved.stet, with blends that obey no laws either). Those about the demos' calls are
  checked for their floats too, and those about lookups for `Shift`. A claim of your own that relies
  on one has it proved for your type, as slow/importing.sh shows.
- Nothing limits rounding, so with floats, going there and back may not be quite the identity, and a
  reparented node may move a little.
- For integer poses that also turn, only the order of the offsets is proved. Going there and back,
  and reparenting in place, are tested.
- That no call panics is proved by `stet prove` in this folder, through never_panics.stet. It isn't
  checked when you add the package or release your program, where the guards stay in the code. So
  code of yours that's under `must not panic` can't call the package, though code that's under
  `must only panic explicitly` can.

### What's only tested
- The failures' messages, the default arguments, and that a type with no blend holds its samples.
- That a node which was just reparented isn't waiting relative to its old parent.
- That forgetting gives memory back, which test/memory.stet measures.
- Speed. A million samples, a tree that's 200,000 deep and several long logs of moves are recorded
  in good time, and so are deep trees whose links are shuffled, and logs that follow a withdrawn
  mistake. A long log of moves is withdrawn in good time too, and so are a million samples, from the
  two ends of their history.

The tests also compare every call but `fix` with a plain model, at every moment. test/releasing.sh
releases each example above in a new program, and checks what it prints. slow/importing.sh does the
same for every call with several kinds of transform. It isn't part of `stet test`, so run it by
hand.

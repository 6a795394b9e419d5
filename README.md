# frametree
This package tells you where one thing was relative to another at a given moment. It's for things
that are each positioned relative to a parent that may itself be moving, such as a robot's parts, a
scene's objects or nested timelines.

You supply a *transform* type that can be composed and inverted, and record *samples*. Each says
that a node had some offset from its parent at some moment, and how long that stays fresh. A lookup
then follows the links between two nodes as they stood at the moment that you ask for. It returns
their combined transform, and the span of time for which that path has data.

## Getting started
Add the package to your program with `stet add DIR local/frametree`, where DIR is this folder. That
lists some guards and calls of `panic`, which are explained under [What's proved](#whats-proved).

This program loads a crate onto a cart, moves the cart, and asks where the crate is.

```stet
import local/frametree { Transform, Tree }

// A position along a line.
data Shift { meters: Int }

Shift is Transform {
  fn identity() -> Shift { Shift { meters: 0 } }
  fn compose(self, inner: Shift) -> Shift { Shift { meters: @meters + inner.meters } }
  fn inverse(self) -> Shift { Shift { meters: -@meters } }
}

fn main() {
  start = Moment.epoch()
  var tree = Tree<Shift>.new()
  tree.fix("crate", "track", Shift { meters: 30 })
  tree.record("cart", "track", Shift { meters: 28 }, start, max_age: 2s)

  // The crate is loaded onto the cart, which then moves.
  tree.reparent("crate", "cart", start)
  tree.record("cart", "track", Shift { meters: 40 }, start + 1s, max_age: 2s)

  crate = tree.lookup("crate", "track", start + 1s)
  Console.print("{crate.transform.meters} m, with data until {crate.span.last - start}")

  _ = tree.lookup("crate", "track", start + 5s) catch error { Console.print("{error}") }
}
```
```text
42 m, with data until 3s
the link from cart to its parent track is stale after 1970-01-01T00:00:03.000Z
```
The second lookup fails because the cart's last sample is more than 2 s old by then. demo/main.stet
is a longer program, with a robot that turns.

An offset converts from the child's frame to the parent's, and `a.compose(b)` applies `b` first. To
use a transform type from another package, wrap it in a record of your own.

## Calls
Each node has a history of *entries*, which are its samples and its `detach` calls. An entry is in
force until that node's next one, and replaces any that the node has for the same moment. Entries
needn't arrive in order of time, but see [Limits](#limits).

| Call | What it does |
|-|-|
| `record(child, parent, offset, at, max_age, is_smooth = false)` | Adds a sample, and either node if its name is new. The sample is fresh up to exactly `max_age`, and stale after that. |
| `fix(child, parent, offset, since = earliest)` | Adds a sample that never goes stale. |
| `reparent(child, parent, at, max_age = never_stale)` | Adds the sample that puts a node under a new parent without moving it. It works out the offset once, from the data that's there. |
| `detach(node, at)` | Makes a node a root until its next sample. It fails if the name is unknown. |
| `withdraw(node, at)` | Removes the node's entry at exactly that moment. |
| `lookup(node, relative_to, at)` | Returns a `transform` from the first node's frame to the second's, a `span`, and `waiting`, which is explained under [Blending](#blending). |
| `parent(node, at)` | Returns the node's parent at that moment, even if the link was stale. It's none if there was no parent, or the moment is forgotten. |
| `forget_before(at)` | Frees the entries that are no longer in force by that moment. Nothing is dropped until you call it. |

A lookup's span is the longest around your moment in which the same path connects the two nodes and
all of its links are fresh. It includes its `first` and `last` moments, and the transform may change
within it. Links above the nodes' common ancestor needn't have data.

Names are compared exactly. They're always kept, even for a node with no entries left, so a program
that keeps making up names keeps growing.

A lookup that can't relate its two nodes fails with a `LookupError`.

| Case | Means |
|-|-|
| `:missing(link, first)` | That link on the path has no data until `first`. The nodes would be connected if every node's first entry were already in force. |
| `:stale(link, last)` | That link on the path was only fresh until `last`. |
| `:disconnected(root, root)` | The nodes were in separate trees, and not just for want of a missing link. |
| `:unknown(name)` | No link has ever named that node. |
| `:forgotten(horizon)` | The moment is before one that was given to `forget_before`. |

A link that would put a node under itself is refused with `Cycle`, which names the first such
moment. A `reparent` is refused with the first of these that applies: a `LookupError` if it can't
relate its two nodes, a `Cycle`, or `Waiting` if a link between them is waiting, other than the
child's own.

## Blending
A sample is *held* until the next one, unless you record both with `is_smooth: true` and your
transform names a `Blend`. Fixed links and reparentings are always held.

After its newest entry, a link is *waiting* if that entry is a smooth sample. A lookup answers from
that sample while it's fresh, but the next one may revise the answer, so check `waiting` before you
rely on it. A type that names no blend holds even its smooth samples, but they can still be waiting.

```stet
import local/frametree { Blender, Transform, Tree, Waiting }

data Shift { meters: Int }

Shift is Transform {
  Blend = Linear

  fn identity() -> Shift { Shift { meters: 0 } }
  fn compose(self, inner: Shift) -> Shift { Shift { meters: @meters + inner.meters } }
  fn inverse(self) -> Shift { Shift { meters: -@meters } }
}

data Linear {}

// This is only called with 0s < elapsed < interval.
Linear is Blender<Shift> {
  fn blend(earlier: Shift, later: Shift, elapsed: Duration, interval: Duration) -> Shift {
    moved = ((later.meters - earlier.meters) * elapsed.micros()).floor_div(interval.micros())
    Shift { meters: earlier.meters + moved }
  }
}

fn main() {
  start = Moment.epoch()
  var tree = Tree<Shift>.new()
  tree.fix("crate", "track", Shift { meters: 50 })
  tree.record("cart", "track", Shift { meters: 0 }, start, max_age: 10s, is_smooth: true)
  tree.record("cart", "track", Shift { meters: 80 }, start + 10s, max_age: 10s, is_smooth: true)
  Console.print("{tree.lookup("cart", "track", start + 4s).transform.meters} m at 4s")

  // If an answer is waiting, you can ask again at the moment of that link's newest sample.
  if tree.lookup("cart", "track", start + 12s).waiting is some(waiting) {
    settled = tree.lookup("cart", "track", waiting.newest)
    Console.print("{settled.transform.meters} m at {waiting.newest - start}")
  }

  // Or you can wait for its next sample, as a reparenting has to.
  tree.reparent("crate", "cart", start + 12s) catch Waiting(waiting) { Console.print("{waiting}") }
  tree.record("cart", "track", Shift { meters: 90 }, start + 15s, max_age: 10s, is_smooth: true)
  tree.reparent("crate", "cart", start + 12s)
  Console.print("{tree.lookup("cart", "track", start + 12s).transform.meters} m at 12s")
}
```
```text
32 m at 4s
80 m at 10s
the link from cart to its parent track is waiting for a sample after 1970-01-01T00:00:10.000Z
84 m at 12s
```
demo/turning.stet blends a heading that wraps around, and puts off the answers that are waiting.

- Two neighboring smooth samples blend if they name the same parent, and are no further apart than
  the earlier one's `max_age`. Everywhere else a link holds, and nothing is extrapolated.
- If several links on the path are waiting, `waiting` names the one whose newest sample is oldest.
  Asking again then is an ordinary lookup. It fails if that moment is forgotten or another link had
  no data yet, and may be waiting too if the path was different.
- If a reparenting takes the place of one of the child's smooth samples, the stretch before it still
  blends toward that sample. That lasts through further reparentings at that moment, until you
  withdraw the entry or replace it with another kind. If a reparenting comes between two samples,
  the stretch before it is held.

## Withdrawing
`withdraw` takes back a node's entry at exactly one moment, whether that's a sample, a fixed link, a
reparenting or a `detach`. The entry before it then lasts until the one after it.

```stet
import local/frametree { NoEntry, Transform, Tree }

data Shift { meters: Int }

Shift is Transform {
  fn identity() -> Shift { Shift { meters: 0 } }
  fn compose(self, inner: Shift) -> Shift { Shift { meters: @meters + inner.meters } }
  fn inverse(self) -> Shift { Shift { meters: -@meters } }
}

fn main() {
  start = Moment.epoch()
  var tree = Tree<Shift>.new()
  tree.record("cart", "track", Shift { meters: 28 }, start, max_age: 10s)
  tree.record("cart", "track", Shift { meters: 500 }, start + 5s, max_age: 10s)

  tree.withdraw("cart", start + 5s)
  Console.print("{tree.lookup("cart", "track", start + 6s).transform.meters} m at 6s")

  tree.withdraw("cart", start + 5s) catch NoEntry(error) { Console.print("{error}") }
}
```
```text
28 m at 6s
cart has no entry at 1970-01-01T00:00:05.000Z
```
A sample that the entry had replaced doesn't come back, and a reparenting that used it isn't
revised. A link that was fixed with no `since` is at `earliest`.

A withdrawal is refused with the first of these that applies.

| Failure | Means |
|-|-|
| `:forgotten(horizon)` | The moment is at or before one that was given to `forget_before`, other than `earliest`. |
| `:unknown(name)` | No link has ever named that node. |
| `NoEntry { node, at }` | The node has no entry at exactly that moment. |
| `Cycle { link, at }` | The link before the entry would last until it put the node under itself. Withdraw or end another link of that cycle first. |

## Limits
- **With floats, repeated reparenting can grow an error fast.** With a position and a quaternion, a
  node that shouldn't have moved was 0.85 m out after 88 calls. Have `compose` normalize its
  rotation.
- **Samples can't come in just any order if two nodes swap places.** A link lasts until its child's
  next entry, even once it's stale. So it's refused if it would close a cycle before then, though a
  sample that's still to come would have ended it. Record the two nodes' links in order of time,
  and at the same moment, move or detach the old child first.
- **A sample that arrives after a reparenting can move the reparented node, or undo the
  reparenting.** If the cart's sample for the moment of loading is late, the crate jumps with the
  cart. If the crate gets a sample under its old parent, for that moment or a later one, it goes
  back there. So record the moment's samples first, and stop recording the old link. To mend a jump,
  withdraw the reparenting and make it again.
- **A stray sample far in the future turns off waiting for its link,** since it becomes the newest.
  Answers then look settled when they aren't, and `reparent` doesn't wait. Check timestamps before
  you record them. If one gets in, withdraw it, and withdraw and redo any reparenting that should
  have waited.
- **An entry from before the forgotten moment is accepted, but can't be withdrawn.** It may still be
  in force after that moment. To correct it, record another entry for the same moment, or a later
  one.
- **Withdrawing a reparenting also loses the sample whose place it took.** Keep that sample yourself
  if you may need it, and record it again.
- **A `fix` with no `since` doesn't override a later entry.** It starts at `earliest`, and only
  lasts until the node's next entry. To correct a link, give the `since` that you gave before, or
  withdraw the later entries.

## Speed
A lookup does a few binary searches for each ancestor of the two nodes. A sample that changes a
node's parent is checked for a cycle until that node's next entry, and so is a withdrawal that
changes it. That's quick if few nodes are below the child, however deep the tree is, or if few are
above the new parent, however often they move, so long as the new parent is never below the child.
Here "below" and "above" follow the links of every moment together, but an entry that's been
withdrawn, replaced or dropped by `forget_before` doesn't count.

These orders of work are still slow. Each call takes time in proportion to the size of the job, so
50,000 of them can take minutes.
- **Changing the middle of a long history.** A late sample or a withdrawal takes time in proportion
  to its distance from the nearer end of its node's history. So sort a large shuffled log before you
  record it, and record a node's earlier log before its later one.
- **Moving a large subtree under a deep node,** again and again, even in order of time. Each move
  climbs the new parent's ancestors.
- **Recording one log of moves after another, or withdrawing one newest first,** if many nodes are
  both above the new parent and below the child. Each check then visits every later move above the
  new parent. Record such logs together, in order of time.
- **Either of those last two, however few the nodes, if the new parent is below the child.** That's
  so if a cup goes on a tray, and the tray has an entry on the cup at some other moment. If that
  entry was a mistake, withdraw it.
- **Looking up or reparenting in a very deep tree.** Both climb to the root, even for a path of one
  link.
- **Forgetting after each sample, with many names.** `forget_before` visits every node that has ever
  been named.

## What's proved
These promises are proved for any tree and any series of calls.
1. **You never get an answer from missing or stale data.** A lookup succeeds exactly when the moment
   isn't forgotten, the nodes are connected and every link between them is fresh. Otherwise it fails
   with the right case, names and moment.
2. **The answer is that of the path at your moment.** Its transform is the path's offsets, held or
   blended, and combined in order. The path has fresh data throughout the span, and no longer span
   would do.
3. **With exact transforms, going there and back is the identity, and reparenting moves nothing.**
   Every node keeps its position relative to its root at that moment. Exact means that the type
   obeys the laws of a group for all of its values (`is_exact`), so it never rounds or overflows.
   Nothing is asked of its blend.
4. **An answer that isn't waiting keeps its transform,** so long as each new entry is later than
   both your moment and its own node's newest entry. A late entry or a withdrawal can still change
   it. Forgetting changes no transform that can still be looked up.
5. **No node is its own ancestor** at any moment that can be looked up, and a change that's refused
   changes nothing.
6. **Every call ends, and none panics,** unless your transform or its blend does that itself, or
   memory runs out. A negative `max_age` is checked at run time, and panics at your call.

These details are proved too.
- Each change adds or removes just the entries that it should. Only `record` and `fix` add names,
  and no call loses one. A change is refused just for the reasons above, in the order given.
- An answer is waiting exactly when a link on its path is. If several links are waiting, missing or
  stale, the one that's named is the one that this page and NOTES.md give.
- Two nodes aren't connected before their `missing` link starts, so long as no node changes its
  parent in between, other than by its first entry.
- Each side of a path is composed from its node upward, and the result is
  `second.inverse().compose(first)`, even for a transform that rounds. `reparent` records just that
  offset, and leaves every node under the root that it had.
- A reparenting at the moment of one of its node's entries changes no earlier transform.
- A lookup depends only on the entries that are there, the names in the order they were added, and
  what's forgotten. So a withdrawn entry no longer counts.
- With integer offsets that simply add up (`is_additive`), like `Shift` above, going there and back
  comes to zero. A lookup at the moment of a reparenting gives the same offset before and after it,
  if both succeed.
- `parent` returns the parent of the sample that's in force.

### Where the proofs stop
- They cover calls that return or fail, so they say nothing of one in which your transform or its
  blend overflows.
- Nothing limits rounding. With floats, going there and back may not be the identity, and
  reparenting can move a node a long way, as [Limits](#limits) describes.
- They're checked for an exact type whose order of composition matters, and for a type that obeys no
  laws. Both are in proved.stet. Those about the demos' calls are checked for their floats too, and
  those about lookups for `Shift`. A claim of your own that relies on one has it proved for your
  type, as slow/importing.sh shows.
- That no call panics is proved by `stet prove` in this folder, through never_panics.stet. It isn't
  checked when you add the package or release your program, so `stet add` lists the guards, and they
  stay in the code. Code of yours that's under `must not panic` can't call the package, though code
  that's under `must only panic explicitly` can.

### What's only tested
- For integer poses that also turn, going there and back and reparenting in place are only tested.
- So are the failures' messages, the default arguments, and that a type with no blend holds its
  samples.
- A test checks that a node which was just reparented isn't waiting relative to its old parent.
- After forgetting, a tree's memory should be in proportion to the names and entries that are left.
  test/memory.stet measures that.
- test/scale.stet checks speed, with a million samples, a tree that's 200,000 deep, and long logs of
  moves that are recorded and withdrawn in various orders.

The tests also compare every call but `fix` with a plain model, at every moment. test/releasing.sh
releases each example above in a new program, and checks what it prints. slow/importing.sh does the
same for every call with several kinds of transform. It isn't part of `stet test`, so run it by
hand.

# Notes

## Open questions
- **Should a lookup blend between two samples?** The spec only asks that a transform can be composed
  and inverted, so a link holds its latest sample, and nothing is interpolated.
- **When is data stale?** The spec doesn't say. Each sample is recorded with a greatest age. It's
  stale once it's older than that, and still fresh at exactly that age.
- **What is "the span of time for which that path has data"?** We take it as the longest unbroken
  span around the moment in which the same path connects the two nodes and all of its links are
  fresh. It reaches across samples, so the transform may change within it.
- **Is a link missing if the first thing known of its child is a `detach`?** We say no. The node
  counts as a root before then too, so a lookup across it is `disconnected`, even if it later gets a
  parent.
- **Should late data revise a `reparent`?** We say no: it works out its offset once. So if a cart's
  sample for the moment of loading arrives after its crate was reparented, the crate jumps by as much
  as the cart had moved. The alternative is to work the offset out at each lookup.
- **Should a link be refused for a cycle that a later sample would undo?** We refuse it, since a link
  lasts until the child's next sample. So a log in which two nodes swap places loads in some orders
  and not in others. The alternative is to accept every link, and fail the lookups that meet a cycle.
- **Should a node be removable?** None is, so a program that keeps making up names keeps growing, and
  `forget_before` gets slower.

## Rules that always hold
1. I get the path as it stood at the moment that I asked for, whatever order the accepted samples
   came in.
2. With exact transforms, going from one node to another and back is the identity.
3. With exact transforms, reparenting in place moves nothing relative to the root at that moment.
4. I never get an answer from missing or stale data. The lookup fails, and names the link.
5. The path has data at every moment of the span that I'm given, and no longer span would do.
6. No node is ever its own ancestor, at any moment that I can look up.
7. A change that's refused changes nothing.

## Other rules
- A stale link still says who the parent is, so it counts toward a cycle.
- A link lasts until the child's next sample, so it's refused if it would close a cycle at any moment
  before then. If two nodes swap places, record their links in order of time, and at the same moment
  move or detach the old child first.
- If two nodes would be connected once every node's first entry was in force, the lookup fails with
  `missing`. Otherwise they're `disconnected`. An entry is a sample or a `detach`.
- If several links are bad, a missing one is named before a stale one. Among those, it's the first on
  the way up from the first node, or else the first on the way up from the second. If each node
  would be under the other's root, it's the root's link that starts first, or in a tie the first
  node's.
- A later sample of the child takes over from a `reparent`, even one under the old parent.
- After `forget_before`, samples from earlier moments are still accepted, since one may hold past that
  moment. Only a cycle at a moment that can still be looked up is refused, or a link from a node to
  itself.

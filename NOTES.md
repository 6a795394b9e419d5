# Notes

## Open questions
None.

## Rules that always hold
1. I get the path as it stood at the moment that I asked for, and the same answer whatever order the
   accepted samples came in.
2. With exact transforms, going from one node to another and back is the identity, whatever the
   blend returns.
3. With exact transforms, reparenting in place moves nothing relative to the root at that moment,
   whatever the blend returns.
4. I never get an answer from missing or stale data. The lookup fails, and names the link.
5. The path has data at every moment of the span that I'm given, and no longer span would do.
6. No node is ever its own ancestor, at any moment that I can look up.
7. A change that's refused changes nothing.
8. An answer that isn't waiting keeps its transform as more entries arrive, so long as each is later
   than both the moment that I asked for and its node's newest entry. A withdrawal may change it.
9. Forgetting changes no transform that can still be looked up.
10. If I record no smooth samples, nothing is blended and nothing is waiting. Blending changes no
    path, span or lookup failure.
11. A withdrawal removes that one entry, and changes no other.
12. After a withdrawal, every lookup answers from the entries that are left, as if that one had
    never been there.
13. A withdrawal that would close a cycle is refused.
14. A reparenting at the moment of one of its node's entries changes no transform at any earlier
    moment.
15. After forgetting, the tree's memory is in proportion to the names and entries that are left.

## Other rules
- An entry is a sample or a `detach`. A sample is held unless it's recorded as smooth, and fixed
  links and a reparenting's sample are always held.
- A type that supplies no blend accepts smooth samples and holds them, and they can be waiting.
- Each sample has its own greatest age. It's stale once it's older than that, and still fresh at
  exactly that age.
- The span is the longest unbroken one around the moment in which the same path connects the two
  nodes and all of its links are fresh. It reaches across samples, so the transform may change in
  it.
- A link blends strictly between two neighboring entries of its child if both are smooth samples,
  both name the same parent, and they're no further apart than the earlier one's greatest age.
  Everywhere else it holds its latest sample. Each link blends on its own, from child to parent,
  before the offsets are combined.
- If a reparenting takes the place of a smooth sample, that sample still counts as the later of two
  neighbors, through any further reparenting at that moment. It goes when the entry is withdrawn, or
  is replaced by a sample, a fixed link or a `detach`.
- A link is waiting at a moment if its child's newest entry is a smooth sample from before then. Of
  those on its path, an answer names the one whose newest sample is oldest. In a tie, it's the first
  on the way up from the first node, or else from the second.
- `reparent` keeps a node at its blended position. It's refused if a link between the two nodes is
  waiting, other than the child's own, and names one as a lookup would. A failed lookup and a cycle
  both come before that refusal.
- Late data doesn't revise a `reparent`, which works out its offset once. So if a cart's sample for
  the moment of loading arrives after its crate was reparented, the crate jumps with it.
- A later sample of the child takes over from a `reparent`, even one under the old parent.
- A stale link still says who the parent is, so it counts toward a cycle.
- A cycle is refused when it's recorded, even if a later sample would undo it. A link lasts until
  the child's next entry, so it's refused if it would close a cycle at any moment before then. If
  two nodes swap places, record their links in order of time, and at the same moment move or detach
  the old child first.
- If two nodes would be connected once every node's first entry was in force, the lookup fails with
  `missing`. Otherwise they're `disconnected`. So a node whose first entry is a `detach` is
  disconnected before it, even if it later gets a parent.
- If several links are bad, a missing one is named before a stale one. Among those, it's the first
  on the way up from the first node, or else the first on the way up from the second. If each node
  would be under the other's root, it's the root's link that starts first, or in a tie the first
  node's.
- After `forget_before`, samples from earlier moments are still accepted, since one may hold past
  that moment. Only a cycle at a moment that can still be looked up is refused, or a link from a
  node to itself.
- `withdraw` removes a node's entry at exactly the moment given, of whatever kind. The entry before
  then lasts until the one after. A sample that it had replaced doesn't come back, and a `reparent`
  that used it isn't revised.
- A withdrawal is refused for the first of these that applies: its moment is at or before one given
  to `forget_before`, other than the first moment of all; the name is unknown; the node has no entry
  then; the link before would close a cycle at some moment until the node's next entry. The last
  names that link, and the first such moment.
- Names are kept, even for a node with no entries left, and no node can be removed. A program that
  keeps making up names keeps growing, and `forget_before` gets slower.

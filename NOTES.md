# Notes

## Rules that always hold
1. I get the path as it stood at the moment that I asked for, and the same answer whatever order the
   accepted samples came in.
2. With exact transforms, going from one node to another and back is the identity, whatever the
   blend returns.
3. With exact transforms, reparenting in place moves nothing relative to the root at that moment,
   whatever the blend returns.
4. I never get an answer from missing or stale data. The lookup fails, and names the link.
5. The path has data at every moment of the span that I'm given, and no longer span would do.
6. No node is ever its own ancestor, at any moment that I can look up. A link or a withdrawal that
   would close a cycle is refused.
7. A change that's refused changes nothing.
8. An answer that isn't waiting keeps its transform as more entries arrive, so long as each is later
   than both the moment that I asked for and its node's newest entry. A withdrawal may change it.
9. Forgetting changes no transform that can still be looked up, and leaves the tree's memory in
   proportion to the names and entries that are left.
10. A withdrawal removes that one entry, and changes no other. Every lookup then answers from the
    entries that are left, as if that one had never been there.
11. A reparenting at the moment of one of its node's entries changes no transform at any earlier
    moment.

## Other rules
- Each link blends on its own, from child to parent, before the offsets are combined. Blending
  changes no path, span or lookup failure.
- If several links on a path have been waiting equally long, an answer names the first on the way up
  from the first node, or else the first on the way up from the second.
- A node whose first entry is a `detach` is `disconnected` before it, and not `missing`, even if it
  later gets a parent.
- If several links are bad, a missing one is named before a stale one. Among those, it's the first
  on the way up from the first node, or else the first on the way up from the second. If each node
  would be under the other's root, it's the root's link that starts first, or in a tie the first
  node's.
- A cycle at a moment that has been forgotten doesn't stop a link, unless that's from a node to
  itself.

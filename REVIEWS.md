# Reviews

## 2027-01-07, at 1dc87d0
I used the package from new programs, added with `stet add`, and found no wrong answer and no panic.
- 490,000 random calls of every kind agreed with a separate model that never drops an entry. They
  had many ties, both ends of time, ages of zero, and a transform whose order matters.
- Odd names (empty, blank, accented, with a newline or a NUL) and messages at odd moments were fine.
  So were transforms that own a list or can't always be inverted, and a copy of a tree.
- I timed the same entries in different orders. Times are from `stet build`, with a transform of
  seven floats. A stream of 15 million samples, with withdrawals and forgetting, took 4.5 s.

### Bugs, worst first
**1. A program that uses the package can't be released.**
- Input: `stet new app tool empty`, and in it `stet add DIR local/frametree`. Make the README's
  first example src/main.stet, and run `stet release`.
- Right answer: it builds out/main. SPEC.md asks for "a package that other programs import", and
  README.md says that adding it proves that it can't panic.
- What happened: `FAILED: 47 errors. Nothing was built.` All are in the package, such as
  ``ancestry.stet:23:14: error: unproved: This index may be out of range, and `must not panic` covers
  it. This is in package `local/frametree`. Its author needs to fix it.``
- The other two examples fail too, as does a program with one `fix` and one `lookup`, for each of
  three other transforms. It failed at 457a40a as well, before blending. `stet add`, `stet run`,
  `stet build` and `stet prove` pass in the user's program, and so does the package's own release.

**2. A deep tree takes minutes to record in order of time, if each node gets a child first.**
- Input: a chain of keyframes, each with a landmark. For i in 1..=50_000, with `since` at i ms,
  `fix("tip {i}", "{i}", …)` and then `fix("{i}", "{i - 1}", …)`.
- Right answer: under a second. With those two calls swapped, the same tree takes 0.17 s. README.md
  says that the cycle check is "quick if all nodes' samples come in order of time".
- What happened: 238 s. Fixing 20,000 tips first and then their chain, with no `since`, took 26 s.

**3. A wrong link that has been withdrawn still makes later calls take minutes.**
- Input: fix robot on table. Fix tray on cup at -5 ms by mistake, and withdraw that at once. For i
  in 0..50_000, at i ms, fix tray on robot if i is even, and else on table. Then do the same for
  cup, on tray or table.
- Right answer: under a second. Without the mistake, the same entries take 0.17 s. README.md calls
  moves among a few parents quick. It does except moves that "ever led under the child", but no
  entry that's left does, and the owner withdraws an entry to be rid of it.
- What happened: 160 s. Recording the two logs together, in order of time, doesn't avoid it for
  withdrawals: taking back the cup's entries, newest first, then took 158 s, against 0.16 s.

### Known gaps that could hurt, for the owner to decide
- **The middle of a long history is slow to change.** Withdrawing 10 s of wild readings from the
  middle of a million samples at 1 kHz took 145 s. Building the tree again without them takes
  0.17 s. Two sorted logs of 100,000 samples for one link took 99 s, with the later one recorded
  first. README.md gives the cost of one such call, and its advice to sort doesn't help a withdrawal.
- **Moves under a parent that visits many nodes are slow.** With a tray's moves over 10,000 shelves
  recorded, loading 10,000 parcels onto it took 21 s. With 20,000 shelves, withdrawing a cup's 20,000
  moves on and off the tray, newest first, took 49 s.
- **One timestamp far in the future turns off waiting for its link.** A cart has smooth samples of
  0 m at 0 s and 80 m at 10 s, and a stray one at 1,000,000 s. At 12 s it's at 80 m and not waiting,
  so a crate at 50 m can be reparented to it then. After a sample of 90 m at 15 s, the cart is at
  84 m at 12 s, and the crate has jumped to 54 m. Withdrawing the stray sample doesn't mend that.
- **After `forget_before`, a mistake can be accepted and yet can't be withdrawn.** Forget what came
  before 5 s. A `fix` with no `since`, or a sample at 3 s, is accepted and gives the answer at 9 s,
  but withdrawing it at once fails as forgotten. It can only be overwritten or detached.
- **Withdrawing a reparenting loses the sample from the same moment.** README.md says to record the
  moment's samples first. Reparent that cart at 10 s and withdraw it, and the cart is at 0 m at 10 s,
  not 80 m. The ticket asks for this, but nothing tells the caller that a real sample has gone.
- **A withdrawal can be refused with `Cycle`,** even for a link that has long been stale. It behaves
  as the open question in NOTES.md says.

## 2027-01-07, at a4cb8d7
The code is as the review above found it, so I looked elsewhere. I found one more bug, and no panic.
- I measured memory, followed floats through many reparentings, and tried the gaps in NOTES.md that
  aren't listed above. Times and memory are from `stet build`, with a transform of seven floats.
- 90,000 random calls, with ties and both ends of time, printed the same in a native program, under
  `stet run --js`, and from Python through a library that wraps the package.
- A transform can be a variant, generic, empty, a Duration in a record, limited by a `where`, or its
  own blend. A tree can be a constant, or shared by four tasks. A user's own tests run in good time.
- Bug 1 above also stops `stet release --lib python` of that library. I didn't retime bugs 2 and 3.

### Bug
**4. `forget_before` doesn't give back a node's memory, so a long run can use gigabytes.**
- Input: 4,000 parts pass along a belt, one after another, which takes 11 hours. Each has its own
  name, gets 10,000 samples under "belt" that are 1 ms apart, and is then detached. Once a second,
  call `forget_before(now - 10s)`.
- Right answer: a few megabytes. The tree never has more than about 11,000 samples, and a `detach`
  for each part. README.md says that `forget_before` "frees old samples".
- What happened: the program grew by 1.5 MB for each part, to 6 GB. It took 1.5 GB for 1,000 parts.
- NOTES.md warns that names are kept, but they don't account for it. The same 4,000 names with one
  sample each stay within 13 MB, and so do the same 40 million samples under one name.

### Known gaps that could hurt, for the owner to decide
- **With floats, reparenting can move a node a long way.** README.md says "a little". Use a position
  and a unit quaternion, whose inverse is its conjugate. Fix a on a table at (1, 2), turned by 0.3
  rad, and b at (3, 1), turned by 1.1. A second apart, reparent a to b, a to the table, b to a and b
  to the table, and repeat. Nothing should move, but the error grows almost sixfold in each round:
  a is 16 mm out after 76 calls, and 0.85 m out after 88. Its quaternion ends up as zero, and no
  call fails. If `compose` normalizes the quaternion, a stays put, but nothing tells a user to.
- **Reparenting at a node's newest sample changes answers that weren't waiting.** A cart has smooth
  samples of 0 m at 0 s and 80 m at 10 s, and a crate at 50 m is reparented to it at 4 s. Reparent
  the cart to a ferry at 10 s, after that moment's sample, as README.md advises. At 9 s the cart is
  then at 0 m, where it was at 72 m. The crate is at 18 m at 4 s, so it has jumped 32 m on loading.
- **A sample that's only just late can spoil a reparenting for good.** A cart is held at 20 m, and
  a crate at 30 m is reparented to it at 5 s. Then the cart's sample for 5 s arrives, at 28 m. The
  crate is now at 38 m, and stays 8 m out. Only smooth samples make `reparent` wait. If a sample of
  the crate for that moment arrives under its old parent, it silently undoes the reparenting.
- **A history with no cycle can be refused.** Each second from 0 s to 7 s, a and b are on a table,
  except that a is on b at 0 s and 4 s, and b is on a at 2 s and 6 s. Record one node's log and then
  the other's, oldest first. Whichever goes second gets `Cycle`, though every sample is stale after
  500 ms. README.md says that samples "may come in any order", and only NOTES.md warns of this.
- **A `fix` with no `since` can be accepted and change no later answer.** Fix a camera at 1 m since
  0 s, and correct it to 2 m with no `since`. At 5 s it's still at 1 m.
- **Looking up a node's own parent is slow in a deep tree.** Building a chain of 50,000 keyframes
  takes 0.06 s, but 102 s if each new one is looked up relative to the one before. Each path has
  one link. README.md does give the cost as being for each ancestor.

# Reviews

## 2027-01-07, at 1dc87d0
I used the package from new programs, added with `stet add`, and found no wrong answer and no panic.
- 490,000 random calls of every kind agreed with a separate model that never drops an entry. They
  had many ties, both ends of time, ages of zero, and a transform whose order matters.
- Odd names (empty, blank, accented, with a newline or a NUL) and messages at odd moments were fine.
  So were transforms that own a list or can't always be inverted, and a copy of a tree.
- I timed the same entries in different orders. Times are from `stet build`, with a transform of
  seven floats. A stream of 15 million samples, with withdrawals and forgetting, took 4.5 s.

### Bugs, worst first
**1. A program that uses the package can't be released.**
- Input: `stet new app tool empty`, and in it `stet add DIR local/frametree`. Make the README's
  first example src/main.stet, and run `stet release`.
- Right answer: it builds out/main. SPEC.md asks for "a package that other programs import", and
  README.md says that adding it proves that it can't panic.
- What happened: `FAILED: 47 errors. Nothing was built.` All are in the package, such as
  ``ancestry.stet:23:14: error: unproved: This index may be out of range, and `must not panic` covers
  it. This is in package `local/frametree`. Its author needs to fix it.``
- The other two examples fail too, as does a program with one `fix` and one `lookup`, for each of
  three other transforms. It failed at 457a40a as well, before blending. `stet add`, `stet run`,
  `stet build` and `stet prove` pass in the user's program, and so does the package's own release.

**2. A deep tree takes minutes to record in order of time, if each node gets a child first.**
- Input: a chain of keyframes, each with a landmark. For i in 1..=50_000, with `since` at i ms,
  `fix("tip {i}", "{i}", …)` and then `fix("{i}", "{i - 1}", …)`.
- Right answer: under a second. With those two calls swapped, the same tree takes 0.17 s. README.md
  says that the cycle check is "quick if all nodes' samples come in order of time".
- What happened: 238 s. Fixing 20,000 tips first and then their chain, with no `since`, took 26 s.

**3. A wrong link that has been withdrawn still makes later calls take minutes.**
- Input: fix robot on table. Fix tray on cup at -5 ms by mistake, and withdraw that at once. For i
  in 0..50_000, at i ms, fix tray on robot if i is even, and else on table. Then do the same for
  cup, on tray or table.
- Right answer: under a second. Without the mistake, the same entries take 0.17 s. README.md calls
  moves among a few parents quick. It does except moves that "ever led under the child", but no
  entry that's left does, and the owner withdraws an entry to be rid of it.
- What happened: 160 s. Recording the two logs together, in order of time, doesn't avoid it for
  withdrawals: taking back the cup's entries, newest first, then took 158 s, against 0.16 s.

### Known gaps that could hurt, for the owner to decide
- **The middle of a long history is slow to change.** Withdrawing 10 s of wild readings from the
  middle of a million samples at 1 kHz took 145 s. Building the tree again without them takes
  0.17 s. Two sorted logs of 100,000 samples for one link took 99 s, with the later one recorded
  first. README.md gives the cost of one such call, and its advice to sort doesn't help a withdrawal.
- **Moves under a parent that visits many nodes are slow.** With a tray's moves over 10,000 shelves
  recorded, loading 10,000 parcels onto it took 21 s. With 20,000 shelves, withdrawing a cup's 20,000
  moves on and off the tray, newest first, took 49 s.
- **One timestamp far in the future turns off waiting for its link.** A cart has smooth samples of
  0 m at 0 s and 80 m at 10 s, and a stray one at 1,000,000 s. At 12 s it's at 80 m and not waiting,
  so a crate at 50 m can be reparented to it then. After a sample of 90 m at 15 s, the cart is at
  84 m at 12 s, and the crate has jumped to 54 m. Withdrawing the stray sample doesn't mend that.
- **After `forget_before`, a mistake can be accepted and yet can't be withdrawn.** Forget what came
  before 5 s. A `fix` with no `since`, or a sample at 3 s, is accepted and gives the answer at 9 s,
  but withdrawing it at once fails as forgotten. It can only be overwritten or detached.
- **Withdrawing a reparenting loses the sample from the same moment.** README.md says to record the
  moment's samples first. Reparent that cart at 10 s and withdraw it, and the cart is at 0 m at 10 s,
  not 80 m. The ticket asks for this, but nothing tells the caller that a real sample has gone.
- **A withdrawal can be refused with `Cycle`,** even for a link that has long been stale. It behaves
  as the open question in NOTES.md says.

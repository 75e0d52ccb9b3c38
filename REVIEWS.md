# Reviews

## 2027-01-09, at 8751b26

**No bug was found.** Seven cases that could hurt a user are listed below, for the owner to decide.

### What was tried
- A separate model of the catalog, the replay and `emend`, on 22,000 random records with slips, results,
  remarks, comments and mixed line ends. `check` listed the same errors, and `emend` wrote the same bytes.
- `infer` on 8,900 more, on boards from 1 by 2 to 26 by 26. The model agreed with its errors and with
  100,000 diagrams. Each "it takes N" fitted with N errors, and not with one fewer.
- Records of 2 to 10 MB from a file, a pipe and standard input, some with a bad line late on. A link, a
  file that's cut short while it's read (exit code 2), a full disk and a closed output (3).
- Ten million moves with results (0.2 s), in one game, with CR alone, and with a setup for each game.
  Games of 1,000 and 1,001 moves, a move with a million victims, and each of `infer`'s options at its
  largest.
- Fanorona and international draughts, whose rules were recovered. The same games twice, which changed
  no rule or rival. Nonsense records, with up to 20 rules a piece.

### For the owner to decide, worst first
1. **Allowing just the errors that `infer` says it takes gives absurd rules, with no warning.** For
   `tmp/play chess 12500`, `infer` says "it takes 2,540". With `--errors 2540` it exits with 0, and its
   "Likely rules" have pawns, rooks, bishops and knights that all slide in eight directions and leap
   1 by 2. With `--errors 100000` it gives chess and one false rule, as README.md warns that it may.
   Should the report say when the allowance has forced a less likely reading?
2. **A remark can swallow a setup.** Say that one file is `setup 4/4/4/N3`, `game` and
   `a1-b3 1-0 resigns`, with no line end after that. Another is `setup 4/4/4/R3`, `game` and
   `a1-a4 a4-d4`. Joined by `cat`, the second setup is part of the remark, so the rook's game is replayed
   with a knight. `infer` says that N slides orthogonally, and `emend` rewrites both good moves. Both
   exit with 0. A typed `1-0 setup 4/4/4/R3` is passed over too. That's as the ticket asks, but
   should a remark that ends in a position stop the run?
3. **A move in a title or a remark is lost if anything touches it.** `game 1.a1-a4 2.a4-d4` is read as a
   game with no moves, and `check` accepts it by a knight's rules. So is `a1-b3 * 2.b3-b4!`, as a game
   of one move. The ticket on titles allows any word that isn't a move, but rule 7 in NOTES.md promises
   more, and `1.a1-a4` is a common way to write a move. On a line of moves it's refused.
4. **After a missing move, `emend` may change a good one and not call it a guess.** Take the chess game
   `e2-e4 e7-e5 b8-c6 f3xe5 c6xe5`, from which `g1-f3` was lost. Black's `e7-e5` becomes White's
   `e4-e5`, with the plain note `# move 2 was e7-e5`. That follows the rules for corrections, but
   README.md only warns that missing moves "aren't restored".
5. **A remark with a bare move stops the run,** as in `1-0 after b3-d4`, though the ticket says that a
   remark is passed over. The message is clear. This is the open question in NOTES.md.
6. **A file of rules has two surprises.** A rule for `p` is silently given to `P` too, so with
   `p: steps straight back, never capturing`, `check` accepts a capital's move back. And a Latin-1 byte
   in a comment is refused with no line number, though a comment in the records may hold anything.
7. **`emend` can take far more than README.md's figures.** A million moves of queens on 26 by 26, in games
   of 1,000, take 3 s with a thousand slips. They take 30 s if the rules lack the diagonals, and 25 s
   with ten thousand slips (72 s with `--slips 20`). A million games on that board, each with its own
   setup, take 4.7 GB.

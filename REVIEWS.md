# Reviews

## 2027-01-09, at 8751b26

**No bug was found.** Seven cases that could hurt a user are listed below, for the owner to decide.

### What was tried
- A separate model of the catalog, the replay and `emend`, on 22,000 random records with slips, results,
  remarks, comments and mixed line ends. `check` listed the same errors, and `emend` wrote the same bytes.
- `infer` on 8,900 more, on boards from 1 by 2 to 26 by 26. The model agreed with its errors and with
  100,000 diagrams. Each "it takes N" fitted with N errors, and not with one fewer.
- Records of 2 to 10 MB from a file, a pipe and standard input, some with a bad line late on. A link, a
  file that's cut short while it's read (exit code 2), a full disk and a closed output (3).
- Ten million moves with results (0.2 s), in one game, with CR alone, and with a setup for each game.
  Games of 1,000 and 1,001 moves, a move with a million victims, and each of `infer`'s options at its
  largest.
- Fanorona and international draughts, whose rules were recovered. The same games twice, which changed
  no rule or rival. Nonsense records, with up to 20 rules a piece.

### For the owner to decide, worst first
1. **Allowing just the errors that `infer` says it takes gives absurd rules, with no warning.** For
   `tmp/play chess 12500`, `infer` says "it takes 2,540". With `--errors 2540` it exits with 0, and its
   "Likely rules" have pawns, rooks, bishops and knights that all slide in eight directions and leap
   1 by 2. With `--errors 100000` it gives chess and one false rule, as README.md warns that it may.
   Should the report say when the allowance has forced a less likely reading?
2. **A remark can swallow a setup.** Say that one file is `setup 4/4/4/N3`, `game` and
   `a1-b3 1-0 resigns`, with no line end after that. Another is `setup 4/4/4/R3`, `game` and
   `a1-a4 a4-d4`. Joined by `cat`, the second setup is part of the remark, so the rook's game is replayed
   with a knight. `infer` says that N slides orthogonally, and `emend` rewrites both good moves. Both
   exit with 0. A typed `1-0 setup 4/4/4/R3` is passed over too. That's as the ticket asks, but
   should a remark that ends in a position stop the run?
3. **A move in a title or a remark is lost if anything touches it.** `game 1.a1-a4 2.a4-d4` is read as a
   game with no moves, and `check` accepts it by a knight's rules. So is `a1-b3 * 2.b3-b4!`, as a game
   of one move. The ticket on titles allows any word that isn't a move, but rule 7 in NOTES.md promises
   more, and `1.a1-a4` is a common way to write a move. On a line of moves it's refused.
4. **After a missing move, `emend` may change a good one and not call it a guess.** Take the chess game
   `e2-e4 e7-e5 b8-c6 f3xe5 c6xe5`, from which `g1-f3` was lost. Black's `e7-e5` becomes White's
   `e4-e5`, with the plain note `# move 2 was e7-e5`. That follows the rules for corrections, but
   README.md only warns that missing moves "aren't restored".
5. **A remark with a bare move stops the run,** as in `1-0 after b3-d4`, though the ticket says that a
   remark is passed over. The message is clear. This is the open question in NOTES.md.
6. **A file of rules has two surprises.** A rule for `p` is silently given to `P` too, so with
   `p: steps straight back, never capturing`, `check` accepts a capital's move back. And a Latin-1 byte
   in a comment is refused with no line number, though a comment in the records may hold anything.
7. **`emend` can take far more than README.md's figures.** A million moves of queens on 26 by 26, in games
   of 1,000, take 3 s with a thousand slips. They take 30 s if the rules lack the diagonals, and 25 s
   with ten thousand slips (72 s with `--slips 20`). A million games on that board, each with its own
   setup, take 4.7 GB.

## 2027-01-09, a second review, at fe8685b

**Two bugs were found,** both in which rules `infer` calls likely. The seven cases above are still open.

### Bugs, worst first
1. **On clean records, a piece that slides like a rook and steps diagonally is often called a queen.**
   That's shogi's dragon king. This plays chess with one in the queen's place, and with no slips:

       sed '/diagonal\[at\], if/s/9/1/; s/below(1000) == 0/below(1000) < 0/' bench/play.stet > tmp/dragon.stet
       stet build && stet build tmp/dragon.stet -o tmp/dragon
       tmp/dragon chess 100 | tmp/main infer

   - The right answer is `Q: slides orthogonally` and `Q: steps diagonally`, each moving or capturing by
     landing. Q never goes two squares diagonally in its 1,055 moves. `--rules 2` and `--rules 3` give
     that answer, and `--rules 2` rates a diagonal slide as 378 bits less likely than the step.
   - With the default options it prints `Q: slides in all eight directions, moving or capturing by
     landing`, shows no rival for Q even with `--rivals 50`, and exits with 0. So does `--rules 6`.
   - That happens for 9 of the seeds from 1 to 20, and for 2 of them with a million moves. It happened in
     chu shogi too, to the dragon king and the dragon horse.
   - The report does say that the search was cut short, which NOTES.md allows. It's counted as a bug
     since the run gives up within 0.1 s, on 100 clean games, and misses two plain rules by hundreds
     of bits.
2. **A slip that's in the records twice becomes a rule, with no warning.**

       (cat examples/chess.txt; printf 'game\nb1-b3\n') > tmp/once.txt
       tmp/main infer tmp/once.txt --errors 10
       cat tmp/once.txt tmp/once.txt | tmp/main infer --errors 10

   - The first run gives the knight's one rule, and lists `b1-b3` as an error. The second should give the
     same rules and list it twice, since NOTES.md says "The ranking counts a repeated turn once".
   - It reports 0 errors, and adds `N: hops over a neighbor straight forward, moving or capturing by
     landing, from its rank 1`. `check` then accepts the slip by those rules. Repeating just the last
     game does the same.
   - `tmp/play xiangqi 1250` joined to itself, with `--errors 100000`, gives 17 rules in place of 13. One
     lets the king step back outside its palace.

### For the owner to decide
1. **Clean records can give false limits, and README.md only warns of false rules from slips.** In 500
   games of courier chess whose players capture whenever they can, the rook gets three rules, and one is
   `slides up to 4 straight back, never capturing`. In 500 random games of chu shogi, a piece that only
   slides along its file gets `slides up to 4 forward or back` and `slides orthogonally, only capturing
   by landing, from its rank 3`. Neither search was cut short. Chess came out right when its players
   preferred a capture on half of their turns.
2. **Thousands of rivals can fill the memory.** On `tmp/play chess 12500` with `--errors 100000`,
   `--rivals 1000` takes 0.1 s and `--rivals 3000` prints 520 MB. `--rivals 10000` had taken 12 GB and
   printed nothing when it was stopped after a minute.

### What else was tried, and held up
- Fourteen more games, from a separate player: shogi, chu shogi, shatranj, halma, Turkish draughts and
  others. Each was played at random, with captures first, and with slips and missing moves.
- Those records mirrored, with the sides swapped, and with a setup for each game, which changed no rule
  or rival's odds. They gave the same report on 1, 3 and 16 cores, and `check` listed `infer`'s errors.
- The time that the searches take, with `--rules` from 4 to 30 and ten million moves, with the fewest
  errors that fit, with one letter for all pieces, and with 26 kinds moving at random. None took 2 s.
- A board of one square, an empty file of rules, one with a byte-order mark and one from a pipe. Standard
  input that's partly read or closed, UTF-16, and ten million moves with CR alone through a pipe.

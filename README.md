# oldrules

`oldrules` works out how an unknown board game's pieces move, from records of its play. It's for anyone
who has lists of moves and no rulebook. It tests 13,040 candidate rules against every move, picks the
likeliest few for each piece, and prints positions that would settle what's still in doubt.

## A first run

Records are plain text. These have two games on a board of 4 by 4, with a piece called N for each side.
From the top of the project, build the program, save the records, and infer the rules:

    stet build
    cat > tmp/games.txt <<END
    setup 3n/4/4/N3
    game
    a1-b3 d4-c2 b3-d2 c2-a3 d2-b1 a3xb1
    game
    a1-c2 d4-b3 c2-b4 b3-c1
    END
    tmp/main infer tmp/games.txt

It prints this report:

    Likely rules for 10 moves in 2 games, with 0 errors.

    N made 10 moves. Of 13,040 rules, 156 fit some of them, and 2 fit all.
    N: leaps 1 by 2, moving or capturing by landing  # 10 moves

    Rival for N, 2.0 bits less likely
      drops: leaps 1 by 2, moving or capturing by landing
      adds:  leaps unless blocked 1 by 2, moving or capturing by landing
      Unlike the likeliest reading, it forbids b2-c4 here:
         4  . . . .
         3  . N . .
         2  . N . .
         1  . . . .
            a b c d

So N probably moves as a knight does in chess. A *rival* is another reading that fits the records. These
games never show whether N can jump over a neighbor, and the diagram has a move that would tell you.
Each bit roughly halves the odds, so a rival that's within about 10 bits is worth looking into.

## Records with slips

Old records have copying slips, and one slip can spoil the rest of its game. examples/draughts.txt has
two. An *error* is a move that the rules don't explain, and `infer` allows none unless you tell it to:

    tmp/main infer examples/draughts.txt --errors 20 > tmp/report.txt

The report lists 16 errors, and the slips have misled it about how the king captures. It has these lines:

    K: steps diagonally, moving or capturing by landing  # 218 moves
      game 3 (line 19), move 85, a7-c8: no rule for K permits it
      game 3 (line 19), move 93, b8-a7: there's no piece to move

Save its rules, and have `emend` print the records with the slips corrected by them:

    grep '^[A-Z]:' tmp/report.txt > tmp/draughts.rules
    tmp/main emend tmp/draughts.rules examples/draughts.txt > tmp/emended.txt

It notes each correction at the end of its line, and sums up on standard error:

    2 corrections in 2 games. Errors: 16 before, 0 after.

Now infer again, from the corrected records:

    tmp/main infer tmp/emended.txt

This time there are no errors, and the king has its true rules:

    K: steps diagonally, never capturing  # 227 moves
    K: hops over a neighbor diagonally, only capturing by hopping  # 16 moves

You can also edit a file of rules, and have `check` list the moves that they don't explain:

    tmp/main check tmp/draughts.rules tmp/emended.txt

## What to watch for

- **Clean records can give false limits on a piece's moves,** mostly when the players always capture if
  they can. A rook may then be said to slide only up to 4 squares backward.
- **Slips can become false rules.** If you allow too few errors, slips have to be explained by rules, which
  can be absurd. The report's second line then says that the limit forced them, and how many errors there
  would be with no limit. Long records with many slips can gain false rules anyway, so doubt one that
  explains very few moves.
- **A real move that's only ever played in one position may be taken for an error,** however often it's
  played there. A repeated turn counts once in the ranking, so that a slip doesn't become a rule by being
  copied. Every copy is still listed, and counts toward `--errors`.
- **Rules that lack a real move will get good moves changed** by `emend`, and make it far slower. So read
  the rules first, and keep your original records.
- **`emend` doesn't restore a missing move or promotion.** After a missing move, it may change a good one
  and not call that a guess.
- **Thousands of rivals can fill the memory.** On a million moves, `--rivals 10000` has taken 12 GB.

## Commands

    tmp/main infer [RECORDS]
    tmp/main check RULES [RECORDS]
    tmp/main emend RULES [RECORDS]

| Option | Commands | What it sets | Default |
|-|-|-|-|
| `-e`, `--errors N` | All | How many errors are allowed, or may remain after `emend` | 0 |
| `--rules N` | `infer` | How many rules one piece may have | 4 |
| `--rivals N` | `infer` | How many rivals to show for each piece | 1 |
| `--slips N` | `emend` | How many corrections one game may have | 3 |

Every command reads the records from standard input if no file is named. It exits with 0 if the errors
are within `--errors`, and with 1 if they aren't. If no rule set fits, `infer` says how many errors it
would take. Input that can't be read gives 2, lost output gives 3, and a closed pipe gives 141. A message
quotes up to 200 characters of the word, setup or rule that it refuses, and then `...` if there are more.

## Records

    # A comment
    setup 2k1/m3/1M2/2K1
    game Any title
    1. b2xa3 c4-b3  2. a3-a4=K 1-0 Black resigns

- `setup` gives a position from the top rank down, for the games that follow. A letter is a piece, a
  period is an empty square, and a number is that many. Capitals move up the board and small letters
  down, and both follow the same rules. All setups are one size, of up to 26 by 26.
- `game` starts again from the latest setup. Move numbers are optional.
- `e2-e4` is a move, and `e4xd5` captures by landing. `c3-e5xd4` captures on another square, and may
  name several. `a7-a8=Q` promotes.
- A title is the rest of a `game` line, up to any `#`. If one of its words would be read as a move on
  the line below, the run stops. To name an opening, use a comment: `game Paris # opens e2-e4`.
  Only a whole word is a move, so `1.e2-e4` or `e2-e4,` in a title or a remark is passed over in silence.
- A game may end with its result, which is `1-0`, `0-1`, `1/2-1/2` or `*`, wherever a move could stand.
  Results have no bearing on any report, and `emend` prints them as they were. After that line, any
  word outside a comment stops the run, until the next `game` or `setup` line.
- The rest of a result's line, up to any `#`, is a remark, and is passed over. But a move in it stops
  the run, as one in a title does. To name a move, use a comment: `1-0 resigns # after e2-e4`.
- In a title or a remark, a word that ends in `setup` stops the run if the next word is a position of
  two or more ranks. That happens when a file with no final line end is joined to another. **A setup of
  one rank, or one in a comment, is still passed over,** so end each file's last line.
- A comment takes the rest of its line, and may hold anything. Here and in a file of rules, a line may
  end in LF, CR LF or CR.

## Rules

A rule is written `GAIT HEADING, CAPTURE` or `GAIT HEADING, CAPTURE, ZONE`. In a file, it comes after its
piece's capital letter and a colon. A small letter is refused, since both sides follow the same rules,
and each has its own forward. A `#` starts a comment. **The file has to be UTF-8, even in its comments.**

| Part | Choices |
|-|-|
| Gait along a line | `steps`, `slides`, `slides up to 2` (or 3 or 4), `slides exactly 2` (or 3), `leaps exactly 2` (or 3), `hops over a neighbor`, `hops just past one piece`, `hops any distance over one piece` |
| Its heading | `in all eight directions`, `orthogonally`, `diagonally`, `straight forward`, `diagonally forward`, `straight or diagonally forward`, `sideways`, `forward or sideways`, `forward or back`, `straight back`, `diagonally back` |
| Oblique gait | `leaps`, or `leaps unless blocked` as xiangqi's horse does |
| Its heading | `1 by 2`, `1 by 2 forward`, `2 forward and 1 aside`, `1 by 3`, `2 by 3` |
| Capture | `never capturing`, `moving or capturing by STYLE`, `only capturing by STYLE` |
| Style | `landing`, `hopping` (for a hop), `flanking` as in tafl, and `approach` or `withdrawal` (along a line) as in fanorona |
| Zone | `from its rank 1` (to 4), `from the far half`, `within its own half`, `within its palace`, `not onto the center`, `not onto the center or a corner` |

## Corrections

Each of `emend`'s corrections changes one move, which needn't have been an error, into one that the rules
permit:

- Its start, its landing square or one victim becomes another square. The size of that change is the
  files plus the ranks between the two.
- One victim is dropped or is added after any others, or the `x` before its landing square becomes `-`.
  Those have size 1.

Each game gets the correction that leaves it the fewest errors, if that's fewer than it has. Ties go
to the smallest size, then the earliest move, then the new move's text in ASCII order. That's repeated
until none helps, and no move is corrected twice. A game of more than 1,000 moves is left as it is,
and the summary counts those that have errors.

The records are printed however many errors remain. They're yours byte for byte, but for each
corrected move and a note at the end of its line. If other corrections would have left the very same
moves as errors, it was a guess. The note then counts them all, and names the next in line.

    a1-a4 a4-d4 d4-d1  # move 1 was a1-a3
    a1-a4 a4-a2  # move 1 was a1-a3 (1 of 2; next is move 2 as a3-a2)

## What's proved and what's tested

A *plain replay* is the simple definition that the fast code has to match. It plays each game from its
setup, and tries the piece's rules on each move. **These are proved,** for every run that comes to an answer:

- The parser gives just the games and moves that are written in the text it's handed, in order, outside
  setups and comments. A result is never among them.
- The errors that `infer` and `check` list are just the moves that a plain replay can't explain by the
  rules, each with the right game, place and reason. Nonsense, such as a move from an empty square, is
  always one. A rival lists just the moves on which it and the likeliest reading disagree.
- Unless its output is lost, a command exits with 0 if its errors are within `--errors`, and otherwise 1.
- With no errors allowed, a rejected rule set stays rejected when you add games, or moves at a game's end.
- `emend`'s counts of errors are those of a plain replay. It chooses no move twice, and copies every byte
  but for the stretches that it replaces, each of which it quotes in a note.

The searches aren't proved, so **these are checked on every run.** If a check failed, the run would panic
and exit with 101, without printing its answer.

- "No rule set fits" is only said if every rule set within `--rules` has too many errors, and none has
  fewer than the number that's given.
- The proposed rules and each rival's are from the catalog, and within `--rules`. If the proposed rules
  fit, they still do with any one rival. One reading permits a diagram's move, and the other forbids it.
- `emend`'s output can be read as records, and each game that it corrected has fewer errors than it had.

**Everything else is only tested,** mostly against slow and simple versions on random records. That includes:

- That each rule permits what its words say, and that the notation means what this page says.
- Reading the files, options and setups, refusing bad input, and wording and printing the report.
- That a rule set is found whenever one fits, that it's the likeliest, and that its rivals are found. The
  tests recover chess, xiangqi, tablut and a dragon king from examples/, and draughts as it's shown above.
- That a smaller `--rules`, more errors or doubled records change the rules only as NOTES.md allows.
- That `emend` picks the right corrections, puts them in the right places and changes nothing else.
- That a run ends, passes its checks and doesn't crash.

## Speed

These commands play ten million random moves, and infer their rules:

    stet build && stet build bench/play.stet -o tmp/play
    tmp/play chess 125000 > tmp/chess.txt            # or xiangqi, or tablut
    tmp/main infer tmp/chess.txt --errors 1000000 --rivals 3 > tmp/report

| Ten million moves, on four cores | Time | Memory |
|-|-|-|
| Chess | 60 to 75 ms | 73 MB |
| Xiangqi | 65 to 80 ms | 73 MB |
| Tablut | 75 to 90 ms | 75 MB |

Those are the best and the median times on a shared machine. Confirming that no rule set fits takes
up to 5 ms more, and so does a result after every game. If the limit on errors forces the rules, those
games take about 0.25 s, and one with 24 kinds of piece about 0.7 s.

A board of more than 128 squares takes a few times as long. A pipe is read on one core, and so is a
file whose lines all end in CR. A game is replayed on one. `STET_CORES` limits the cores, and doesn't
change the report.

`emend` corrects a million moves of those games, with a thousand slips, in about 0.1 s and 30 MB. Ten
million take 1 s and 200 MB. If each game has 1,000 moves, a million take up to 1 s, or up to 5 s with
queens on a board of 26 by 26. That rises to 30 s if the rules lack the queens' diagonal moves. `emend`
reads and writes on one core, and corrects the games on all.

## How it works

1. src/load.stet reads the parts of a long file on all cores. src/lexer.stet and src/parser.stet pack
   most moves into two bytes (src/tape.stet).
2. src/sieve.stet tests a move against the whole catalog at once, by bitboards. The rules that survive
   it fit in one word. src/clerk.stet replays the games, and labels each move with that verdict
   (src/ledger.stet).
3. src/suspects.stet and src/repeats.stet mark the turns that have come up before. src/sample.stet
   picks some of the others, and src/chances.stet counts the moves that were passed up in them.
   src/evidence.stet adds all that up for each piece.
4. src/readings.stet keeps a bitset of profiles for each surviving rule, and prices it.
   src/search.stet looks for the cheapest few that cover the piece's moves. If that's cut short, it
   tries with fewer rules, and starts again from any reading that's likelier. src/survey.stet shares the
   allowed errors among the pieces, and src/infer.stet checks the result.
5. src/misses.stet lists the errors from the labels. src/rivals.stet and src/contrast.stet find the
   rivals and their positions.
6. Before `infer` says that no rule set fits, src/floor.stet confirms it by a second search.
7. `emend` takes each game that has errors. src/correction.stet lists the changes to a move,
   src/trial.stet replays just the later moves that one can affect, and src/choice.stet picks the best.
   src/edition.stet writes the records, and src/emend.stet reads them back to count what errors remain.

src/board.stet, src/movement.stet, src/catalog.stet and src/audit.stet have the plain definitions of
a replay, a rule and an error. The claims about the commands are in src/main.stet, src/infer.stet,
src/misses.stet, src/rivals.stet, src/parser.stet, src/emend.stet, src/edition.stet and
src/choice.stet, and the longer proofs are in src/proofs/.

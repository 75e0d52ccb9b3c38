# oldrules

Works out how an unknown board game's pieces move, from records of its play. It tests 13,040
candidate rules against every recorded move, picks a few for each piece, and prints positions that
would settle what's still in doubt. Ten million moves of chess take about 75 ms on four cores,
and 75 MB.

    stet build                                           # writes tmp/main
    tmp/main infer examples/xiangqi.txt
    tmp/main infer examples/draughts.txt --errors 20 --rivals 2

The second run prints this, among other things:

    M made 753 moves. Of 13,040 rules, 1,240 fit some of them, and 0 fit all.
    M: steps diagonally forward, never capturing  # 490 moves
    M: hops over a neighbor diagonally forward, only capturing by hopping  # 263 moves

    Errors, in 2 games. One slip can spoil later moves, so start with a game's first.
      game 3 (line 19), move 85, a7-c8: no rule for K permits it

    Rival for K, 8.8 bits less likely
      drops: steps diagonally, moving or capturing by landing
      adds:  steps diagonally, never capturing
      takes for an error: game 4 (line 29), move 84, h6-g5
      Unlike the likeliest reading, it forbids d4xe5 here:
         8  . . . . . . . .
         7  . . . . . . . .
         6  . . . . . . . .
         5  . . . . m . . .
         4  . . . K . . . .
         3  . . . . . . . .
         2  . . . . . . . .
         1  . . . . . . . .
            a b c d e f g h

Each bit roughly halves the odds, so a rival that's within about 10 bits is worth looking into.

If you allow too few errors, slips have to be explained by rules, which can be absurd. When the rules
fit but `infer` would list more errors with no limit, its second line says how many to allow:

    The limit on errors forced these rules. With no limit, the likely rules have 3,981 errors.

A turn that's repeated counts once in the ranking, so a slip doesn't become a rule by being copied. Every
copy is still listed, and counts toward `--errors`. So **a real move that's only ever played in one
position may be taken for an error,** however often it's played there.

| Option | What it sets | Default |
|-|-|-|
| `-e`, `--errors N` | How many moves may be put down to copying errors | 0 |
| `--rules N` | How many rules one piece may have | 4 |
| `--rivals N` | How many rival readings to show for each piece | 1 |

`check` tests a file of rules, which you can edit, against records. It takes `--errors` too.

    tmp/main infer examples/chess.txt | grep '^[A-Z]:' > tmp/chess.rules
    tmp/main check tmp/chess.rules examples/chess.txt

Every command reads the records from standard input if no file is named. It exits with 0 if the
rules fit and 1 if they don't. If no rule set fits, `infer` says how many errors it would take.
Input that can't be read gives 2, and lost output 3. A message quotes up to 200 characters of the
word, setup or rule that it refuses, and then `...` if there are more.

## Correcting slips

One slip can spoil the rest of its game, and lead `infer` to false rules. `emend` prints the records
with the slips corrected by a file of rules, so that you can infer again.

    tmp/main infer examples/draughts.txt --errors 20 | grep '^[A-Z]:' > tmp/draughts.rules
    tmp/main emend tmp/draughts.rules examples/draughts.txt > tmp/emended.txt
    tmp/main infer tmp/emended.txt

`emend` sums up on standard error, and the last run now finds the king's true rules.

    2 corrections in 2 games. Errors: 16 before, 0 after.

**Rules that lack a real move will get good moves changed,** so read the rules first, and keep your
original records. **Missing moves and promotions aren't restored.**

A correction changes one move, which needn't have been an error, into one that the rules permit:

- Its start, its landing square or one victim becomes another square. The size of that change is the
  files plus the ranks between the two.
- One victim is dropped or is added after any others, or the `x` before its landing square becomes `-`.
  Those have size 1.

Each game gets the correction that leaves it the fewest errors, if that's fewer than it has. Ties go
to the smallest size, then the earliest move, then the new move's text in ASCII order. That's repeated
until none helps, and no move is corrected twice. A game of more than 1,000 moves is left as it is,
and the summary counts those that have errors.

| Option | What it sets | Default |
|-|-|-|
| `--slips N` | How many corrections one game may have | 3 |
| `-e`, `--errors N` | How many errors may remain for an exit code of 0 | 0 |

The records are printed however many errors remain. They're yours byte for byte, but for each
corrected move and a note at the end of its line. If other corrections would have left the very same
moves as errors, it was a guess. The note then counts them all, and names the next in line.

    a1-a4 a4-d4 d4-d1  # move 1 was a1-a3
    a1-a4 a4-a2  # move 1 was a1-a3 (1 of 2; next is move 2 as a3-a2)

## Records

    # A comment
    setup 2k1/m3/1M2/2K1
    game Any title
    1. b2xa3 c4-b3  2. a3-a4=K 1-0 Black resigns

- `setup` gives a position from the top rank down, for the games that follow. A letter is a piece, a
  period is an empty square, and a number is that many. Capitals move up the board and small letters
  down, and both follow the same rules. All setups are one size, of up to 26 by 26.
- `game` starts again from the latest setup. Move numbers are optional.
- `e2-e4` is a move, and `e4xd5` captures by landing. `c3-e5xd4` captures on another square, and may
  name several. `a7-a8=Q` promotes.
- A title is the rest of a `game` line, up to any `#`. If one of its words would be read as a move on
  the line below, the run stops. To name an opening, use a comment: `game Paris # opens e2-e4`.
- A game may end with its result, which is `1-0`, `0-1`, `1/2-1/2` or `*`, wherever a move could stand.
  Results have no bearing on any report, and `emend` prints them as they were. After that line, any
  word outside a comment stops the run, until the next `game` or `setup` line.
- The rest of a result's line, up to any `#`, is a remark, and is passed over. But a move in it stops
  the run, as one in a title does. To name a move, use a comment: `1-0 resigns # after e2-e4`.
- In a title or a remark, a word that ends in `setup` stops the run if the next word is a position of
  two or more ranks. That happens when a file with no final line end is joined to another. **A setup of
  one rank, or one in a comment, is still passed over,** so end each file's last line.
- A comment takes the rest of its line, and may hold anything. Here and in a file of rules, a line may
  end in LF, CR LF or CR.

## Rules

A rule is written `GAIT HEADING, CAPTURE` or `GAIT HEADING, CAPTURE, ZONE`. In a file, it comes after its
piece's capital letter and a colon. A small letter is refused, since both sides follow the same rules,
and each has its own forward.

| Part | Choices |
|-|-|
| Gait along a line | `steps`, `slides`, `slides up to 2` (or 3 or 4), `slides exactly 2` (or 3), `leaps exactly 2` (or 3), `hops over a neighbor`, `hops just past one piece`, `hops any distance over one piece` |
| Its heading | `in all eight directions`, `orthogonally`, `diagonally`, `straight forward`, `diagonally forward`, `straight or diagonally forward`, `sideways`, `forward or sideways`, `forward or back`, `straight back`, `diagonally back` |
| Oblique gait | `leaps`, or `leaps unless blocked` as xiangqi's horse does |
| Its heading | `1 by 2`, `1 by 2 forward`, `2 forward and 1 aside`, `1 by 3`, `2 by 3` |
| Capture | `never capturing`, `moving or capturing by STYLE`, `only capturing by STYLE` |
| Style | `landing`, `hopping` (for a hop), `flanking` as in tafl, and `approach` or `withdrawal` (along a line) as in fanorona |
| Zone | `from its rank 1` (to 4), `from the far half`, `within its own half`, `within its palace`, `not onto the center`, `not onto the center or a corner` |

## How it works

1. src/load.stet reads the parts of a long file on all cores. src/lexer.stet and src/parser.stet pack
   most moves into two bytes (src/tape.stet).
2. src/sieve.stet tests a move against the whole catalog at once, by bitboards. The rules that survive
   it fit in one word. src/clerk.stet replays the games, and labels each move with that verdict
   (src/ledger.stet).
3. src/suspects.stet and src/repeats.stet mark the turns that have come up before. src/sample.stet
   picks some of the others, and src/chances.stet counts the moves that were passed up in them.
   src/evidence.stet adds all that up for each piece.
4. src/readings.stet keeps a bitset of profiles for each surviving rule, and prices it.
   src/search.stet looks for the cheapest few that cover the piece's moves. If that's cut short, it
   tries with fewer rules, and starts again from any reading that's likelier.
5. src/misses.stet lists the errors from the labels. src/rivals.stet and src/contrast.stet find the
   rivals and their positions.
6. Before `infer` says that no rule set fits, src/floor.stet confirms it by a second search.
7. `emend` takes each game that has errors. src/correction.stet lists the changes to a move,
   src/trial.stet replays just the later moves that one can affect, and src/choice.stet picks the best.
   src/edition.stet writes the records, and src/emend.stet reads them back to count what errors remain.

src/board.stet, src/movement.stet, src/catalog.stet and src/audit.stet have the plain definitions of
a replay, a rule and an error. The claims about the commands are in src/main.stet, src/infer.stet,
src/misses.stet, src/rivals.stet, src/parser.stet, src/emend.stet, src/edition.stet and
src/choice.stet, and the longer proofs are in src/proofs/.

## Speed

    stet build && stet build bench/play.stet -o tmp/play
    tmp/play chess 125000 > tmp/chess.txt            # or xiangqi, or tablut
    tmp/main infer tmp/chess.txt --errors 1000000 --rivals 3 > tmp/report

| Ten million moves, on four cores | Time | Memory |
|-|-|-|
| Chess | 60 to 75 ms | 73 MB |
| Xiangqi | 65 to 80 ms | 73 MB |
| Tablut | 75 to 90 ms | 75 MB |

Those are the best and the median times on a shared machine. Confirming that no rule set fits takes
up to 5 ms more, and so does a result after every game. If the limit on errors forces the rules, those
games take about 0.25 s, and one with 24 kinds of piece about 0.7 s.

A board of more than 128 squares takes a few times as long. A pipe is read on one core, and so is a
file whose lines all end in CR. A game is replayed on one. `STET_CORES` limits the cores, and doesn't
change the report.

`emend` corrects a million moves of those games, with a thousand slips, in about 0.1 s and 30 MB. Ten
million take 1 s and 200 MB. If each game has 1,000 moves, a million take up to 1 s, or up to 5 s with
queens on a board of 26 by 26. It reads and writes on one core, and corrects the games on all.

## What's proved

These hold for every run that comes to an answer. They cover the work between reading the input and
wording the report. Those two are only tested, and so is printing. A *plain replay* is the simple
definition that the fast code has to match: it plays each game from its setup, and tries the piece's
rules on each move.

- The games and moves that are judged are those written in the records, in order, outside setups and
  comments. None is lost, added or changed, even in a title or a remark. But only a whole word counts
  as a move, so `1.e2-e4` or `e2-e4,` in a title or a remark is passed over without warning.
- A result is never one of those moves, so it's never judged or listed as an error.
- The errors that `infer` and `check` list are just the moves that a plain replay can't explain by the
  rules, in order, and none twice. Each has the right game, place in that game, move, piece and reason.
  For `infer`, the rules are those that it proposes.
- A move that starts on an empty square, stays put, lands off the board or on a friend, or names a
  victim that isn't an enemy is always listed, whatever the rules are.
- `infer` and `check` exit with 0 if they list no more errors than `--errors` allows, and otherwise
  with 1. `emend` does the same for the errors in its output. If writing to standard output fails, they
  exit with 3 instead, though a closed pipe ends them first, with 141.
- The errors that `emend` counts before and after are those of a plain replay of the records, and of
  its output when that's read again.
- `emend` copies every byte that it read, in order, but for the stretches that it replaces. It adds one
  note for each, which quotes the stretch as it was. It's only tested that each stretch is the right
  move and gets the right correction, and that its note is on its line and gives its number.
- No two of the corrections that are chosen for a game are of the same move.
- With no errors allowed, a rule set that's rejected stays rejected when games are added, or moves
  are added to the end of a game.
- A rival lists just the recorded moves on which it and the likeliest reading disagree, and is right
  about which of the two explains each.
- A replayed move carries its piece, promotes it if it says so, and removes its victims and whatever it
  lands on. It changes nothing else.
- No text can crash the code that reads one position, or one move by itself. Most moves are read in
  bulk by other code. That this and the rest of the program never crash is only tested.

## What's checked on every run

The searches for readings and rivals aren't proved. Their answers are checked, and it's proved that
one which passes the checks keeps these rules. If one didn't pass, the run would stop with a panic
and exit with 101, without printing a report.

- "No rule set fits" is only said if every rule set from the catalog that's within `--rules` has too
  many errors. None has fewer than the number that it gives.
- So with no errors allowed and the same options, `infer` never finds a fit after games or moves are
  added to records that had none.
- The proposed rules and each rival's are from the catalog, and within `--rules`.
- If the proposed rules fit, they still do when any one rival takes the place of its piece's rules.
- A rival is compared with the very rules that were proposed for its piece. In the position that's shown
  with it, one of the two readings permits the move and the other forbids it.

`emend` checks its output in the same way, before it prints any. The output can be read as records,
and each game that it has corrected has fewer errors there than it had. That it drops no move, and
changes no other game, is only tested.

A quote of a refused word, setup or rule is checked too, and would panic if it had more than 200
characters before its `...`.

## What's only tested

- That each rule permits what its words say, and that the notation means what it says above. The
  proofs take those definitions as given.
- Reading the options and a file of rules, and refusing a small letter there. Reading the records,
  cutting them into pieces at the ends of lines, and handing on every piece in order.
- Which setup a game starts from, how a setup is read, and the numbers of lines. That a setup in a title
  or a remark is refused, which is tried by joining random files in mid-line.
- That good records are accepted, whatever else their titles and remarks hold.
- That a result ends its game, and that results and remarks change no report. That `emend` never
  takes one for a move to correct.
- That a move on a `game` or `setup` line or in a remark is refused, and so is a word among the moves
  which isn't a move, a move's number or a result. That a refusal names the first problem and its line,
  and that a long quote is cut in the right place.
- The report's text and its counts, and that a diagram has the right piece on the right size of board.
  Tests read the rules, counts, errors, rivals and diagrams back, and replay them.
- That a run ends, and passes the checks above. So it's only tested that a rule set is found whenever
  the catalog has one, and that the number of errors which it would take can really be reached. Both
  are compared with trying every rule set, for up to 5 rules a piece on boards of up to 14 by 14.
- That the repeated turns, the sample, the chances, the search and the rivals are those of the plain
  versions in the tests.
- The ranking. It recovers chess, xiangqi, tablut and a dragon king from the random games in examples/,
  and draughts but for one rule that a copying error disguises. Long records with many slips can gain
  false rules, so doubt one that explains very few moves.
- How two runs compare, which is tried on random records. With no limit on errors, a `--rules` below
  the default never gives a likelier reading. If the rules fit and the report doesn't say that the limit
  forced them, allowing more errors changes no rule. Nor does giving the records twice, with twice the
  errors allowed.
- That `emend` makes the corrections that are described above, and counts their rivals. That's compared
  with trying every square for every move. Also that it keeps to `--slips`, leaves long games alone,
  and words its notes and its summary rightly. Tests put the noted moves back, and get the records.
- That any rivals are found, and that a distinguishing position is found whenever there is one.

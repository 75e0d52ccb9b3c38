# oldrules

Works out how an unknown board game's pieces move, from records of its play. It tests 13,040
candidate rules against every recorded move, picks a few for each piece, and prints positions that
would settle what's still in doubt. A million moves of chess take under a second and about 90 MB.

    stet build                                           # writes tmp/main
    tmp/main infer examples/xiangqi.txt
    tmp/main infer examples/draughts.txt --errors 20 --rivals 2

The second run prints this, among other things:

    M made 753 moves. Of 13,040 rules, 1,240 fit some of them, and 0 fit all.
    M: steps diagonally forward, never capturing  # 490 moves
    M: hops over a neighbor diagonally forward, only capturing by hopping  # 263 moves

    Errors, in 2 games. One slip can spoil later moves, so start with a game's first.
      game 3 (line 19), move 85, a7-c8: no rule for K permits it

    Rival for K, 8.8 bits less likely
      drops: steps diagonally, moving or capturing by landing
      adds:  steps diagonally, never capturing
      takes for an error: game 4 (line 29), move 84, h6-g5
      Unlike the likeliest reading, it forbids d4xe5 here:
         8  . . . . . . . .
         7  . . . . . . . .
         6  . . . . . . . .
         5  . . . . m . . .
         4  . . . K . . . .
         3  . . . . . . . .
         2  . . . . . . . .
         1  . . . . . . . .
            a b c d e f g h

Each bit roughly halves the odds, so a rival that's within about 10 bits is worth looking into.

| Option | What it sets | Default |
|-|-|-|
| `-e`, `--errors N` | How many moves may be put down to copying errors | 0 |
| `--rules N` | How many rules one piece may have | 4 |
| `--rivals N` | How many rival readings to show for each piece | 1 |

`check` tests a file of rules, which you can edit, against records. It takes `--errors` too.

    tmp/main infer examples/chess.txt | grep '^[A-Z]:' > tmp/chess.rules
    tmp/main check tmp/chess.rules examples/chess.txt

Both commands read the records from standard input if no file is named. They exit with 0 if the
rules fit and 1 if they don't. If no rule set fits, `infer` says how many errors it would take.
Input that can't be read gives 2, and lost output 3.

## Records

    # A comment
    setup 2k1/m3/1M2/2K1
    game Any title
    1. b2xa3 c4-b3  2. a3-a4=K

- `setup` gives a position from the top rank down, for the games that follow. A letter is a piece, a
  period is an empty square, and a number is that many. Capitals move up the board and small letters
  down, and both follow the same rules. All setups are one size, of up to 26 by 26.
- `game` starts again from the latest setup. Move numbers are optional.
- `e2-e4` is a move, and `e4xd5` captures by landing. `c3-e5xd4` captures on another square, and may
  name several. `a7-a8=Q` promotes.

## Rules

A rule is written `GAIT HEADING, CAPTURE` or `GAIT HEADING, CAPTURE, ZONE`.

| Part | Choices |
|-|-|
| Gait along a line | `steps`, `slides`, `slides up to 2` (or 3 or 4), `slides exactly 2` (or 3), `leaps exactly 2` (or 3), `hops over a neighbor`, `hops just past one piece`, `hops any distance over one piece` |
| Its heading | `in all eight directions`, `orthogonally`, `diagonally`, `straight forward`, `diagonally forward`, `straight or diagonally forward`, `sideways`, `forward or sideways`, `forward or back`, `straight back`, `diagonally back` |
| Oblique gait | `leaps`, or `leaps unless blocked` as xiangqi's horse does |
| Its heading | `1 by 2`, `1 by 2 forward`, `2 forward and 1 aside`, `1 by 3`, `2 by 3` |
| Capture | `never capturing`, `moving or capturing by STYLE`, `only capturing by STYLE` |
| Style | `landing`, `hopping` (for a hop), `flanking` as in tafl, and `approach` or `withdrawal` (along a line) as in fanorona |
| Zone | `from its rank 1` (to 4), `from the far half`, `within its own half`, `within its palace`, `not onto the center`, `not onto the center or a corner` |

## How it works

1. src/sieve.stet tests a move against the whole catalog at once, by rotated bitboards. The rules
   that survive it fit in one word.
2. src/evidence.stet groups each piece's moves by that word, and samples the moves that it passed up.
3. src/readings.stet keeps a bitset of groups for each surviving rule, and prices it. src/cover.stet
   searches for the cheapest few that cover the groups.
4. src/audit.stet replays the records with the plain definitions of src/movement.stet, to list the
   errors. src/rivals.stet and src/contrast.stet find the rivals and their positions.

## What's proved

- A proposed or checked rule set explains every move that isn't on its list of errors. The list has
  no other move, and none twice. `infer` only counts a rule set as fitting if the list is within the
  allowance.
- With no errors allowed, a rule set that's rejected stays rejected when games are added, or moves
  are added to the end of a game.
- In each distinguishing position, one reading permits the move and the other forbids it.
- No rule permits a move that starts on an empty square, stays put, lands off the board or on a
  friend, or names a victim that isn't an enemy.
- A replayed move carries its piece, removes its victims and changes nothing else.
- No text can crash the parsing of a position or a move.

## What's only tested

- That each rule permits what its words say. The proofs above take that definition as given.
- Reading the files, and printing the findings.
- That the sieve agrees with the plain definitions. Each run also checks that they count the same
  number of errors.
- That a rule set is found whenever the catalog has one, which is compared with trying them all.
- The ranking. It recovers chess, xiangqi and tablut from the random games in examples/, and draughts
  but for one rule that a copying error disguises.
- A rival's own errors, and that a distinguishing position is found whenever there is one.

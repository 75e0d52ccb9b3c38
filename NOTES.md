# Notes

## Rules that must always hold
1. A proposed rule set explains every recorded move, except those that it lists as errors.
2. It never lists a move that it does explain. Nor does it list more errors than I allowed, unless
   the report begins by saying that no rule set fits.
3. With no errors allowed, adding records never revives a rejected rule set.
4. Each distinguishing position has a move that one reading permits and the other forbids.
5. I'm never told that no rule set fits when the catalog has one that's small enough.
6. No rule explains nonsense, such as a move from an empty square or the capture of one's own piece.
7. Every move that I write outside a comment is judged, or else the run stops and tells me the line.
   In a title or a remark, only a whole word is a move.
8. No input makes a message quote more than 200 of its characters.
9. Every game that `emend` changes has fewer errors than before, and `check` finds just as many errors
   in its output as the summary says remain.
10. `emend` loses nothing of mine: putting back the noted moves and removing the new notes gives my
    records, byte for byte.
11. A result is never counted as a move, listed as an error or corrected.
12. With no limit on errors, the default never gives a piece a less likely reading than a smaller
    `--rules` does.
13. If a rule set fits and I'm not warned that the limit forced it, allowing more errors changes no rule.
14. Giving the records twice, with twice the errors allowed, changes no rule.

## Other rules
- An error is one move that doesn't fit. A slip that leaves a piece on the wrong square can spoil later
  moves of its game, and each of those counts too.
- The moves after an error count as evidence, at full weight.
- A move that nobody plays makes a rule less likely, and never rejects it.
- A move is replayed as it's written, even if it's an error. It changes nothing if it has no piece to
  move, or names a square that's off the board.
- Landing on an enemy captures it, with or without an x. An x with no enemy there is an error, and so
  is capturing one piece twice.
- A word among the moves that isn't a move, a move's number or a result stops the run, and so do
  records with no moves, even if they have results. Neither is a copying error.
- A second result on a result's line is part of the remark. On a later line it stops the run, and so
  does a move's number.
- A word that ends in `setup` only stops the run if the position is in the same title or remark.
- If the records have several problems, the first in the file is reported. So a `game` line that comes
  before any setup is refused for that, whatever its title has.
- A quote's characters are counted before any are escaped. One of several bytes counts once and is
  never split, and a byte that isn't valid text counts once.
- That limit is for messages about what the records or the rules hold. It doesn't cut a file's name, a
  word from the command line, or a move that a report lists.
- Turn order, promotion, check and compulsory capture aren't inferred. Write a chain of jumps or a
  castling as separate moves. Capture en passant isn't in the catalog, so it's an error.
- A move captures in one style, and needn't take every enemy that the style reaches. A capture by
  approach or withdrawal can't skip one.
- The palace is the middle 3 files of a side's first 3 ranks, and the center is the middle square.
  Each is one wider along an even side. A middle rank is in both sides' own halves.
- An error is cited by the line of its `game`, and its place among that game's moves. Both sides'
  moves are counted, and the move numbers that are written in the records are ignored.
- If no rule set fits, the report goes on to the rules and rivals that are likeliest with no limit on
  errors.
- A piece gets no entry in the report unless it made a move that some rule permits. Its entry counts
  every move that starts on its square, errors included.
- All pieces share the allowance of errors, and it's only used where an error is likelier than a rule.
- Every move is used to eliminate rules. The ranking counts a repeated turn once, even if it's an error,
  and estimates the moves that were passed up from 2,048 turns of each piece. The same records give the
  same report, on any number of cores.
- A turn is repeated if the same kind of piece makes the same move, with the same squares occupied
  and the same rules permitting it. Turns are compared by a 64-bit hash, so a run of ten million moves
  has a chance of a few in a million of counting two different turns as one. That only affects the
  ranking.
- The search for the likeliest reading has a limit on its work, and the report says if it was reached.
  When errors are scarce, they may not be shared out in the very likeliest way. Neither affects
  whether a rule set is found.
- With no limit on errors, a `--rules` above the default gives a reading that's at least as likely as the
  default's. But if its search is cut short, one in between may do better.
- A rival differs from the likeliest reading in one rule, and keeps within the same limit on errors.
- A distinguishing position shows the piece as a capital, and may not be reachable in play.
- A corrected move keeps its `x` or `-` unless that's the correction, so it may land on an enemy with a
  `-`. Its promotion keeps the letter's case, and so does a rival's.
- A start may be corrected to a piece of either side. A square that's off the board may be corrected,
  and the size is measured from where it would be.
- A correction's rivals may be of any size, and at any move that hasn't been corrected yet. They aren't
  counted again after later corrections. Their count has no commas, like the rest of a note.
- A note goes after any spaces at the end of its line. A note from an earlier run is only a comment, so
  a second run may correct that move again.
- A game that's too long to correct is counted as such even with `--slips 0`. Its errors count toward
  `--errors`.
- `emend` prints its summary after the records, and leaves it out if they were lost. If its reader
  goes away, as with `| head`, it exits quietly with 141, as the other commands do.

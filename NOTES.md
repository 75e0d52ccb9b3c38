# Notes

## Rules that must always hold
1. A proposed rule set explains every recorded move except those that it lists as errors, and it never
   lists a move that it does explain.
2. It lists no more errors than I allowed, unless the report begins by saying that no rule set fits.
   I'm never told that when the catalog has a rule set that fits and is small enough.
3. With no errors allowed, adding records never revives a rejected rule set.
4. Each distinguishing position has a move that one reading permits and the other forbids.
5. No rule explains nonsense, such as a move from an empty square or the capture of one's own piece.
6. Every move that I write outside a comment is judged, or else the run stops and tells me the line.
   In a title or a remark, only a whole word is a move.
7. A result is never counted as a move, listed as an error or corrected.
8. A message quotes at most 200 characters of what it refuses in the records or the rules. They're
   counted before any are escaped. One of several bytes is never split, and counts once, as does a
   byte that isn't valid text. A file's name, an argument and a move in a report are given whole.
9. Every game that `emend` changes has fewer errors than before, and `check` finds just as many errors
   in its output as the summary says remain.
10. `emend` loses nothing of mine: putting back the noted moves and removing the new notes gives my
    records, byte for byte.
11. With no limit on errors, the default never gives a piece a less likely reading than a smaller
    `--rules` does.
12. If a rule set fits and I'm not warned that the limit forced it, allowing more errors changes no rule.
13. Giving the records twice, with twice the errors allowed, changes no rule.

## Other rules

### Reading records
- A word among the moves that isn't a move, a move's number or a result stops the run, and so do
  records with no moves. Neither is a copying error.
- A byte-order mark at the very start of the records is passed over.
- A second result on a result's line is part of the remark.
- A word that ends in `setup` only stops the run if the position is in the same title or remark.
- If the records have several problems, the first in the file is reported.

### Judging moves
- An error is one move that doesn't fit. It's replayed as it's written, but changes nothing if it has no
  piece to move or names a square that's off the board. The moves after it are evidence at full weight,
  and each one that it spoils is another error.
- Landing on an enemy captures it, with or without an x. An x with no enemy there is an error, and so
  is capturing one piece twice.
- Turn order, promotion, check and compulsory capture aren't inferred. Write a chain of jumps or a
  castling as separate moves. Capture en passant isn't in the catalog, so it's an error.
- A move captures in one style, and needn't take every enemy that the style reaches. A capture by
  approach or withdrawal can't skip one.
- The palace is the middle 3 files of a side's first 3 ranks, and the center is the middle square.
  Each is one wider along an even side. A middle rank is in both sides' own halves.

### Choosing rules
- Every move is used to eliminate rules. A move that nobody plays makes a rule less likely, and never
  rejects it. Such moves are estimated from 2,048 turns of each piece.
- A turn is repeated if the same kind of piece makes the same move, with the same squares occupied
  and the same rules permitting it. Turns are compared by a 64-bit hash, so a run of ten million moves
  has a chance of a few in a million of counting two different turns as one. That only affects the
  ranking.
- All pieces share the allowance of errors, and it's only used where an error is likelier than a rule.
  When errors are scarce, they may not be shared out in the very likeliest way.
- The search for the likeliest reading has a limit on its work, and the report says if it was reached.
  Neither that nor the sharing of errors affects whether a rule set is found.
- With no limit on errors, a `--rules` above the default gives a reading that's at least as likely as the
  default's. But if its search is cut short, one in between may do better.

### The report
- The same records and options always give the same report.
- An error is cited by the line of its `game`, and its place among that game's moves. Both sides'
  moves are counted, and the move numbers that are written in the records are ignored.
- If no rule set fits, the report goes on to the rules and rivals that are likeliest with no limit on
  errors.
- A piece gets no entry unless it made a move that some rule permits. Its entry counts every move that
  starts on its square, errors included.
- A rival differs from the likeliest reading in one rule, and keeps within the same limit on errors.
  Its position shows the piece as a capital, and may not be reachable in play.

### Correcting slips
- A corrected move keeps its `x` or `-` unless that's the correction, so it may land on an enemy with a
  `-`. Its promotion keeps the letter's case, and so does a rival's.
- A start may be corrected to a piece of either side. A square that's off the board may be corrected,
  and the size is measured from where it would be.
- A correction's rivals may be of any size, and at any move that hasn't been corrected yet. They aren't
  counted again after later corrections. Their count has no commas, like the rest of a note.
- A note goes after any spaces at the end of its line. A note from an earlier run is only a comment, so
  a second run may correct that move again.
- A game that's too long to correct is counted as such even with `--slips 0`. Its errors count toward
  `--errors`.
- `emend` prints its summary after the records, and leaves it out if they were lost.

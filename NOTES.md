# Notes

## Open questions
- **What does a record look like?** SPEC.md gives no format. Here it's a starting position and a
  list of moves, each with its two squares and what it captured. Squares are named a1 to z26, so
  that's the largest board.
- **Is a copying error one slip of the pen, or one move that doesn't fit?** Here it's a move that
  doesn't fit, since SPEC.md says that every unexplained move is listed. A slip that leaves a piece
  on the wrong square can spoil later moves of its game, and each of those counts too.

## Rules that must always hold
1. A proposed rule set explains every recorded move, except those that it lists as errors.
2. It never lists more errors than I allowed, or a move that it does explain.
3. With no errors allowed, adding records never revives a rejected rule set.
4. Each distinguishing position has a move that one reading permits and the other forbids.
5. I'm never told that no rule set fits when the catalog has one that's small enough.
6. No rule explains nonsense, such as a move from an empty square or the capture of one's own piece.

# Notes

## Open questions about the spec
None.

## Rules that must always hold
1. Exactly one of the four boxes can be folded from the pattern, however the solid is held, and it's
   the one that the key names.
2. No box is called wrong for a difference that nobody can see. A symbol that's turned or mirrored
   and looks the same is the same.
3. The pattern is one piece, has every face once, and never overlaps itself.
4. Two edges have the same number in the key exactly when they meet as the pattern is folded.
5. All that a key says is true of the boxes that it draws. A clue that gives an order names the
   faces of the true view beside it.
6. The same seed, solid and level always give the same question, in later versions too, so that a
   key can be made for an old sheet. The question sheet doesn't give the answer away.
7. No box of a hard question can be ruled out edge by edge. Its faces can all be matched at once
   with the pattern's, by turning them, so that two that touch in the box touch by their fold if one
   joins them, and otherwise each by a cut edge. README.md gives the shortcuts that this leaves.
8. A paper, its key and its list agree on every question, and the paper's file holds no answer, even
   in its source.
9. A command gives the same sheets and lists in later versions, byte for byte, except for what a
   ticket asks to change.
10. With `--answers`, each question's one true box is at the letter that was asked for.
11. With `--answers`, no paper has a question twice. Without it, the coach is told of every repeat.

## Other rules
- No symbol is used twice on a solid. Each solid has arrows, lopsided symbols and symmetric ones.
- The pattern's own symbols may be backward, so a backward letter doesn't mark a box as false.
- A cross or a pinwheel is never put on a triangle, nor a clover or a propeller on a square, since a
  turn would move it too little to judge.
- A box shows three faces of a cube, four of an octahedron and two of a tetrahedron.
- A standard question has one flaw of each kind. Each of its boxes is seen from a different corner
  (for a tetrahedron, a different edge), and no two show the same set of symbols.
- A swap may bring in a face that should be out of sight. On a tetrahedron it always does. A swapped
  box may also look like a true view with one face turned, and the key gives just one of the two.
- A hard question's boxes all have the same number of touching pairs that no fold joins, and at
  least one. Each false one has one swap or one turn, no cube shows opposite faces, and no two boxes
  are the same, however they're held.
- Comparing a hard question's boxes with each other gives no hint of its answer, and nor does the
  same seed's standard answer. The faces of each box have as many cut edges in all as any other's.
- For each false box of a hard question, the key names a numbered edge of the true view beside it.
  The two faces that the false box has there can't meet in the way that it shows.
- The key numbers only the edges that were cut. Folds are dashed, and have no number.
- A paper shows each question's own pattern and boxes, made smaller, under a heading in larger
  words. That has the instructions, and names the level even if it's standard. The paper's key shows
  each question's own key, made smaller, words and all.
- `--answers` never rearranges a question, since its printed seed would then give the wrong key. One
  that has the wanted letter stays, unless an earlier one that stays is the same. Any other is
  replaced by the first that has the letter, among the seeds of 13 digits or more that leave the
  same remainder by 10^12. The sheets and the list show that seed.
- A replacement never has the same four boxes as another question of its paper, in any order and
  however they're held. That's more than rule 11 asks, but old papers with `--answers` rely on it.
- The warning of a repeat is a line for each pair, and comes before the paper is written. It asks
  for another seed, but doesn't name one.
- `--answers SEE-KEY` is refused in the same words in either case, as the letters take either.
- Existing files are replaced. The question or paper is written first, and stays if the key can't be
  saved.
- If `--key` leads to where the question or paper went, whether it was saved or printed, the key
  isn't written, and the exit code is 2.

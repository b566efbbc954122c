# Notes

## Rules that must always hold
1. Exactly one of the four boxes can be folded from the pattern, however the solid is held. It's the
   one that the key and a paper's list name, and with `--answers` it's at the letter that was asked
   for.
2. No box is called wrong for a difference that nobody can see. A symbol that's turned or mirrored
   and looks the same is the same.
3. The pattern is one piece, has every face once, and never overlaps itself.
4. All that a key says is true of what it draws. Two cut edges have the same number exactly when
   they meet as the pattern is folded. A clue that gives an order names the faces of the true view
   beside it, and a hard question's clue names a numbered edge of that view.
5. A paper, its key and its list agree on every question.
6. Neither a question sheet nor a paper gives an answer away, even in its source.
7. A command with a seed gives the same sheets, keys and lists in later versions, byte for byte,
   except for what a ticket asks to change. Even then, the same seed, solid and level give the same
   question, so that a key can be made for an old sheet.
8. No box of a hard question can be ruled out edge by edge. Its faces can all be matched at once
   with the pattern's, by turning them, so that two that touch in the box touch by their fold if one
   joins them, and otherwise each by a cut edge.
9. With `--answers`, no paper has a question twice. Without it, the coach is told of every repeat.

## Other rules
- Each solid has arrows, lopsided symbols and symmetric ones. The pattern's own symbols may be
  backward, so a backward letter doesn't mark a box as false.
- A cross or a pinwheel is never put on a triangle, nor a clover or a propeller on a square, since a
  turn would move it too little to judge.
- A box shows three faces of a cube, four of an octahedron and two of a tetrahedron.
- Each box of a standard question is seen from a different corner (for a tetrahedron, a different
  edge), and no two show the same set of symbols.
- A swap may bring in a face that should be out of sight. On a tetrahedron it always does. A swapped
  box may also look like a true view with one face turned, and the key gives just one of the two.
- In a hard question, the faces of each box have as many cut edges in all as any other box's.
- Folds are dashed, and the key gives them no number.
- A paper shows each question's own pattern and boxes, made smaller, and names its level even if
  it's standard. The paper's key shows each question's own key, made smaller, words and all.
- `--answers` never rearranges a question's boxes, since its printed seed would then give the wrong
  key. A replacement comes from the seeds of 13 digits or more that leave the same remainder by
  10^12. It's the first that has the letter, and doesn't have the same four boxes as another
  question of its paper, in any order and however they're held.
- The warning of a repeat is a line for each pair, and comes before the paper is written. It doesn't
  name a seed to try.
- `--answers SEE-KEY` is refused in the same words in either case, as the letters take either.
- Existing files are replaced. The question or paper is written first, and stays if the key can't be
  saved. The key isn't written if `--key` leads to where the question or paper went, whether that
  was saved or printed.

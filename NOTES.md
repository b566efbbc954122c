# Notes

## Open questions about the spec
- Does every question need all three kinds of flaw? The spec says "swapped, mirrored or turned".
  Each question has one of each, so that questions are about equally hard.
- How much of a solid should a choice show? A cube shows three faces and an octahedron four. A
  tetrahedron shows two, since three at once are too squashed to read.
- Should a tetrahedron's swapped box be one that no turn explains? About three in five, such as
  seed 1's D, also look like a true view with one face turned. The box is still false, but a
  candidate who says "turned" is right too, and the key only says "swapped". Ruling those out would
  change what old seeds give.
- Does it matter that comparing the four boxes hints at the answer? A program that never saw the
  pattern guessed 36% of cubes and octahedrons and 41% of tetrahedrons, mostly because a symbol
  that's mirrored in one box stands out. Evening that out would also change what old seeds give.
- May the question sheet show its seed? It does, so that a key can be made later, but a candidate
  who has this program can make one too.

## Rules that must always hold
1. Exactly one of the four boxes can be folded from the pattern, however the solid is held, and it's
   the one that the key names.
2. No box is called wrong for a difference that nobody can see. A symbol that's turned or mirrored
   and looks the same is the same.
3. The pattern is one piece, has every face once, and never overlaps itself.
4. Two edges have the same number in the key exactly when they meet as the pattern is folded.
5. What the key says about a wrong box is true of the box that's drawn.
6. The same seed and solid always give the same question, in later versions too, so that a key can
   be made for an old sheet. The question sheet doesn't give the answer away.

## Other rules
- No symbol is used twice on a solid. Each solid has arrows, lopsided symbols and symmetric ones.
- The pattern's own symbols may be backward, so a backward letter doesn't mark a box as false.
- A cross or a pinwheel is never put on a triangle, nor a clover or a propeller on a square, since a
  turn would move it too little to judge.
- Each box is seen from a different corner (for a tetrahedron, a different edge), and no two show the
  same set of symbols.
- A swap may bring in a face that should be out of sight. On a tetrahedron it always does.
- The key numbers only the edges that were cut. Folds are dashed, and have no number.
- Existing files are replaced. The question is written first, and stays if the key can't be saved.
- If `--key` leads to where the question went, whether it was saved or printed, the key isn't
  written, and the exit code is 2.

# Reviews

## 2027-01-07, at 6665ade
**No bug found.**

### What I tried
- A separate checker read the SVG of 192 papers of 100 questions and their keys, at every solid and
  level, a quarter of them with `--answers`. It folded each pattern, and found just one true box, at
  the letter in the key, the list and `--answers`. The edge numbers and all 57,600 explanations were
  right, every hard box passed on paper, and no replacement had another question's boxes.
- 40,000 more hard cubes and octahedrons with their keys, and about 500,000 hard tetrahedrons. None
  gave up or hung. A paper of 100 hard cubes with every answer at A took 11 seconds.
- Making a paper again from its key's options, and a question from the seed beside it.
- Odd letters, seeds and counts, repeated options, and the smallest and largest seeds.
- Saving through links and pipes, to a full device, with a file cut short, and in six runs at once.
- Printing papers of 1, 2, 5 and 99 questions and their keys in Chromium, on A4 and US Letter.

### For the owner to decide
NOTES.md names the first two gaps, and I saw each of them happen.

1. **A paper can have one question twice, even with `--answers`.** The ticket says that none appears
   twice, but also that a question with its wanted letter stays.

       whichbox --questions 54 --solid tetrahedron --level hard --seed 1588 \
         --answers BAAAADCCAADBBADAAAADDACDADCBBBACADCDDDDCBCDDDADDDDDDCB

   Questions 47 and 54 have the same pattern, the same way up, and the same boxes in another order.
   They do without `--answers` too. Of the papers of 100 hard tetrahedrons with seeds 0 to 4,984,
   one other has a repeat: seed 2167, at questions 2 and 87.
2. **A paper made with `--answers` can't be made again from its own line of options.** The line ends
   in `--answers SEE-KEY`, which is refused. A coach with no key who leaves that off gets the key to
   other questions, under the same seed. For `--questions 4 --seed 7 --answers BDAC`, it says CDBC.
   The way back is the card, or the seed beside each question, which prints at about 5 points.
3. **Hard cubes often share all four boxes,** though with different patterns. A paper of 100 has
   about ten such repeats, as at questions 23 and 32 of `--questions 32 --level hard --seed 0`. A
   replacement is passed over for that, but questions that stay aren't. README.md's "Hard questions
   vary less" doesn't mention it.

One harmless slip in NOTES.md: a negative seed's replacement doesn't end in the same 12 digits.
`--seed -1 --answers B` gives seed 1999999999999, which does make that question again.

## 2027-01-07, second review, at 6320c1b
**No bug found.** I looked where the review above didn't, and didn't fold the questions again.

### What I tried
- Old sheets. I built 3fd1c75, 6ddd436 and 55dd358, which are from before levels and `--answers`.
  On 2,046 commands for questions, keys, papers and lists, today's release and development builds
  gave the same bytes as the old builds that had those options.
- Ways to answer without folding, on 3,000 questions of each solid and level: by the order, spacing
  and direction of the symbols, by the symbols that boxes share, and by their order in the source.
  Two are below. The known shortcut for hard octahedrons held on all 3,000.
- Whether a letter hints at the next question's, the next paper's or another solid's, and whether
  the start of a replacement's seed hints at its letter. I saw no sign of either.
- The layout of 18,000 keys. No edge number hides a symbol or another number, and no explanation
  reaches the next panel or leaves the sheet. I also looked at each kind of sheet in Chromium, and
  at the first page of a key with 100 chosen letters.
- Saving to a hard link, a loop of links, a folder, a private file, an empty or very long name, a
  name that isn't UTF-8, and a closed standard output. An option where a file's name should be.

### For the owner to decide
README.md gives a shortcut for hard octahedrons alone, so a coach may trust the other two solids
too much. These questions meet every listed rule for the hard level, and you've said that hard
seeds stay, so I don't count either as a bug. Both were measured on the papers of 100 with seeds
500 to 529.

1. **A hard tetrahedron can nearly always be answered without folding.** Compare the angle between
   a box's two symbols with their angle on the pattern, and pick the box where it has changed by
   the nearest to a half turn. Using just the directions as they're printed, that was right for
   2,804 of 3,000 questions, or 93%.

       whichbox --solid tetrahedron --level hard --seed 26

   The arrow, the F and the note all stand upright on the pattern. Only in box A do two of them
   point opposite ways, and A is the answer.
2. **Two of a hard cube's boxes can usually be dropped without folding.** If a fold joins two of a
   box's faces, keep it only if its three symbols go around in the same order as on the pattern.
   Otherwise, keep it only if they go the opposite way. That left the true box and one other in
   2,717 of 3,000 questions, or 91%, so a guess is right about half of the time. It was no help in
   220, where the three lie in a line, and it dropped the true box in 63.

       whichbox --level hard --seed 500002

   This leaves B and D, and D is the answer.

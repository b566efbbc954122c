# Reviews

## 2027-01-07, at 6665ade
**No bug found.**

### What I tried
- A separate checker read the SVG of 192 papers of 100 questions and their keys, at every solid and
  level, a quarter of them with `--answers`. It folded each pattern, and found just one true box, at
  the letter in the key, the list and `--answers`. The edge numbers and all 57,600 explanations were
  right, every hard box passed on paper, and no replacement had another question's boxes.
- 40,000 more hard cubes and octahedrons with their keys, and about 500,000 hard tetrahedrons. None
  gave up or hung. A paper of 100 hard cubes with every answer at A took 11 seconds.
- Making a paper again from its key's options, and a question from the seed beside it.
- Odd letters, seeds and counts, repeated options, and the smallest and largest seeds.
- Saving through links and pipes, to a full device, with a file cut short, and in six runs at once.
- Printing papers of 1, 2, 5 and 99 questions and their keys in Chromium, on A4 and US Letter.

### For the owner to decide
NOTES.md names the first two gaps, and I saw each of them happen.

1. **A paper can have one question twice, even with `--answers`.** The ticket says that none appears
   twice, but also that a question with its wanted letter stays.

       whichbox --questions 54 --solid tetrahedron --level hard --seed 1588 \
         --answers BAAAADCCAADBBADAAAADDACDADCBBBACADCDDDDCBCDDDADDDDDDCB

   Questions 47 and 54 have the same pattern, the same way up, and the same boxes in another order.
   They do without `--answers` too. Of the papers of 100 hard tetrahedrons with seeds 0 to 4,984,
   one other has a repeat: seed 2167, at questions 2 and 87.
2. **A paper made with `--answers` can't be made again from its own line of options.** The line ends
   in `--answers SEE-KEY`, which is refused. A coach with no key who leaves that off gets the key to
   other questions, under the same seed. For `--questions 4 --seed 7 --answers BDAC`, it says CDBC.
   The way back is the card, or the seed beside each question, which prints at about 5 points.
3. **Hard cubes often share all four boxes,** though with different patterns. A paper of 100 has
   about ten such repeats, as at questions 23 and 32 of `--questions 32 --level hard --seed 0`. A
   replacement is passed over for that, but questions that stay aren't. README.md's "Hard questions
   vary less" doesn't mention it.

One harmless slip in NOTES.md: a negative seed's replacement doesn't end in the same 12 digits.
`--seed -1 --answers B` gives seed 1999999999999, which does make that question again.

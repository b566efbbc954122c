# Which Box Folds Up

`whichbox` makes folding questions for aptitude practice. It decorates a cube, a tetrahedron or an
octahedron, unfolds it, and draws the flat pattern above four boxes, as SVG. One box can be folded
from the pattern. The others have two faces swapped, one mirrored or one turned.

In a hard question, no box can be ruled out by checking its edges against the flat pattern's folds
and cuts. Its false boxes each have a swap or a turn. Hard doesn't mean that it has to be folded,
though, since [every solid has a shortcut](#the-limits-of-the-hard-level). A paper is up to 100
questions in one HTML file.

The answer key is a second SVG. It numbers the edges that meet, and shows each false box beside the
true one, with the wrong faces outlined and a few words on how to spot them. For a hard question,
it names a numbered edge where each one goes wrong.

## Running it
Build it with `stet release -o out/whichbox`, and then:

    out/whichbox > question.svg
    out/whichbox --solid octahedron --seed 7 --out question.svg --key key.svg
    out/whichbox --level hard > hard.svg
    out/whichbox --questions 20 --solid mixed --level mixed --seed 7 -o paper.html -k key.html
    out/whichbox --questions 20 --solid mixed --level mixed --seed 7 --list
    out/whichbox --questions 4 --answers BDAC -o paper.html -k key.html

| Option | Meaning |
|-|-|
| `--solid NAME` | `cube` (the default), `tetrahedron` or `octahedron`. For a paper, `mixed` takes them in that order, in turn |
| `--level NAME` | `standard` (the default) or `hard`. For a paper, `mixed` makes the first half standard, rounding up, and the rest hard |
| `--questions N` | Makes a paper of 1 to 100 questions |
| `--seed N` | Any 64-bit integer, or for a paper 0 to 999,999,999. It's random if it's left out. It's printed on both sheets, so you can make a key later |
| `--answers LETTERS` | Puts each question's true box at its letter. It takes one of A to D for each question, in either case, with nothing between them |
| `-o`, `--out FILE` | Saves the question or paper, instead of printing it |
| `-k`, `--key FILE` | Saves the answer key |
| `--list` | Prints only a paper's answers, a line each: number, solid, level, seed and letter. It needs `--questions` and `--seed`, and can't go with `--out` or `--key` |

Question k of a paper with seed S is the single question with seed 1000 × S + k. A browser prints a
paper on A4 or US Letter, two questions to a page. Above each question are the instructions, at 10
points or more, and its solid, seed and level, at 9 or more. The paper's key has a page of all the
answers, and then a page for each question. Both show the options that the paper was made with.

On rare occasions, a seed gives a paper the same question twice. The two patterns look alike,
however they're turned on the page, and have the same four boxes, in any order and however held.
Without `--answers`, both stay, so that old papers keep their keys. Standard error then names their
numbers and suggests another seed, also with `--list`, and the exit code is still 0.

With `--answers`, a question that has its letter already stays as it is, unless it's the same as an
earlier one that stays. Any other is replaced by one of the same solid and level, whose longer seed
is on its sheet and in the list. So the seed beside a question always gives that question's key,
with no need for `--answers`. Only the key shows the letters among its options, and the paper says
`--answers SEE-KEY`. Finding replacements takes up to about five times as long, which is some 12
seconds for 100 hard cubes.

If you lose the key to such a paper, don't leave `--answers` off, since that gives the key to other
questions. `--answers SEE-KEY` is refused with that warning. Either type the letters in its place,
or make each question's key from the solid, seed and level that are printed above it:

    out/whichbox --solid cube --seed 2000000007001 --level standard -o question.svg -k key.svg

It exits with 1 if it can't write a sheet, and with 2 for a wrong option, such as a `--key` that's
the question's own file.

## The limits of the hard level
Few sets of four boxes meet the rules for a hard question, and only those that give no hint when
they're compared with each other are used. So hard tetrahedrons all have one outline, and so do hard
octahedrons, whose boxes show the same four symbols in different orders. A hard cube's boxes each
show at least two symbols that look the same after part of a turn.

That has a price. A candidate who learns these shortcuts can do well without folding, and there may
be others. They stay, since every hard seed has to keep its question.
- **Tetrahedrons.** The true box is the one where the angle between its two symbols has changed from
  the pattern's by the nearest to a half turn, judging each symbol by its face's edges. That held on
  all 1,000 that were tried. Try seed 26.
- **Octahedrons.** The true box is the one whose four symbols go around in the opposite order to the
  pattern's. That held on all 400 that were tried.
- **Cubes.** The order in which a box's three symbols go around usually rules out two boxes. If a
  fold joins two of its faces, keep it only if the order is the pattern's, and otherwise only if
  it's the opposite. That leaves just the true box and one other about nine times in ten (909 and
  917, in two trials of 1,000), so a guess is then right half of the time. Try seed 500002.

Hard cubes also come back. A paper of 100 has about eight or nine questions with the four boxes of
an earlier one, under another pattern. Those aren't the same question, so they stay, with no
warning, and needn't have the same true box.

## How it's checked
The proofs are about a question of either level before it's drawn. They judge whether two pictures
look alike by a table of each symbol's symmetry, and they say nothing about a run that gives up or
never ends.

**Proved**
- The answer is a true view: the folded solid can be held so that it looks like that box. Each false
  box differs from a true view by one swap, mirroring or turn, and by nothing else.
- A box is judged against every way to hold the solid, and none of those stretches or mirrors it.
- Turning or mirroring a symbol counts as no change exactly when the table says that it looks the
  same afterward.
- The faces that the key blames in a false box are exactly those that look different from its true
  view. There's at least one, and the heading says whether they were swapped, mirrored or turned.
- The pattern has each face once, printed side up and with a picture, on a grid of squares or
  triangles. The two sides of every fold lie together.
- The key's list of edges to number has each cut edge once, and no fold.
- At the edge where a hard false box is found to go wrong, the solid can't show the two faces as the
  box does. That the edge is in sight, and that the key gives its number, is only tested.
- A paper has as many questions as were asked for. Each has the right solid, level and seed for its
  number, though with `--answers` only the seed's last 12 digits are proved.
- `--answers` accepts one of A to D for each question, in either case, and nothing else. Each
  question's true box is at its letter. Passing the letters from the code that reads them to the
  code that makes the questions is only tested.

**Checked on every run,** with a proof that no question can skip the check
- No false box can be folded from the pattern, however the solid is held.
- The pattern is one piece, and doesn't overlap itself.
- No box of a hard question can be ruled out edge by edge. Its faces can all be matched at once with
  the pattern's, so that each two that touch do so by their fold, or by cut edges if no fold joins
  them. That doesn't stop the shortcuts above.
- A hard question's boxes have the same number of touching pairs that no fold joins, and at least
  one. None is mirrored, no cube shows opposite faces, no two are the same, and each false one has a
  cut edge where it goes wrong. The code of these checks is only tested.
- With `--answers`, no two questions of a paper are the same. Without it, every pair that's the same
  is found. That the comparison is right, and that the warning is printed, is only tested.
- A replacement doesn't have the same four boxes as a question that it's compared with. That the
  comparison is right, and covers the whole paper, is only tested.

**Only tested**
- That the tables of corners make regular solids, and that the listed symmetries match the drawn
  symbols. Every face and every pair of pictures is tried.
- That each symbol looks like its name. src/portraits.txt draws each under its name, to check by
  eye.
- That a run never gives up. Every set of cuts is tried, but only some seeds are for the boxes.
- That the search for a hard question ends. It keeps drawing boxes until four will do.
- That the search for a replacement ends, that its seed doesn't hint at its answer, and that a
  paper's questions stay if they have their letters already and aren't repeats.
- That a standard question has one flaw of each kind, and that no question has a symbol twice.
- That comparing a hard question's boxes with each other, without the pattern, doesn't hint at its
  answer, and nor does the seed's standard answer. Boxes are kept only if each of the four is the
  answer to some pattern.
- The shortcuts, on 1,000 hard tetrahedrons, 400 octahedrons and 300 cubes, and how many of those
  cubes share their boxes.
- That the seed beside a question, used by itself, gives that same question and its key.
- That a seed gives what it always has. src/seeds.tests pins the faces, symbols and edge numbers
  that are drawn for 105 standard seeds and 54 hard ones of each solid.
- That the answer is spread over the four letters, and that only the seed, the pattern and the
  boxes' symbols change from one question sheet of a solid and level to the next.
- All that's drawn or written: the pattern and its dashes, the boxes and their letters, the edge
  numbers, headings, captions and explanations, and that the key shows the sheet's own boxes. For
  these, a model in src/ink_model.tests reads the finished SVG, folds the pattern in space, and holds it
  against each box.
- That a paper's file, its key and its list agree, and that the paper's source adds no answer to its
  drawings. test/print.sh has Chromium print the longest papers and keys, and counts the pages. It
  also measures a paper's words and drawings, and looks for any that overlap.
- The options, exit codes and saving of files.

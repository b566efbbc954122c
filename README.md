# Which Box Folds Up

`whichbox` makes folding questions for a coach who prepares candidates for aptitude tests. A
question shows the flat pattern of a cube, a tetrahedron or an octahedron, with a different symbol
on each face, above four boxes. One box can be folded from the pattern. Each of the others has two
faces swapped, one mirrored or one turned.

## Making a paper and its key
Run these two commands in this folder. The first builds the program, and you only need it once.

    stet release -o out/whichbox
    out/whichbox --questions 20 --solid mixed --level mixed --seed 7 --out paper.html --key key.html

The second command prints nothing, and saves two files.
- **paper.html** is for the candidate. It has a line for a name and 20 questions, two to a page, so
  it takes 10 pages. The three solids take turns, and the last ten questions are hard.
- **key.html** is for you, and takes 21 pages. The first lists all of the answers, and then each
  question has a page. That page numbers the edges that meet, and shows each false box beside a true
  view, with the wrong faces outlined and a few words on how to spot them.

To print them, open each file in a browser, and print it from there on A4 or US Letter.

The same command always makes the same paper, and both files show it on their first page. For other
questions, change the seed, or leave `--seed` off to get a random one.

A standard question has one false box of each kind, and a candidate can often rule those out by
checking their edges against the pattern's folds and cuts. In a hard question, no box can be ruled
out like that. Its false boxes each have a swap or a turn, and the key names a numbered edge where
each one goes wrong. Hard doesn't mean that it has to be folded, though, since
[every solid has a shortcut](#the-limits-of-the-hard-level).

## If you lose a key
Run the command that's at the top of the paper's first page again, with `--out` and `--key`.

If that command ends in `--answers SEE-KEY`, the paper was made with
[chosen answers](#choosing-the-answers), and only its key showed them. Don't leave `--answers` off,
since that gives the key to other questions. The program refuses `SEE-KEY` with that warning. There
are two ways back.
- If you still know the letters, type them in place of `SEE-KEY`.
- Otherwise, make each question's key from the solid, seed and level that are printed above it.

For a question that says "cube, seed 2000000007001, standard", this saves its key as key.svg:

    out/whichbox --solid cube --seed 2000000007001 --level standard -o question.svg -k key.svg

## Other jobs
### Choosing the answers
To fit an answer card that you already have, give a letter for each question:

    out/whichbox --questions 4 --seed 7 --answers BDAC --out paper.html --key key.html

A question that has its letter already stays as it is, unless it's the same as an earlier one that
stays. Any other is replaced by one of the same solid and level, whose longer seed is printed above
it and in the list. So the seed beside a question always gives that question's key, with no need for
`--answers`. Finding replacements takes up to about five times as long, which is some 12 seconds for
100 hard cubes.

### Listing the answers
For marking, `--list` prints a paper's answers and makes no files. Each line has a question's
number, solid, level, seed and letter, so this one starts with `1 cube standard 7001 C`:

    out/whichbox --questions 20 --solid mixed --level mixed --seed 7 --list

### Making a single question
Without `--questions`, the program draws one question and its key, as SVG pictures:

    out/whichbox --solid octahedron --seed 7 --out question.svg --key key.svg

Question k of a paper with seed S is the single question with seed 1000 × S + k, unless `--answers`
has replaced it.

## Options
| Option | Meaning |
|-|-|
| `--solid NAME` | `cube` (the default), `tetrahedron` or `octahedron`. For a paper, `mixed` takes them in that order, in turn |
| `--level NAME` | `standard` (the default) or `hard`. For a paper, `mixed` makes the first half standard, rounding up, and the rest hard |
| `--questions N` | Makes a paper of 1 to 100 questions |
| `--seed N` | Any 64-bit integer, or for a paper 0 to 999,999,999. It's random if it's left out. It's printed on both sheets, so you can make a key later |
| `--answers LETTERS` | Puts each question's true box at its letter. It takes one of A to D for each question, in either case, with nothing between them |
| `-o`, `--out FILE` | Saves the question or paper, instead of printing it |
| `-k`, `--key FILE` | Saves the answer key |
| `--list` | Prints only a paper's answers, a line each: number, solid, level, seed and letter. It needs `--questions` and `--seed`, and can't go with `--out` or `--key` |

The program exits with 1 if it can't write a sheet. It exits with 2 for a wrong option, such as a
`--key` that's the question's own file.

## The limits of the hard level
Few sets of four boxes meet the rules for a hard question, and only those that give no hint when
they're compared with each other are used. So hard tetrahedrons all have one outline, and so do hard
octahedrons, whose boxes show the same four symbols in different orders. A hard cube's boxes each
show at least two symbols that look the same after part of a turn.

That has a price. A candidate who learns these shortcuts can do well without folding, and there may
be others. They stay, since every hard seed has to keep its question.
- **Tetrahedrons.** The true box is the one where the angle between its two symbols has changed from
  the pattern's by the nearest to a half turn, judging each symbol by its face's edges. That held on
  all 1,000 that were tried. Try seed 26.
- **Octahedrons.** The true box is the one whose four symbols go around in the opposite order to the
  pattern's. That held on all 400 that were tried.
- **Cubes.** The order in which a box's three symbols go around usually rules out two boxes. If a
  fold joins two of its faces, keep it only if the order is the pattern's, and otherwise only if
  it's the opposite. That leaves just the true box and one other about nine times in ten (909 and
  917, in two trials of 1,000), so a guess is then right half of the time. Try seed 500002.

Hard cubes also come back. A paper of 100 has about eight or nine questions with the four boxes of
an earlier one, under another pattern. Those aren't the same question, so they stay, with no
warning, and needn't have the same true box.

## If a question comes twice
On rare occasions, a seed gives a paper the same question twice. The two patterns look alike,
however they're turned on the page, and have the same four boxes, in any order and however held.
With `--answers`, the later one is replaced. Without it, both stay, so that old papers keep their
keys. Standard error then names their numbers and suggests another seed, also with `--list`, and the
exit code is still 0.

## What's proved, and what's only tested
Each rule below is backed in up to three ways.
- What's **proved** holds for every seed, at either level.
- What's **checked** is tested by the program on every run, with a proof that no question can skip
  the check.
- What's only **tested** has been tried on chosen and generated examples.

The proofs are about a question before it's drawn. They judge whether two pictures look alike by a
table of each symbol's symmetry, and they say nothing about a run that gives up or never ends. All
that's drawn or written is only tested. For that, a model in src/ink_model.tests reads the finished
SVG, folds the pattern in space, and holds it against each box.

To run the proofs and the tests, use `stet prove --thorough` and `stet test --thorough --scripts`.

### Exactly one box folds up
- **Proved.** The answer is a true view: the folded solid can be held so that it looks like that
  box. Each false box differs from a true view by one swap, mirroring or turn, and by nothing else.
  A box is judged against every way to hold the solid, and none of those stretches or mirrors it.
- **Checked.** No false box can be folded from the pattern, however the solid is held.
- **Tested.** The tables of corners make regular solids, and every face is tried. The drawn boxes
  have the right letters, and only the answer folds up. A standard question has one flaw of each
  kind, and no question has a symbol twice.

### No box is wrong by a difference that nobody can see
- **Proved.** Turning or mirroring a symbol counts as no change exactly when the table says that it
  looks the same afterward.
- **Tested.** The table matches the drawn symbols, and every pair of pictures is tried.

### The pattern can be cut out and folded
- **Proved.** The pattern has each face once, printed side up and with a picture, on a grid of
  squares or triangles. The two sides of every fold lie together.
- **Checked.** The pattern is one piece, and doesn't overlap itself.
- **Tested.** Every set of cuts that a seed can choose unfolds. The drawn pattern has dashes just
  along its folds.

### The key tells the truth
- **Proved.** The faces that the key blames in a false box are exactly those that look different
  from its true view. There's at least one, and the heading says whether they were swapped, mirrored
  or turned. The key's list of edges to number has each cut edge once, and no fold. At the edge
  where a hard false box is found to go wrong, the solid can't show the two faces as the box does.
- **Tested.** That edge is in sight, and the key gives its number. The key shows the sheet's own
  boxes, and its edge numbers, headings, captions, outlines and explanations are true of them. Each
  symbol is drawn as src/portraits.txt shows it under its name, and you can check the names by eye.

### A hard box can't be ruled out edge by edge
- **Checked.** A hard box's faces can all be matched at once with the pattern's, so that each two
  that touch do so by their fold, or by cut edges if no fold joins them. That doesn't stop the
  shortcuts above.
- **Checked, by code that's only tested.** A hard question's boxes have the same number of touching
  pairs that no fold joins, and at least one. None is mirrored, no cube shows opposite faces, no two
  are the same, and each false one has a cut edge where it goes wrong.
- **Tested.** The shortcuts are measured on 1,000 hard tetrahedrons, 400 octahedrons and 300 cubes,
  and so is how many of those cubes share their boxes.

### A sheet or a paper doesn't give its answers away
- **Tested.** The answer is spread over the four letters. Only the seed, the pattern and the boxes'
  symbols change from one question sheet of a solid and level to the next, and a paper's source adds
  no answer to its drawings. A replacement's seed doesn't hint at its answer.
- **Tested.** Comparing a hard question's boxes with each other, without the pattern, doesn't hint
  at its answer, and nor does the seed's standard answer. Boxes are kept only if each of the four is
  the answer to some pattern.

### A paper has the questions and the answers that were asked for
- **Proved.** A paper has as many questions as were asked for. Each has the right solid, level and
  seed for its number, though with `--answers` only the seed's last 12 digits are proved.
  `--answers` accepts one of A to D for each question, in either case, and nothing else. Each
  question's true box is at its letter.
- **Tested.** The letters get from the code that reads them to the code that makes the questions. A
  question stays if it has its letter already and isn't a repeat. A paper's file, its key and its
  list agree.

### No question comes twice unnoticed
- **Checked.** With `--answers`, no two questions of a paper are the same. Without it, every pair
  that's the same is found. A replacement doesn't have the same four boxes as a question that it's
  compared with.
- **Tested.** The comparisons are right, a replacement is compared with the whole paper, and the
  warning is printed.

### A key can be made again later
- **Tested.** The seed beside a question, used by itself, gives that same question and its key. A
  seed gives what it always has: src/seeds.tests pins the faces, symbols and edge numbers that are
  drawn for 105 standard seeds and 54 hard ones of each solid.

### A command finishes, and its paper can be read
- **Tested.** A run doesn't give up, and the searches for a hard question and for a replacement end.
  They keep going until they find what will do, and only some seeds are tried. The options, the exit
  codes and the saving of files are tested too.
- **Tested.** Above each question of a paper, the instructions print at 10 points or more, and its
  solid, seed and level at 9 or more. test/print.sh has Chromium measure those, and look for words
  or drawings that overlap. It also prints the longest papers and keys, and counts the pages.

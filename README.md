# Which Box Folds Up

`whichbox` makes folding questions for aptitude practice. It decorates a cube, a tetrahedron or an
octahedron, unfolds it, and draws the flat pattern above four boxes, as SVG. One box can be folded
from the pattern. The others have two faces swapped, one mirrored or one turned.

The answer key is a second SVG. It numbers the edges that meet, and shows each false box beside the
true one, with the wrong faces outlined and a few words on how to spot them.

## Running it
Build it with `stet release -o out/whichbox`, and then:

    out/whichbox > question.svg
    out/whichbox --solid octahedron --seed 7 --out question.svg --key key.svg
    for n in 1 2 3; do out/whichbox --seed $n -o question$n.svg -k key$n.svg; done

| Option | Meaning |
|-|-|
| `--solid NAME` | `cube` (the default), `tetrahedron` or `octahedron` |
| `--seed N` | Any 64-bit integer, or a random one if it's left out. It's printed on both sheets, so you can make a key later |
| `-o`, `--out FILE` | Saves the question, instead of printing it |
| `-k`, `--key FILE` | Saves the answer key |

It exits with 1 if it can't write a sheet, and with 2 for a wrong option, such as a `--key` that's
the question's own file.

## How it's checked
The proofs are about a question before it's drawn. They judge whether two pictures look alike by a
table of each symbol's symmetry, and they say nothing about a run that gives up.

**Proved**
- The list of a solid's rotations has every way to move its faces that keeps its edges together, and
  nothing else. None of them stretches or mirrors the solid, which the build works out for each.
- The check of a box accepts it exactly when some rotation gives pictures that look like it.
- The answer is a true view of the solid. Each false box differs from a true view by the one swap,
  mirroring or turn that's recorded for it, and by nothing else.
- The faces that an explanation blames are exactly those that look different from that true view.
  There's at least one, and the heading says what happened to them. Its sentences are only tested.
- Each face of the pattern is a square or a triangle of one grid, printed side up, and has a
  picture. The two sides of every fold lie together.
- The list that the key numbers its edges from has each cut edge once, and no fold.
- A turn counts as no change exactly when it's a multiple of the symbol's listed symmetry, and
  mirroring counts as a change only for a symbol that's listed as handed.

**Checked on every run,** with a proof that no question can skip the check
- No rotation matches a false box.
- The folds join all of the solid's faces in one piece.
- No two faces of the pattern lie in the same cell of its grid.

**Only tested**
- That the tables of corners make regular solids, and that the listed symmetries match the drawn
  symbols. Every face and every pair of pictures is tried.
- That each symbol looks like its name. src/portraits.txt draws each under its name, to check by
  eye.
- That a run never gives up. Every set of cuts is tried, but only some seeds are for the boxes.
- That a question has one flaw of each kind, and no symbol twice.
- That a seed gives what it always has. src/seeds.tests pins the faces, symbols and edge numbers
  that are drawn for 105 seeds of each solid.
- That the answer is spread over the four letters, and that only the seed, the pattern and the
  boxes' symbols change from one question sheet of a solid to the next.
- All that's drawn or written: the pattern and its dashes, the boxes and their letters, the edge
  numbers, headings, captions and explanations, and that the key shows the sheet's own boxes. For
  these, a model in src/paper.tests reads the finished SVG, folds the pattern in space, and holds it
  against each box.
- The options, exit codes and saving of files.

# Which Box Folds Up

`whichbox` makes folding questions for aptitude practice. It decorates a cube, a tetrahedron or an
octahedron, unfolds it, and draws the flat pattern above four boxes, as SVG. One box can be folded
from the pattern. The others have two faces swapped, one mirrored or one turned.

The answer key is a second SVG. It numbers the edges that meet, and shows each false box beside the
true one, with the wrong faces outlined and a few words on how to spot them.

## Running it
Build it with `stet release -o out/whichbox`, and then:

    out/whichbox > question.svg
    out/whichbox --solid octahedron --seed 7 --out question.svg --key key.svg
    for n in 1 2 3; do out/whichbox --seed $n -o question$n.svg -k key$n.svg; done

| Option | Meaning |
|-|-|
| `--solid NAME` | `cube` (the default), `tetrahedron` or `octahedron` |
| `--seed N` | Any 64-bit integer, or a random one if it's left out. It's printed on both sheets, so you can make a key later |
| `-o`, `--out FILE` | Saves the question, instead of printing it |
| `-k`, `--key FILE` | Saves the answer key |

It exits with 1 if it can't write a sheet, and with 2 for a wrong option.

## How it's checked
**Proved**
- The check of a box accepts it exactly when one of the solid's listed rotations gives pictures that
  look like it.
- A turn counts as no change exactly when it's a multiple of the symbol's listed symmetry, and
  mirroring counts as a change only for a symbol that's listed as handed.

**Checked on every run,** with a proof that no question can skip the check
- Of the four boxes, the answer matches a rotation and the other three match none.
- No two faces of the pattern lie in the same cell of its grid.

**Only tested**
- That the list of rotations is right and complete, and that the listed symmetries match the drawn
  symbols. Every rotation and every pair of pictures is tried.
- That the cuts always give one flat piece. Every set of edges is tried, for each solid.
- That every seed finds three false boxes, and gives the same question each time.
- All of the drawing, the edge numbers and the explanations. For these, a model in src/paper.tests
  reads the finished SVG, folds the pattern in space, and holds it against each box.

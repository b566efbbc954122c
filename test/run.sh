#!/bin/sh
# Tries the built program, $PROGRAM, on real files. It runs in an empty folder.
set -eu

answers=
for solid in tetrahedron cube octahedron; do
  for seed in 0 -9223372036854775808 9223372036854775807; do
    "$PROGRAM" --solid $solid --seed $seed > printed.svg
    "$PROGRAM" --solid $solid --seed $seed --out question.svg --key key.svg
    cmp printed.svg question.svg
    grep -q "$solid, seed $seed" question.svg
    grep -q "$solid, seed $seed" key.svg
    answers=$answers$(sed -n 's/^<title>Key: the answer is \(.\).*/\1/p' key.svg)
  done
done

# Old sheets rely on these, as they do on src/seeds.tests.
test "$answers" = CCADCDBAD

"$PROGRAM" --help | grep -q usage

# The question is still saved if the key's path can't even be looked at.
ln -s loop loop
code=0
"$PROGRAM" --seed 1 --out question.svg --key loop 2> errors || code=$?
test $code = 1
grep -q "cube, seed 1<" question.svg

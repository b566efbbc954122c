#!/bin/sh
# Tries the built program, $PROGRAM, on real files. It runs in an empty folder.
set -eu

for solid in tetrahedron cube octahedron; do
  for seed in 0 -9223372036854775808 9223372036854775807; do
    "$PROGRAM" --solid $solid --seed $seed > printed.svg
    "$PROGRAM" --solid $solid --seed $seed --out question.svg --key key.svg
    cmp printed.svg question.svg
    grep -q "$solid, seed $seed" question.svg
    grep -q "$solid, seed $seed" key.svg
  done
done

"$PROGRAM" --help | grep -q usage

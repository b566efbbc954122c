#!/bin/sh
# Makes the largest papers with the built program, and checks their lists and letters.
set -eu

# Prints the letter on each question's page of a key, a line each.
page_letters() {
  sed -n 's/^<title>Key: the answer is \(.\).*/\1/p' "$1"
}

options="--questions 100 --solid mixed --level hard --seed 12"
"$PROGRAM" $options --out paper.html --key key.html > printed
test ! -s printed

# The list has the answers that the key has, both on its first page and on each question's.
"$PROGRAM" $options --list | cut -d ' ' -f 1,5 > listed
test "$(wc -l < listed)" -eq 100
sed -n 's|^<li>\([0-9]*\)\. \(.\)</li>$|\1 \2|p' key.html | cmp - listed
page_letters key.html | awk '{ print NR, $0 }' | cmp - listed

# Hard cubes are the slowest to make.
"$PROGRAM" --questions 100 --level hard --seed 999999999 --list > cubes
grep -q '^100 cube hard 999999999100 ' cubes

# The key has the letters that were chosen.
card=$(printf 'DCDD%.0s' $(seq 25))
"$PROGRAM" --questions 100 --solid tetrahedron --level standard --seed 999999999 \
  --answers "$card" --out chosen.html --key chosen-key.html
test "$(page_letters chosen-key.html | tr -d '\n')" = "$card"

# Each replacement takes about four tries, so these hard cubes are slower still.
"$PROGRAM" --questions 100 --level hard --seed 999999999 --answers "$card" --list > cubes
test "$(cut -d ' ' -f 5 cubes | tr -d '\n')" = "$card"
test "$(cut -d ' ' -f 4 cubes | sort -u | wc -l)" -eq 100

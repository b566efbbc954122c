#!/bin/sh
# Makes the largest papers with the built program, and has a browser measure and print them.
set -eu

options="--questions 100 --solid mixed --level hard --seed 12"
"$PROGRAM" $options --out paper.html --key key.html > printed
test ! -s printed

# The list has the answers that the key has, both on its first page and on each question's.
"$PROGRAM" $options --list | cut -d ' ' -f 1,5 > listed
test "$(wc -l < listed)" -eq 100
sed -n 's|^<li>\([0-9]*\)\. \(.\)</li>$|\1 \2|p' key.html | cmp - listed
sed -n 's/^<title>Key: the answer is \(.\).*/\1/p' key.html | awk '{ print NR, $0 }' | cmp - listed

# Hard cubes are the slowest to make.
"$PROGRAM" --questions 100 --level hard --seed 999999999 --list > cubes
grep -q '^100 cube hard 999999999100 ' cubes

# The widest letters make the key's longest line of options.
card=$(printf 'DCDD%.0s' $(seq 25))
options="--questions 100 --solid tetrahedron --level standard --seed 999999999 --answers $card"
"$PROGRAM" $options --out chosen.html --key chosen-key.html
test "$(sed -n 's/^<title>Key: the answer is \(.\).*/\1/p' chosen-key.html | tr -d '\n')" = "$card"

# Each replacement takes about four tries, so this is slower still.
"$PROGRAM" --questions 100 --level hard --seed 999999999 --answers "$card" --list > cubes
test "$(cut -d ' ' -f 5 cubes | tr -d '\n')" = "$card"
test "$(cut -d ' ' -f 4 cubes | sort -u | wc -l)" -eq 100

if ! command -v chromium > /dev/null; then
  echo "printing needs chromium" > "$SKIP_FILE"
  exit 0
fi

browse() {
  timeout 100 chromium --headless --no-sandbox --disable-gpu --disable-background-networking \
    --user-data-dir="$PWD/profile" "$@" 2> browser.log
}

# Takes a file, a paper size and the number of pages that it should print as.
check_pages() {
  sed "s/<style>/<style>@page { size: $2; }/" "$1" > sized.html
  rm -f sized.pdf
  browse --print-to-pdf=sized.pdf sized.html
  pages=$(grep -ac '/Type /Page$' sized.pdf)
  if [ "$pages" -ne "$3" ]; then
    echo "$1 prints as $pages pages of $2, instead of $3"
    exit 1
  fi
}

# Takes a paper and its number of questions.
check_layout() {
  cat "$1" "$(dirname "$0")/measure.html" > measured.html
  browse --dump-dom measured.html > layout
  if ! grep -qx "measured $2 questions" layout; then
    echo "$1 is laid out wrongly:"
    grep '^page ' layout | head
    exit 1
  fi
}

"$PROGRAM" --questions 3 --seed 1 --out odd.html
card=$(printf 'ABCD%.0s' $(seq 25))
"$PROGRAM" --questions 100 --solid mixed --seed 999999999 --answers "$card" \
  --out mixed.html --key mixed-key.html

check_layout paper.html 100
check_layout chosen.html 100
check_layout mixed.html 100
check_layout odd.html 3
for size in A4 letter; do
  check_pages paper.html $size 50
  check_pages key.html $size 101
  check_pages chosen.html $size 50
  check_pages chosen-key.html $size 101
  check_pages mixed.html $size 50
  check_pages mixed-key.html $size 101
  check_pages odd.html $size 2
done

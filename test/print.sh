#!/bin/sh
# Has a browser measure and print papers and keys, up to the largest.
set -eu

if ! command -v chromium > /dev/null; then
  echo "printing needs chromium" > "$SKIP_FILE"
  exit 0
fi

browse() {
  timeout 100 chromium --headless --no-sandbox --disable-gpu --disable-background-networking \
    --user-data-dir="$PWD/profile" "$@" 2> browser.log
}

# Takes a file, a paper size and the number of pages that it should print as.
check_pages() {
  sed "s/<style>/<style>@page { size: $2; }/" "$1" > sized.html
  rm -f sized.pdf
  browse --print-to-pdf=sized.pdf sized.html
  pages=$(grep -ac '/Type /Page$' sized.pdf)
  if [ "$pages" -ne "$3" ]; then
    echo "$1 prints as $pages pages of $2, instead of $3"
    exit 1
  fi
}

# Takes a paper and its number of questions.
check_layout() {
  cat "$1" "$(dirname "$0")/measure.html" > measured.html
  browse --dump-dom measured.html > layout
  if ! grep -qx "measured $2 questions" layout; then
    echo "$1 is laid out wrongly:"
    grep '^page ' layout | head
    exit 1
  fi
}

"$PROGRAM" --questions 3 --seed 1 --out odd.html
"$PROGRAM" --questions 100 --solid mixed --level hard --seed 12 --out paper.html --key key.html

# The widest letters make the key's longest line of options.
card=$(printf 'DCDD%.0s' $(seq 25))
"$PROGRAM" --questions 100 --solid tetrahedron --level standard --seed 999999999 \
  --answers "$card" --out chosen.html --key chosen-key.html

card=$(printf 'ABCD%.0s' $(seq 25))
"$PROGRAM" --questions 100 --solid mixed --seed 999999999 --answers "$card" \
  --out mixed.html --key mixed-key.html

check_layout paper.html 100
check_layout chosen.html 100
check_layout mixed.html 100
check_layout odd.html 3
for size in A4 letter; do
  check_pages paper.html $size 50
  check_pages key.html $size 101
  check_pages chosen.html $size 50
  check_pages chosen-key.html $size 101
  check_pages mixed.html $size 50
  check_pages mixed-key.html $size 101
  check_pages odd.html $size 2
done

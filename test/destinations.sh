#!/bin/sh
# Tries sending the two sheets to one place. The shell's redirections need the built program.
set -eu

"$PROGRAM" --seed 1 > question.expected

# A question that's printed into the key's file isn't replaced by the key.
code=0
"$PROGRAM" --seed 1 --key sheet.svg > sheet.svg 2> errors || code=$?
cmp question.expected sheet.svg
test $code = 2

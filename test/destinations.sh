#!/bin/sh
# Tries each way to send the question somewhere with each way to send the key. The shell's
# redirections need the built program.
set -eu

"$PROGRAM" --seed 1 --out question.svg --key key.svg

# `old` has a sheet in it already, `new` doesn't exist yet, and the other two are redirected to.
names="old ./old link-to-old new link-to-new printed link-to-printed /dev/stdout third /dev/fd/3"

# Says which file a name leads to. With no --out, the question goes to standard output.
file_of() {
  case $1 in
    "" | /dev/stdout) echo printed ;;
    /dev/fd/3) echo third ;;
    *) basename "${1#link-to-}" ;;
  esac
}

run() {
  code=0
  "$PROGRAM" --seed 1 ${out:+--out "$out"} --key "$key" 2> errors 3> third || code=$?
  echo $code > code
}

# The question always arrives whole and alone. So does the key, unless that would be in the same
# file, and then the run has to say so.
is_right() {
  cmp -s ../question.svg "$(file_of "$out")" || return 1
  if [ "$(file_of "$out")" = "$(file_of "$key")" ]; then
    [ "$(cat code)" = 2 ] && grep -q "the key wasn't saved" errors
  else
    [ "$(cat code)" = 0 ] && [ ! -s errors ] && cmp -s ../key.svg "$(file_of "$key")"
  fi
}

status=0
for redirection in '> printed' '>> printed' '| cat > printed'; do
  for out in "" $names; do
    for key in $names; do
      # A pipe's reader writes that file, so the program can't know that it's in use.
      case "$redirection $out $key" in '| cat > printed'*printed*) continue ;; esac

      rm -rf run
      mkdir run
      cd run
      echo "last week's sheet" > old
      for file in old new printed; do ln -s $file link-to-$file; done
      eval "run $redirection"
      if ! is_right; then
        echo "wrong, with exit code $(cat code): ${out:+--out $out }--key $key $redirection"
        status=1
      fi
      cd ..
    done
  done
done

exit $status

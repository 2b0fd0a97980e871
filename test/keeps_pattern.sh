#!/bin/sh
# However the pattern gets to $PROGRAM, and whatever name -o gives its file, it isn't overwritten, nor
# is a copy of it. Any other file is. This needs real redirections, pipes and links.
set -eu

printf 'Start: ch 3\nRow 1: 3 sc\n' > original

run() {
  case $1 in
    named) "$PROGRAM" pattern -o "$2" ;;
    linked) "$PROGRAM" soft -o "$2" ;;
    redirected) "$PROGRAM" -o "$2" < pattern ;;
    read_write) "$PROGRAM" -o "$2" <> pattern ;;
    piped) cat pattern | "$PROGRAM" -o "$2" ;;
    piped_by_name) cat pattern | "$PROGRAM" /dev/stdin -o "$2" ;;
    substituted) cat pattern | "$PROGRAM" /dev/fd/3 -o "$2" 3<&0 < /dev/null ;;  # as <(cat pattern) is
  esac
}

failures=0
for way in named linked redirected read_write piped piped_by_name substituted; do
  for out in pattern ./pattern "$PWD/pattern" soft hard copy other new; do
    rm -f pattern soft hard new
    cp original pattern
    cp original copy
    ln -s pattern soft
    ln pattern hard
    tr 3 4 < original > other  # It's just as long as the pattern.
    code=0
    run "$way" "$out" 2> err || code=$?
    case $out in
      other | new) test "$code" = 0 && grep -q '^<svg ' "$out" ;;
      *) test "$code" = 2 && grep -q 'would overwrite the pattern' err && cmp -s original "$out" ;;
    esac && cmp -s original pattern || {
      echo "$way, with -o $out: exit code $code"
      failures=$((failures + 1))
    }
  done
done

test "$failures" = 0

#!/bin/sh
# Checks a set of 500 commands in 10 modes, which is far more than one person would learn,
# without brushes, with them, with every other command kept, and with all of them kept.
set -eu

{
  echo 'row 0 1 2 3 4 5 6 7 8 9 0'
  echo 'row 0.5 q w e r t y u i o p'
  echo 'row 0.75 a s d f g h j k l'
  echo 'row 1.25 z x c v b n m'
  printf 'slip double 2\nslip neighbor 3\nslip drop 4\n'
  count=0
  for mode in 0 1 2 3 4 5 6 7 8 9; do
    echo "mode m$mode"
    for prefix in '' z; do
      for key in a b c d e f g h i j k l m n o p q r s t u v w x y; do
        count=$((count + 1))
        echo "command c$count: $prefix $key"
        if [ $((count % 3)) = 0 ]; then echo "then m$((count % 10))"; fi
        if [ $((count % 7)) = 0 ]; then echo harmful; fi
        if [ $((count % 14)) = 0 ]; then printf 'yes y\nno n\n'; fi
      done
    done
  done
} > large.keys

{ echo 'slip brush 3'; cat large.keys; } > brushed.keys
awk '{ print } /^command c[0-9]*[02468]:/ { print "keep" }' large.keys > kept.keys

for set in large brushed kept; do
  code=0
  "$PROGRAM" $set.keys > $set.out || code=$?
  test "$code" = 1
  grep -q '^EASIEST ACCIDENTS (10 of ' $set.out
  grep -q 'Change line ' $set.out
done

grep -q "One finger can't both ask and give" brushed.out

# Some even-numbered command is moved, unless they're kept.
moved='^[0-9]*\. c[0-9]*[02468] .* in place of '
grep -q "$moved" large.out
if grep "$moved" kept.out; then exit 1; fi
test "$(sed '/^SUGGESTED KEYS/q' kept.out)" = "$(sed '/^SUGGESTED KEYS/q' large.out)"

# Nothing can move, so the advice points to a --top in the thousands, which has to work as printed.
awk '{ print } /^command / { print "keep" }' large.keys > fixed.keys
top=$("$PROGRAM" fixed.keys | sed -n '$s/^To try keys .* use --top \(.*\)\.$/\1/p')
test "$top" -gt 1000
code=0
"$PROGRAM" fixed.keys --top "$top" > fixed.out || code=$?
test "$code" = 1
test "$(grep -c ', too easy$' fixed.out)" = "$top"
if grep -e --top fixed.out; then exit 1; fi

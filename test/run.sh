#!/bin/sh
# Runs the built program, $PROGRAM, in an empty folder, on the examples that README.md uses.
set -e
example="$(dirname "$0")/../examples/haircut.visit"
short="$(dirname "$0")/../examples/short.visit"

test "$("$PROGRAM" draw "$short" -o first --paper a4 --skip wash)" = "\
Left out wash, which is skipped.
Drew spray in place of wash.
Left out towel, which needs wash.
Saved 1 page."

"$PROGRAM" pictures > pictures.svg
grep -q '>scissors</text>' pictures.svg

test "$("$PROGRAM" draw "$example" -o sam)" = "Saved 2 pages."
grep -q 'Clippers buzz' sam/page-1.svg

# The second page of the longer visit has the dryer, so it mustn't be left behind.
"$PROGRAM" draw "$example" -o sam --title "Sam's haircut" --skip clippers --skip dryer --skip wash \
  --skip gel --skip pat --skip air > report
grep -q '^Left out ears, which needs clippers.$' report
test "$(ls sam)" = "page-1.svg"
grep -q 'Scissors go' sam/page-1.svg
test "$(grep -ciE 'clippers|defenders|dryer|towel|>[^<]*gel' sam/page-1.svg)" = 0

"$PROGRAM" draw "$example" -o ola --skip cape --skip dryer > report
grep -q '^Drew shirt in place of cape.$' report
grep -q '^Drew pat in place of dryer.$' report
test "$(cat ola/* | grep -ciE 'cape|dryer')" = 0

"$PROGRAM" draw "$example" -o kim --pick spray --pick scissors --skip dryer > report
grep -q "^Left out towel, which is in an option that wasn't picked.$" report
grep -q '^Drew pat in place of dryer.$' report
test "$(cat kim/* | grep -c '>choose<')" = 1
test "$(cat kim/* | grep -ciE 'clippers|defenders')" = 0

status=0
"$PROGRAM" draw "$example" -o uncut --skip scissors --skip clippers 2> error || status=$?
test $status = 1
grep -q 'nothing is left of this essential choice$' error
test ! -e uncut

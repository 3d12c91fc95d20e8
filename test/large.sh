#!/bin/sh
# Runs the built program on visits that are far larger than any real one.
set -e

awk 'BEGIN { for (i = 0; i < 10000; i++) print "step s" i ", picture comb: Step " i }' > long
test "$("$PROGRAM" draw long -o out)" = "Saved 500 pages."
grep -q '>Step 9999<' out/page-500.svg

# Each step needs the next, so one skip at the end takes them all.
awk 'BEGIN {
  for (i = 0; i < 100000; i++) print "step s" i ", picture comb, needs s" i + 1 ": Comb"
  print "step s100000, picture toy: Toy\nstep home: Home\nskip toy"
}' > chain
test "$("$PROGRAM" draw chain -o out | grep -c '^Left out')" = 100001
test "$(cat out/* | grep -c 'class="step"')" = 1

awk 'BEGIN {
  for (i = 0; i < 20000; i++) print (i ? "or" : "choice") "\nstep s" i ", picture comb: Comb"
  print "end"
}' > wide
"$PROGRAM" draw wide -o out > report
test "$(grep -c 'class="step"' out/page-1.svg)" = 20000

awk 'BEGIN {
  for (i = 0; i < 100; i++) print "choice"
  print "step home: Home"
  for (i = 0; i < 100; i++) print "or\nstep s" i ", picture comb: Comb\nend"
}' > deep
"$PROGRAM" draw deep -o out > report
test "$(grep -c '>choose<' out/page-1.svg)" = 100

# Each stand-in but the last needs the step that's skipped.
awk 'BEGIN {
  print "step dryer, essential: Dryer"
  for (i = 0; i < 100000; i++) print "instead s" i ", picture comb, needs dryer: Comb"
  print "instead towel: Towel"
}' > stand_ins
test "$("$PROGRAM" draw stand_ins -o out)" = "Saved 1 page."
"$PROGRAM" draw stand_ins -o out --skip dryer > report
test "$(grep -c '^Left out' report)" = 100001
grep -q '^Drew towel in place of dryer.$' report

# The first step needs its own stand-in, through all the others.
awk 'BEGIN {
  print "step cape, needs s0: Cape\ninstead s100000, picture smile: Shirt"
  for (i = 0; i < 100000; i++) print "step s" i ", picture comb, needs s" i + 1 ": Comb"
}' > circle
"$PROGRAM" draw circle -o out 2>&1 | grep -q "line 1: .* can't need a stand-in"

# Each of many choices is settled.
awk 'BEGIN {
  for (i = 0; i < 5000; i++) {
    print "choice\nstep a" i ", picture comb: Comb\nor\nstep b" i ", picture comb: Other\nend"
  }
}' > choices
picks=$(awk 'BEGIN { for (i = 0; i < 5000; i++) print "--pick a" i }')
test "$("$PROGRAM" draw choices -o out $picks | grep -c "wasn't picked.$")" = 5000
test "$(cat out/* | grep -c 'class="step"')" = 5000
test "$(cat out/* | grep -cE '>(choose|Other)<')" = 0
"$PROGRAM" draw choices -o out $picks --pick b4999 2>&1 | grep -q 'both "a4999" and "b4999"'

test "$("$PROGRAM" draw wide -o out --pick s10000 | grep -c "wasn't picked.$")" = 19999
test "$(cat out/* | grep -c 'class="step"')" = 1
test "$("$PROGRAM" draw deep -o out --pick home | grep -c "wasn't picked.$")" = 100
test "$(grep -c '>choose<' out/page-1.svg)" = 0

# Each step's words name a later step, though only the last has a detail there.
awk 'BEGIN {
  for (i = 0; i < 100000; i++) print "step s" i ", picture comb: Comb, needs s" i + 1 " soon # Note"
  print "step s100000, picture toy: Toy, needs s0"
}' > late
"$PROGRAM" draw late -o out 2>&1 | grep -q 'line 100001: "needs" goes before the colon'

awk 'BEGIN {
  printf "step comb: "
  for (i = 0; i < 100000; i++) printf "can\302\255celling-"
}' > hyphens
"$PROGRAM" draw hyphens -o out > report
test "$(grep -o '>cancelling-<' out/page-1.svg | grep -c .)" = 100000

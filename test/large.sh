#!/bin/sh
# Runs the built program on visits that are far larger than any real one.
set -e

awk 'BEGIN { for (i = 0; i < 10000; i++) print "step s" i ", picture comb: Step " i }' > long
test "$("$PROGRAM" draw long -o out)" = "Saved 500 pages."
grep -q '>Step 9999<' out/page-500.svg

# Each step needs the next, so one skip at the end takes them all.
awk 'BEGIN {
  for (i = 0; i < 100000; i++) print "step s" i ", picture comb, needs s" i + 1 ": Comb"
  print "step s100000, picture toy: Toy\nstep home: Home\nskip toy"
}' > chain
test "$("$PROGRAM" draw chain -o out | grep -c '^Left out')" = 100001
test "$(cat out/* | grep -c 'class="step"')" = 1

awk 'BEGIN {
  for (i = 0; i < 20000; i++) print (i ? "or" : "choice") "\nstep s" i ", picture comb: Comb"
  print "end"
}' > wide
"$PROGRAM" draw wide -o out > report
test "$(grep -c 'class="step"' out/page-1.svg)" = 20000

awk 'BEGIN {
  for (i = 0; i < 100; i++) print "choice"
  print "step home: Home"
  for (i = 0; i < 100; i++) print "or\nstep s" i ", picture comb: Comb\nend"
}' > deep
"$PROGRAM" draw deep -o out > report
test "$(grep -c '>choose<' out/page-1.svg)" = 100

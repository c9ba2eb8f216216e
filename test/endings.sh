#!/bin/sh
# Two work stages and 2,000 endings take about a second, since an ending adds no equation to solve.
# That holds wherever the endings are listed, and however many of them tickets reach or start at.
set -eu

# Takes how many endings are listed above the work stages, how many are reached, and how many
# more tickets start at one of those.
check() {
  echo "above: $1, reached: $2, started at: $3"
  awk -v above="$1" 'BEGIN {
    print "stage,kind,cost"
    for (i = 0; i < above; i++) print "e" i ",ending,4"
    print "a,work,1\nb,work,2"
    for (; i < 2000; i++) print "e" i ",ending,4"
  }' > stages.csv

  awk -v reached="$2" -v started="$3" 'BEGIN {
    print "ticket,stage"
    for (t = 0; t < reached; t++) print t ",a\n" t ",b\n" t ",a\n" t ",b\n" t ",e" t
    for (t = 0; t < started; t++) print "closed" t ",e" t % reached
  }' > tickets.csv

  timeout 30 "$PROGRAM" stages.csv tickets.csv > report

  # There are four forecasts: from a, from b, and for a new ticket with and without the step.
  test "$(grep -c "ends in .* 1/$2\$" report)" = $((4 * $2))
  grep -q 'expected cost  *10.00  10$' report
  grep -qx "Best step to remove: b -> a, saving $((3 * $2 / ($2 + $3))).00 per new ticket" report
}

check 0 2000 0
check 2000 2 0
check 1000 2000 4000

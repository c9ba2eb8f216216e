#!/bin/sh
# One open ticket in a desk of 20,000, and then many that are open along 10,000 new stages, change
# nothing but the report's opening lines. Stages that are left out aren't solved for, so it's quick.
set -eu

awk 'BEGIN {
  print "stage,kind,cost\nrepair,work,40\nreview,work,12.50\nsolved,ending,0"
  for (i = 1; i <= 10000; i++) print "s" i ",work,300"
}' > stages.csv

# Takes how many tickets are open, and how many of the new stages each of them has gone through.
write_report() {
  awk -v open="$1" -v depth="$2" 'BEGIN {
    print "ticket,stage"
    for (t = 0; t < 20000; t++) {
      for (round = 0; round <= t % 3; round++) print t ",repair\n" t ",review"
      if (t >= 100) print t ",solved"
      if (t < open) for (i = 1; i <= depth; i++) print t ",s" i
    }
  }' | timeout 30 "$PROGRAM" stages.csv > report

  head -n 1 report | grep -qxF 'Tickets: 20000 (19900 finished, 100 unfinished)'
  sed '1,/^$/d' report > forecast
}

write_report 0 0
grep -q '^Best step to remove: review -> repair, saving ' forecast
mv forecast expected

write_report 1 1
sed -n 3p report | grep -qxF 'No onward route seen, so left out: s1 (1 ticket)'
diff expected forecast

write_report 100 10000
test "$(sed -n 2p report | grep -o ' s[0-9]* (100 tickets)' | wc -l)" -eq 10000
diff expected forecast

# The backlog finds a ticket at each of the new stages, and forecasts only the one at review.
awk 'BEGIN {
  print "ticket,stage\ndone,repair\ndone,review\ndone,solved\nopen,review"
  for (i = 1; i <= 10000; i++) print i ",review\n" i ",s" i
}' | timeout 30 "$PROGRAM" --backlog stages.csv > report

test "$(grep -c '^  now at .* 1$' report)" -eq 10001
grep -q '^  will end in solved .* 1$' report
grep -q '^  no forecast  *10000 ' report
tail -n 1 report | grep -q '^  still to spend  *not known$'

#!/bin/sh
# Two work stages and 2,000 endings take about a second, since an ending adds no equation to solve.
set -eu

awk 'BEGIN {
  print "stage,kind,cost\na,work,1\nb,work,2"
  for (i = 0; i < 2000; i++) print "e" i ",ending,4"
}' > stages.csv

awk 'BEGIN {
  print "ticket,stage"
  for (t = 0; t < 2000; t++) print t ",a\n" t ",b\n" t ",a\n" t ",b\n" t ",e" t
}' > tickets.csv

timeout 30 "$PROGRAM" stages.csv tickets.csv > report
grep -qxF 'Best step to remove: b -> a, saving 3.00 per new ticket' report

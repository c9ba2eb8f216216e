#!/bin/sh
# Twenty plans for a million tickets over ten stages. A new ticket makes 22 visits today. Plan k cuts
# every move down, which leaves 5.5 visits, and makes the ending cost k. So it saves 16.5 - k.
set -eu
. "$(dirname "$0")/gamblers_ruin.sh"

write_gamblers_ruin 10
awk 'BEGIN {
  print "plan,stage,next,cut,instead,cost"
  for (k = 20; k >= 1; k--) print "p" k ",s11,,,," k
  for (i = 1; i <= 10; i++) for (k = 1; k <= 20; k++) print "p" k ",s" i ",s" (i - 1) ",100%,,"
}' > plans.csv

"$PROGRAM" stages.csv tickets.csv > today
timeout 30 "$PROGRAM" --plans plans.csv stages.csv tickets.csv > report

head -n "$(wc -l < today)" report | diff today -
test "$(awk '$1 ~ /^p[0-9]+$/ && $3 == (33 - 2 * substr($1, 2)) "/2"' report | wc -l)" -eq 20

# Today, half of the tickets come to each ending.
tail -n 5 report > advice
diff - advice <<END
Best plan: p1, saving 15.50 per new ticket

Plan p1 changes where new tickets end
  ends in s0     0.00%  was 50.00%
  ends in s11  100.00%  was 50.00%
END

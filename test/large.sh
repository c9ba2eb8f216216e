#!/bin/sh
# A million tickets over 100 stages, where the answer is known: from stage i, the chance of winning is
# i/101, and the expected number of visits is i * (101 - i).
set -eu
. "$(dirname "$0")/gamblers_ruin.sh"

write_gamblers_ruin 100
"$PROGRAM" stages.csv tickets.csv > report

head -n 1 report | grep -qxF 'Tickets: 1000000 (10000 finished, 990000 unfinished)'
test "$(sed -n 2p report | grep -o ' s[0-9]* (10000 tickets)' | wc -l)" -eq 100
awk '
  /^[^ ]/ { i = ($1 == "From") ? substr($2, 2) + 0 : 0 }
  i && /ends in s101 / && $NF == i "/101" { right++ }
  i && /ends in s0 / && $NF == (101 - i) "/101" { right++ }
  i && /expected cost/ && $NF == i * (101 - i) { right++ }
  END { if (right != 300) { print "only " right + 0 " of 300 figures are right"; exit 1 } }
' report

# 10,000 tickets are now at each work stage, but half that at the first and last. By symmetry, half of
# them win. They have 1,716,000,000 visits between them, and each has paid for one.
"$PROGRAM" --backlog stages.csv tickets.csv > with_backlog
head -n "$(wc -l < report)" with_backlog | diff report -
test "$(awk '/^  now at / { open += $NF } END { print open }' with_backlog)" -eq 990000
test "$(grep -c '^  will end in .* 495000$' with_backlog)" -eq 2
tail -n 1 with_backlog | grep -q '^  still to spend .* 1715010000$'

Plan never close
  review -> repair     75.00%  3/4
  review -> review     25.00%  1/4
  review -> solved      0.00%  0
  review -> abandoned   0.00%  0

Trap at repair: a loop with no way out, made of repair, review

For a new ticket, with plan never close
  ends in solved          0.00%  0
  ends in abandoned       0.00%  0
  trapped at repair     100.00%  1
  visits to repair   not finite
  visits to review   not finite
  expected cost      not finite

Plan dearer
  cost of review  12.50  25/2

For a new ticket, with plan dearer
  ends in solved     50.00%  1/2
  ends in abandoned  50.00%  1/2
  visits to repair     2.00  2
  visits to review     2.00  2
  expected cost      105.00  105

Plan same
  cost of solved  0.00  0

For a new ticket, with plan same
  ends in solved     50.00%  1/2
  ends in abandoned  50.00%  1/2
  visits to repair     2.00  2
  visits to review     2.00  2
  expected cost      100.00  100

Saving per new ticket, by plan
  never close   none  tickets would have no way out
  dearer       -5.00  -5
  same          0.00  0

No plan gives a saving.

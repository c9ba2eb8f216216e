Plan checklist
  review -> repair     25.00%  1/4
  review -> solved     50.00%  1/2
  review -> abandoned  25.00%  1/4
  cost of repair        44.00  44

For a new ticket, with plan checklist
  ends in solved     66.67%  2/3
  ends in abandoned  33.33%  1/3
  visits to repair     1.33  4/3
  visits to review     1.33  4/3
  expected cost       72.00  72

Plan no rework
  review -> repair      0.00%  0
  review -> solved     50.00%  1/2
  review -> abandoned  50.00%  1/2

For a new ticket, with plan no rework
  ends in solved     50.00%  1/2
  ends in abandoned  50.00%  1/2
  visits to repair     1.00  1
  visits to review     1.00  1
  expected cost       50.00  50

Saving per new ticket, by plan
  checklist  28.00  28
  no rework  50.00  50

Best plan: no rework, saving 50.00 per new ticket

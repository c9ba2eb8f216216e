Plan cheap
  cost of repair  25.00  25

For a new ticket, with plan cheap
  ends in solved     50.00%  1/2
  ends in abandoned  50.00%  1/2
  visits to repair     1.00  1
  visits to review     0.50  1/2
  expected cost       30.00  30

Plan quit
  repair -> review       0.00%  0
  repair -> abandoned  100.00%  1

For a new ticket, with plan quit
  ends in solved       0.00%  0
  ends in abandoned  100.00%  1
  visits to repair      1.00  1
  expected cost        30.00  30

Saving per new ticket, by plan
  cheap  5.00  5
  quit   5.00  5

Best plan: cheap, saving 5.00 per new ticket
Tied with: quit

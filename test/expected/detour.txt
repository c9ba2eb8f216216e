Tickets: 3 (3 finished, 0 unfinished)

Observed moves
  triage -> review  100.00%  3 of 3
  fix -> review      50.00%  1 of 2
  fix -> abandoned   50.00%  1 of 2
  review -> fix      50.00%  2 of 4
  review -> solved   50.00%  2 of 4

From triage
  ends in solved     66.67%  2/3
  ends in abandoned  33.33%  1/3
  visits to triage     1.00  1
  visits to fix        0.67  2/3
  visits to review     1.33  4/3
  expected cost       45.00  45

From fix
  ends in solved     33.33%  1/3
  ends in abandoned  66.67%  2/3
  visits to fix        1.33  4/3
  visits to review     0.67  2/3
  expected cost       60.00  60

From review
  ends in solved     66.67%  2/3
  ends in abandoned  33.33%  1/3
  visits to fix        0.67  2/3
  visits to review     1.33  4/3
  expected cost       40.00  40

For a new ticket
  ends in solved     66.67%  2/3
  ends in abandoned  33.33%  1/3
  visits to triage     1.00  1
  visits to fix        0.67  2/3
  visits to review     1.33  4/3
  expected cost       45.00  45

Saving per new ticket, if one rework step is removed
  review -> fix  30.00  30

Best step to remove: review -> fix, saving 30.00 per new ticket

For a new ticket, without review -> fix
  ends in solved     100.00%  1
  ends in abandoned    0.00%  0
  expected cost        15.00  15

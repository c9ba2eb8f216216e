Tickets: 2 (2 finished, 0 unfinished)

Observed moves
  repair -> review     66.67%  2 of 3
  repair -> abandoned  33.33%  1 of 3
  review -> repair     50.00%  1 of 2
  review -> solved     50.00%  1 of 2

From repair
  ends in solved     50.00%  1/2
  ends in abandoned  50.00%  1/2
  visits to repair     1.50  3/2
  visits to review     1.00  1
  expected cost       55.00  55

From review
  ends in solved     75.00%  3/4
  ends in abandoned  25.00%  1/4
  visits to repair     0.75  3/4
  visits to review     1.50  3/2
  expected cost       37.50  75/2

For a new ticket
  ends in solved     50.00%  1/2
  ends in abandoned  50.00%  1/2
  visits to repair     1.50  3/2
  visits to review     1.00  1
  expected cost       55.00  55

Saving per new ticket, if one rework step is removed
  review -> repair  18.33  55/3

Best step to remove: review -> repair, saving 18.33 per new ticket

For a new ticket, without review -> repair
  ends in solved     66.67%  2/3
  ends in abandoned  33.33%  1/3
  expected cost       36.67  110/3

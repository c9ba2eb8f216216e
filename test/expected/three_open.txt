Tickets: 6 (3 finished, 3 unfinished)

Observed moves
  repair -> review     83.33%  5 of 6
  repair -> abandoned  16.67%  1 of 6
  review -> repair     50.00%  2 of 4
  review -> solved     50.00%  2 of 4

From repair
  ends in solved     71.43%  5/7
  ends in abandoned  28.57%  2/7
  visits to repair     1.71  12/7
  visits to review     1.43  10/7
  expected cost       65.71  460/7

From review
  ends in solved     85.71%  6/7
  ends in abandoned  14.29%  1/7
  visits to repair     0.86  6/7
  visits to review     1.71  12/7
  expected cost       42.86  300/7

For a new ticket
  ends in solved     71.43%  5/7
  ends in abandoned  28.57%  2/7
  visits to repair     1.71  12/7
  visits to review     1.43  10/7
  expected cost       65.71  460/7

Saving per new ticket, if one rework step is removed
  review -> repair  27.38  575/21

Best step to remove: review -> repair, saving 27.38 per new ticket

For a new ticket, without review -> repair
  ends in solved     83.33%  5/6
  ends in abandoned  16.67%  1/6
  expected cost       38.33  115/3

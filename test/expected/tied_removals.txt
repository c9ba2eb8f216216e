Tickets: 2 (2 finished, 0 unfinished)

Observed moves
  repair -> repair  33.33%  1 of 3
  repair -> review  66.67%  2 of 3
  review -> review  33.33%  1 of 3
  review -> solved  66.67%  2 of 3

From repair
  ends in solved    100.00%  1
  visits to repair     1.50  3/2
  visits to review     1.50  3/2
  expected cost       90.00  90

From review
  ends in solved    100.00%  1
  visits to review     1.50  3/2
  expected cost       45.00  45

For a new ticket
  ends in solved    100.00%  1
  visits to repair     1.50  3/2
  visits to review     1.50  3/2
  expected cost       90.00  90

Saving per new ticket, if one rework step is removed
  repair -> repair  15.00  15
  review -> review  15.00  15

Best step to remove: repair -> repair, saving 15.00 per new ticket
Tied with: review -> review

For a new ticket, without repair -> repair
  ends in solved  100.00%  1
  expected cost     75.00  75

Tickets: 100 (1 finished, 99 unfinished)
Never reached, so forecast at 0%: closed

Observed moves
  repair -> review      99.01%  100 of 101
  repair -> abandoned    0.99%  1 of 101
  review -> solved     100.00%  100 of 100
  solved -> repair     100.00%  1 of 1

From repair
  ends in closed       0.00%  0
  ends in abandoned  100.00%  1
  visits to repair    101.00  101
  visits to review    100.00  100
  visits to solved    100.00  100
  expected cost      4030.00  4030

From review
  ends in closed       0.00%  0
  ends in abandoned  100.00%  1
  visits to repair    101.00  101
  visits to review    101.00  101
  visits to solved    101.00  101
  expected cost      4040.00  4040

From solved
  ends in closed       0.00%  0
  ends in abandoned  100.00%  1
  visits to repair    101.00  101
  visits to review    100.00  100
  visits to solved    101.00  101
  expected cost      4030.00  4030

For a new ticket
  ends in closed       0.00%  0
  ends in abandoned  100.00%  1
  visits to repair    101.00  101
  visits to review    100.00  100
  visits to solved    100.00  100
  expected cost      4030.00  4030

Saving per new ticket, if one rework step is removed
  repair -> review  4000.00  4000
  review -> solved     none  tickets would have no way out
  solved -> repair     none  tickets would have no way out

Best step to remove: repair -> review, saving 4000.00 per new ticket

For a new ticket, without repair -> review
  ends in closed       0.00%  0
  ends in abandoned  100.00%  1
  expected cost        30.00  30

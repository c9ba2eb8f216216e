Tickets: 2 (2 finished, 0 unfinished)

Observed moves
  repair -> on hold, parts   33.33%  1 of 3
  repair -> solved           66.67%  2 of 3
  on hold, parts -> repair  100.00%  1 of 1

From repair
  ends in solved            100.00%  1
  visits to repair             1.50  3/2
  visits to on hold, parts     0.50  1/2
  expected cost               19.31  309/16

From on hold, parts
  ends in solved            100.00%  1
  visits to repair             1.50  3/2
  visits to on hold, parts     1.50  3/2
  expected cost               19.44  311/16

For a new ticket
  ends in solved            100.00%  1
  visits to repair             1.50  3/2
  visits to on hold, parts     0.50  1/2
  expected cost               19.31  309/16

Saving per new ticket, if one rework step is removed
  repair -> on hold, parts  6.31  101/16
  on hold, parts -> repair  none  tickets would have no way out

Best step to remove: repair -> on hold, parts, saving 6.31 per new ticket

For a new ticket, without repair -> on hold, parts
  ends in solved  100.00%  1
  expected cost     13.00  13

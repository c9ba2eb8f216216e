Tickets: 2 (1 finished, 1 unfinished)

Observed moves
  chase -> chase  75.00%  3 of 4
  chase -> paid   25.00%  1 of 4

From chase
  ends in paid     100.00%  1
  visits to chase     4.00  4
  expected cost      17.00  17

For a new ticket
  ends in paid     100.00%  1
  visits to chase     4.00  4
  expected cost      17.00  17

Saving per new ticket, if one rework step is removed
  chase -> chase  12.00  12

Best step to remove: chase -> chase, saving 12.00 per new ticket

For a new ticket, without chase -> chase
  ends in paid   100.00%  1
  expected cost     5.00  5

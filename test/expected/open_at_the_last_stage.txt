Tickets: 3 (1 finished, 2 unfinished)

Observed moves
  repair -> solved  100.00%  1 of 1

From repair
  ends in solved    100.00%  1
  visits to repair     1.00  1
  expected cost       30.00  30

For a new ticket
  ends in solved    100.00%  1
  visits to repair     1.00  1
  expected cost       30.00  30

There are no rework steps.

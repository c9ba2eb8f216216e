Tickets: 3 (1 finished, 2 unfinished)
No onward route seen, so left out: legal (1 ticket)

Observed moves
  repair -> review  100.00%  2 of 2
  review -> solved  100.00%  1 of 1

From repair
  ends in solved    100.00%  1
  visits to repair     1.00  1
  visits to review     1.00  1
  expected cost       40.00  40

From review
  ends in solved    100.00%  1
  visits to review     1.00  1
  expected cost       10.00  10

For a new ticket
  ends in solved    100.00%  1
  visits to repair     1.00  1
  visits to review     1.00  1
  expected cost       40.00  40

There are no rework steps.

For the unfinished tickets
  now at repair                   1
  now at legal                    1
  will end in solved           1.00  1
  no forecast                     1  no onward route seen
  still to spend          not known
  to spend on the others      10.00  10

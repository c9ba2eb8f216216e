Tickets: 4 (4 finished, 0 unfinished)
Never reached, so forecast at 0%: abandoned
New tickets start where these did: repair (2 tickets), review (1 ticket), solved (1 ticket)

Observed moves
  repair -> review  100.00%  2 of 2
  review -> solved  100.00%  3 of 3

From repair
  ends in solved     100.00%  1
  ends in abandoned    0.00%  0
  visits to repair      1.00  1
  visits to review      1.00  1
  expected cost        40.00  40

From review
  ends in solved     100.00%  1
  ends in abandoned    0.00%  0
  visits to review      1.00  1
  expected cost        10.00  10

For a new ticket
  ends in solved     100.00%  1
  ends in abandoned    0.00%  0
  visits to repair      0.50  1/2
  visits to review      0.75  3/4
  expected cost        22.50  45/2

There are no rework steps.

Tickets: 4 (3 finished, 1 unfinished)
No onward route seen, so left out: legal (1 ticket)

Observed moves
  triage -> repair      75.00%  3 of 4
  triage -> abandoned   25.00%  1 of 4
  repair -> review     100.00%  4 of 4
  review -> repair      33.33%  1 of 3
  review -> solved      66.67%  2 of 3

From triage
  ends in solved     75.00%  3/4
  ends in abandoned  25.00%  1/4
  visits to triage     1.00  1
  visits to repair     1.13  9/8
  visits to review     1.13  9/8
  expected cost       64.06  1025/16

From repair
  ends in solved     100.00%  1
  ends in abandoned    0.00%  0
  visits to repair      1.50  3/2
  visits to review      1.50  3/2
  expected cost        78.75  315/4

From review
  ends in solved     100.00%  1
  ends in abandoned    0.00%  0
  visits to repair      0.50  1/2
  visits to review      1.50  3/2
  expected cost        38.75  155/4

For a new ticket
  ends in solved     75.00%  3/4
  ends in abandoned  25.00%  1/4
  visits to triage     1.00  1
  visits to repair     1.13  9/8
  visits to review     1.13  9/8
  expected cost       64.06  1025/16

Saving per new ticket, if one rework step is removed
  review -> repair  19.69  315/16

Best step to remove: review -> repair, saving 19.69 per new ticket

For a new ticket, without review -> repair
  ends in solved     75.00%  3/4
  ends in abandoned  25.00%  1/4
  expected cost       44.38  355/8

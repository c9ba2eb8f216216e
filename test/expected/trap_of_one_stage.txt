Tickets: 3 (1 finished, 2 unfinished)
No onward route seen, so left out: legal (1 ticket)
Never reached, so forecast at 0%: abandoned

Observed moves
  triage -> repair   50.00%  1 of 2
  triage -> solved   50.00%  1 of 2
  repair -> review  100.00%  1 of 1
  review -> review  100.00%  1 of 1

Trap at review: a loop with no way out, made of review

From triage
  ends in solved           50.00%  1/2
  ends in abandoned         0.00%  0
  trapped at review        50.00%  1/2
  visits to triage           1.00  1
  visits to repair           0.50  1/2
  visits to review     not finite
  expected cost        not finite
  spent outside traps       25.00  25

From repair
  ends in solved            0.00%  0
  ends in abandoned         0.00%  0
  trapped at review       100.00%  1
  visits to repair           1.00  1
  visits to review     not finite
  expected cost        not finite
  spent outside traps       40.00  40

From review
  ends in solved          0.00%  0
  ends in abandoned       0.00%  0
  trapped at review     100.00%  1
  visits to review   not finite
  expected cost      not finite

For a new ticket
  ends in solved           50.00%  1/2
  ends in abandoned         0.00%  0
  trapped at review        50.00%  1/2
  visits to triage           1.00  1
  visits to repair           0.50  1/2
  visits to review     not finite
  expected cost        not finite
  spent outside traps       25.00  25

There are no rework steps outside traps.

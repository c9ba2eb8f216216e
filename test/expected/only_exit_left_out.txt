Tickets: 2 (1 finished, 1 unfinished)
No onward route seen, so left out: legal (1 ticket)
Never reached, so forecast at 0%: abandoned

Observed moves
  triage -> repair   50.00%  1 of 2
  triage -> solved   50.00%  1 of 2
  repair -> review  100.00%  2 of 2
  review -> repair  100.00%  1 of 1

Trap at repair: a loop with no way out, made of repair, review

From triage
  ends in solved           50.00%  1/2
  ends in abandoned         0.00%  0
  trapped at repair        50.00%  1/2
  visits to triage           1.00  1
  visits to repair     not finite
  visits to review     not finite
  expected cost        not finite
  spent outside traps        5.00  5

From repair
  ends in solved          0.00%  0
  ends in abandoned       0.00%  0
  trapped at repair     100.00%  1
  visits to repair   not finite
  visits to review   not finite
  expected cost      not finite

From review
  ends in solved          0.00%  0
  ends in abandoned       0.00%  0
  trapped at repair     100.00%  1
  visits to repair   not finite
  visits to review   not finite
  expected cost      not finite

For a new ticket
  ends in solved           50.00%  1/2
  ends in abandoned         0.00%  0
  trapped at repair        50.00%  1/2
  visits to triage           1.00  1
  visits to repair     not finite
  visits to review     not finite
  expected cost        not finite
  spent outside traps        5.00  5

There are no rework steps outside traps.

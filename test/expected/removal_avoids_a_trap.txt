Tickets: 3 (2 finished, 1 unfinished)

Observed moves
  triage -> repair     50.00%  1 of 2
  triage -> waiting    50.00%  1 of 2
  repair -> triage     50.00%  2 of 4
  repair -> review     50.00%  2 of 4
  review -> review     33.33%  1 of 3
  review -> solved     66.67%  2 of 3
  waiting -> waiting  100.00%  1 of 1

Trap at waiting: a loop with no way out, made of waiting

From triage
  ends in solved           33.33%  1/3
  trapped at waiting       66.67%  2/3
  visits to triage           1.33  4/3
  visits to repair           0.67  2/3
  visits to review           0.50  1/2
  visits to waiting    not finite
  expected cost        not finite
  spent outside traps       46.67  140/3

From repair
  ends in solved           66.67%  2/3
  trapped at waiting       33.33%  1/3
  visits to triage           0.67  2/3
  visits to repair           1.33  4/3
  visits to review           1.00  1
  visits to waiting    not finite
  expected cost        not finite
  spent outside traps       83.33  250/3

From review
  ends in solved      100.00%  1
  trapped at waiting    0.00%  0
  visits to review       1.50  3/2
  expected cost         60.00  60

From waiting
  ends in solved           0.00%  0
  trapped at waiting     100.00%  1
  visits to waiting   not finite
  expected cost       not finite

For a new ticket
  ends in solved           66.67%  2/3
  trapped at waiting       33.33%  1/3
  visits to triage           0.67  2/3
  visits to repair           1.33  4/3
  visits to review           1.00  1
  visits to waiting    not finite
  expected cost        not finite
  spent outside traps       83.33  250/3

Saving per new ticket outside traps, if one rework step is removed
  repair -> triage  -6.67  -20/3, and no new ticket would be trapped
  review -> review  13.33  40/3

Best step to remove: repair -> triage, which makes the expected cost finite

For a new ticket, without repair -> triage
  ends in solved      100.00%  1
  trapped at waiting    0.00%  0
  expected cost         90.00  90

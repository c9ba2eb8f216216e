Tickets: 7 (2 finished, 5 unfinished)
No onward route seen, so left out: legal (1 ticket)

Observed moves
  triage -> repair     60.00%  3 of 5
  triage -> waiting    20.00%  1 of 5
  triage -> chase      20.00%  1 of 5
  repair -> solved    100.00%  2 of 2
  waiting -> waiting  100.00%  1 of 1
  chase -> chase      100.00%  1 of 1

Trap at waiting: a loop with no way out, made of waiting
Trap at chase: a loop with no way out, made of chase

From triage
  ends in solved           60.00%  3/5
  trapped at waiting       20.00%  1/5
  trapped at chase         20.00%  1/5
  visits to triage           1.00  1
  visits to repair           0.60  3/5
  visits to waiting    not finite
  visits to chase      not finite
  expected cost        not finite
  spent outside traps       23.60  118/5

From repair
  ends in solved      100.00%  1
  trapped at waiting    0.00%  0
  trapped at chase      0.00%  0
  visits to repair       1.00  1
  expected cost         31.00  31

From waiting
  ends in solved           0.00%  0
  trapped at waiting     100.00%  1
  trapped at chase         0.00%  0
  visits to waiting   not finite
  expected cost       not finite

From chase
  ends in solved           0.00%  0
  trapped at waiting       0.00%  0
  trapped at chase       100.00%  1
  visits to chase     not finite
  expected cost       not finite

For a new ticket
  ends in solved           60.00%  3/5
  trapped at waiting       20.00%  1/5
  trapped at chase         20.00%  1/5
  visits to triage           1.00  1
  visits to repair           0.60  3/5
  visits to waiting    not finite
  visits to chase      not finite
  expected cost        not finite
  spent outside traps       23.60  118/5

There are no rework steps outside traps.

For the unfinished tickets
  now at triage                                  1
  now at repair                                  1
  now at waiting                                 1
  now at chase                                   1
  now at legal                                   1
  will end in solved                          1.60  8/5
  will be trapped at waiting                  1.20  6/5
  will be trapped at chase                    1.20  6/5
  no forecast                                    1  no onward route seen
  still to spend                        not finite
  to spend on the others outside traps       19.60  98/5

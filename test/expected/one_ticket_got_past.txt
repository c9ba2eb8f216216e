Tickets: 3 (2 finished, 1 unfinished)
Never visited, so left out: repair, review

Observed moves
  triage -> legal       66.67%  2 of 3
  triage -> abandoned   33.33%  1 of 3
  legal -> solved      100.00%  1 of 1

From triage
  ends in solved     66.67%  2/3
  ends in abandoned  33.33%  1/3
  visits to triage     1.00  1
  visits to legal      0.67  2/3
  expected cost      205.00  205

From legal
  ends in solved     100.00%  1
  ends in abandoned    0.00%  0
  visits to legal       1.00  1
  expected cost       300.00  300

For a new ticket
  ends in solved     66.67%  2/3
  ends in abandoned  33.33%  1/3
  visits to triage     1.00  1
  visits to legal      0.67  2/3
  expected cost      205.00  205

There are no rework steps.

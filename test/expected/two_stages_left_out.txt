Tickets: 6 (2 finished, 4 unfinished)
Never visited, so left out: audit
No onward route seen, so left out: counsel (1 ticket), legal (3 tickets)

Observed moves
  triage -> triage  33.33%  1 of 3
  triage -> solved  66.67%  2 of 3

From triage
  ends in solved    100.00%  1
  visits to triage     1.50  3/2
  expected cost        8.50  17/2

For a new ticket
  ends in solved    100.00%  1
  visits to triage     1.50  3/2
  expected cost        8.50  17/2

Saving per new ticket, if one rework step is removed
  triage -> triage  2.50  5/2

Best step to remove: triage -> triage, saving 2.50 per new ticket

For a new ticket, without triage -> triage
  ends in solved  100.00%  1
  expected cost      6.00  6

Plan drop
  triage -> repair    0.00%  0
  triage -> solved  100.00%  1
  repair -> repair  100.00%  1
  repair -> solved    0.00%  0

Trap at repair: a loop with no way out, made of repair

For a new ticket, with plan drop
  ends in solved     100.00%  1
  trapped at repair    0.00%  0
  visits to triage      1.00  1
  expected cost         4.00  4

Plan half
  triage -> repair  25.00%  1/4
  triage -> solved  75.00%  3/4

For a new ticket, with plan half
  ends in solved    100.00%  1
  visits to triage     1.00  1
  visits to repair     0.25  1/4
  expected cost       14.00  14

Saving per new ticket, by plan
  drop   none  tickets would have no way out
  half  10.00  10

Best plan: half, saving 10.00 per new ticket

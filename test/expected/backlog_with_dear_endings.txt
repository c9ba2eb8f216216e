Tickets: 7 (4 finished, 3 unfinished)
Never visited, so left out: legal
Never reached, so forecast at 0%: spam
New tickets start where these did: triage (5 tickets), repair (1 ticket), solved (1 ticket)

Observed moves
  triage -> repair    80.00%  4 of 5
  triage -> refunded  20.00%  1 of 5
  repair -> triage    50.00%  2 of 4
  repair -> solved    50.00%  2 of 4

From triage
  ends in refunded  33.33%  1/3
  ends in solved    66.67%  2/3
  ends in spam       0.00%  0
  visits to triage    1.67  5/3
  visits to repair    1.33  4/3
  expected cost      66.67  200/3

From repair
  ends in refunded  16.67%  1/6
  ends in solved    83.33%  5/6
  ends in spam       0.00%  0
  visits to triage    0.83  5/6
  visits to repair    1.67  5/3
  expected cost      73.96  1775/24

For a new ticket
  ends in refunded  26.19%  11/42
  ends in solved    73.81%  31/42
  ends in spam       0.00%  0
  visits to triage    1.31  55/42
  visits to repair    1.19  25/21
  expected cost      58.36  9805/168

Saving per new ticket, if one rework step is removed
  repair -> triage  23.36  3925/168

Best step to remove: repair -> triage, saving 23.36 per new ticket

For a new ticket, without repair -> triage
  ends in refunded  14.29%  1/7
  ends in solved    85.71%  6/7
  ends in spam       0.00%  0
  expected cost      35.00  35

For the unfinished tickets
  now at triage              2
  now at repair              1
  will end in refunded    0.83  5/6
  will end in solved      2.17  13/6
  will end in spam        0.00  0
  still to spend        162.29  3895/24

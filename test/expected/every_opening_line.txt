Tickets: 5 (3 finished, 2 unfinished)
Never visited, so left out: counsel
No onward route seen, so left out: legal (2 tickets)
Never reached, so forecast at 0%: duplicate, abandoned
New tickets start where these did: repair (3 tickets), review (1 ticket)

Observed moves
  repair -> review  100.00%  3 of 3
  review -> repair   25.00%  1 of 4
  review -> solved   75.00%  3 of 4

From repair
  ends in duplicate    0.00%  0
  ends in solved     100.00%  1
  ends in abandoned    0.00%  0
  visits to repair      1.33  4/3
  visits to review      1.33  4/3
  expected cost        53.33  160/3

From review
  ends in duplicate    0.00%  0
  ends in solved     100.00%  1
  ends in abandoned    0.00%  0
  visits to repair      0.33  1/3
  visits to review      1.33  4/3
  expected cost        23.33  70/3

For a new ticket
  ends in duplicate    0.00%  0
  ends in solved     100.00%  1
  ends in abandoned    0.00%  0
  visits to repair      1.08  13/12
  visits to review      1.33  4/3
  expected cost        45.83  275/6

Saving per new ticket, if one rework step is removed
  review -> repair  13.33  40/3

Best step to remove: review -> repair, saving 13.33 per new ticket

For a new ticket, without review -> repair
  ends in duplicate    0.00%  0
  ends in solved     100.00%  1
  ends in abandoned    0.00%  0
  expected cost        32.50  65/2

Plan trim
  cost of review  9.00  9

For a new ticket, with plan trim
  ends in solved     60.00%  3/5
  ends in abandoned  20.00%  1/5
  ends in duplicate  20.00%  1/5
  visits to repair     1.00  1
  visits to review     0.60  3/5
  expected cost       35.40  177/5

Plan drop
  repair -> review     30.00%  3/10
  repair -> abandoned  50.00%  1/2
  repair -> duplicate  20.00%  1/5

For a new ticket, with plan drop
  ends in solved     30.00%  3/10
  ends in abandoned  50.00%  1/2
  ends in duplicate  20.00%  1/5
  visits to repair     1.00  1
  visits to review     0.30  3/10
  expected cost       33.00  33

Plan cheap
  cost of repair  27.00  27

For a new ticket, with plan cheap
  ends in solved     60.00%  3/5
  ends in abandoned  20.00%  1/5
  ends in duplicate  20.00%  1/5
  visits to repair     1.00  1
  visits to review     0.60  3/5
  expected cost       33.00  33

Saving per new ticket, by plan
  trim   0.60  3/5
  drop   3.00  3
  cheap  3.00  3

Best plan: drop, saving 3.00 per new ticket
Tied with: cheap

Plan drop changes where new tickets end
  ends in solved     30.00%  was 60.00%
  ends in abandoned  50.00%  was 20.00%

For the unfinished tickets
  now at review             1
  will end in solved     1.00  1
  will end in abandoned  0.00  0
  will end in duplicate  0.00  0
  still to spend         0.00  0

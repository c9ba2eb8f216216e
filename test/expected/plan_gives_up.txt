Plan quit
  repair -> review       0.00%  0
  repair -> abandoned  100.00%  1

For a new ticket, with plan quit
  ends in solved       0.00%  0
  ends in abandoned  100.00%  1
  visits to repair      1.00  1
  expected cost        30.00  30

Saving per new ticket, by plan
  quit  30.00  30

Best plan: quit, saving 30.00 per new ticket

Plan quit changes where new tickets end
  ends in solved       0.00%  was 50.00%
  ends in abandoned  100.00%  was 50.00%

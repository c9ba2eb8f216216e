Tickets: 1 (1 finished, 0 unfinished)
Never reached, so forecast at 0%: abandoned

Observed moves
  repair -> review  100.00%  1 of 1
  review -> solved  100.00%  1 of 1

From repair
  ends in solved     100.00%  1
  ends in abandoned    0.00%  0
  visits to repair      1.00  1
  visits to review      1.00  1
  expected cost        40.00  40

From review
  ends in solved     100.00%  1
  ends in abandoned    0.00%  0
  visits to review      1.00  1
  expected cost        10.00  10

For a new ticket
  ends in solved     100.00%  1
  ends in abandoned    0.00%  0
  visits to repair      1.00  1
  visits to review      1.00  1
  expected cost        40.00  40

There are no rework steps.

Plan slip
  repair -> review     >99.99%  99999/100000
  repair -> abandoned   <0.01%  1/100000

For a new ticket, with plan slip
  ends in solved     >99.99%  99999/100000
  ends in abandoned   <0.01%  1/100000
  visits to repair      1.00  1
  visits to review      1.00  99999/100000
  expected cost        40.00  399999/10000

Plan dearer
  cost of review  10.00  10001/1000

For a new ticket, with plan dearer
  ends in solved     100.00%  1
  ends in abandoned    0.00%  0
  visits to repair      1.00  1
  visits to review      1.00  1
  expected cost        40.00  40001/1000

Saving per new ticket, by plan
  slip     <0.01  1/10000
  dearer  >-0.01  -1/1000

Best plan: slip, saving <0.01 per new ticket

Plan slip changes where new tickets end
  ends in solved     >99.99%  was 100.00%
  ends in abandoned   <0.01%  was 0.00%

Tickets: 100 (100 finished, 0 unfinished)

Observed moves
  repair -> review      99.01%  100 of 101
  repair -> abandoned    0.99%  1 of 101
  review -> solved     100.00%  100 of 100
  solved -> repair       1.00%  1 of 100
  solved -> closed      99.00%  99 of 100

From repair
  ends in closed     99.00%  99/100
  ends in abandoned   1.00%  1/100
  visits to repair     1.01  101/100
  visits to review     1.00  1
  visits to solved     1.00  1
  expected cost       40.30  403/10

From review
  ends in closed     99.99%  9999/10000
  ends in abandoned   0.01%  1/10000
  visits to repair     0.01  101/10000
  visits to review     1.01  101/100
  visits to solved     1.01  101/100
  expected cost       10.40  10403/1000

From solved
  ends in closed     99.99%  9999/10000
  ends in abandoned   0.01%  1/10000
  visits to repair     0.01  101/10000
  visits to review     0.01  1/100
  visits to solved     1.01  101/100
  expected cost        0.40  403/1000

For a new ticket
  ends in closed     99.00%  99/100
  ends in abandoned   1.00%  1/100
  visits to repair     1.01  101/100
  visits to review     1.00  1
  visits to solved     1.00  1
  expected cost       40.30  403/10

Saving per new ticket, if one rework step is removed
  solved -> repair  0.40  403/1010

Best step to remove: solved -> repair, saving 0.40 per new ticket

For a new ticket, without solved -> repair
  ends in closed     99.01%  100/101
  ends in abandoned   0.99%  1/101
  expected cost       39.90  4030/101

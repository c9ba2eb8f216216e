Plan sort
  triage -> repair     56.25%  9/16
  triage -> solved     37.50%  3/8
  triage -> abandoned   6.25%  1/16
  repair -> triage     35.00%  7/20
  repair -> solved     60.00%  3/5
  repair -> refunded    5.00%  1/20
  cost of abandoned      2.50  5/2

For a new ticket, with plan sort
  ends in solved     88.72%  228/257
  ends in refunded    3.50%  9/257
  ends in abandoned   7.78%  20/257
  visits to triage     1.25  320/257
  visits to repair     0.70  180/257
  expected cost       33.89  8710/257

Saving per new ticket, by plan
  sort  4.78  3682/771

Best plan: sort, saving 4.78 per new ticket

Plan sort changes where new tickets end
  ends in solved     88.72%  was 83.33%
  ends in refunded    3.50%  was 0.00%
  ends in abandoned   7.78%  was 16.67%

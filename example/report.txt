Tickets: 7 (6 finished, 1 unfinished)

Observed moves
  triage -> repair     88.89%  8 of 9
  triage -> abandoned  11.11%  1 of 9
  repair -> triage      9.09%  1 of 11
  repair -> review     90.91%  10 of 11
  review -> triage     11.11%  1 of 9
  review -> repair     33.33%  3 of 9
  review -> solved     44.44%  4 of 9
  review -> abandoned  11.11%  1 of 9

From triage
  ends in solved     68.23%  320/469
  ends in abandoned  31.77%  149/469
  visits to triage     1.32  621/469
  visits to repair     1.69  792/469
  visits to review     1.54  720/469
  expected cost       93.36  6255/67

From repair
  ends in solved     76.76%  360/469
  ends in abandoned  23.24%  109/469
  visits to triage     0.36  171/469
  visits to repair     1.90  891/469
  visits to review     1.73  810/469
  expected cost       99.40  6660/67

From review
  ends in solved     77.61%  52/67
  ends in abandoned  22.39%  15/67
  visits to triage     0.27  18/67
  visits to repair     0.82  55/67
  visits to review     1.75  117/67
  expected cost       56.01  7505/134

For a new ticket
  ends in solved     68.23%  320/469
  ends in abandoned  31.77%  149/469
  visits to triage     1.32  621/469
  visits to repair     1.69  792/469
  visits to review     1.54  720/469
  expected cost       93.36  6255/67

Saving per new ticket, if one rework step is removed
  repair -> triage   5.31  8190/1541
  review -> triage   8.71  133600/15343
  review -> repair  28.79  449400/15611

Best step to remove: review -> repair, saving 28.79 per new ticket

For a new ticket, without review -> repair
  ends in solved     68.67%  160/233
  ends in abandoned  31.33%  73/233
  expected cost       64.57  15045/233

Plan checklist
  review -> triage     11.11%  1/9
  review -> repair     16.67%  1/6
  review -> solved     61.11%  11/18
  review -> abandoned  11.11%  1/9
  cost of repair        44.00  44

For a new ticket, with plan checklist
  ends in solved     72.85%  110/151
  ends in abandoned  27.15%  41/151
  visits to triage     1.25  189/151
  visits to repair     1.31  198/151
  visits to review     1.19  180/151
  expected cost       78.85  11907/151

Plan better triage
  repair -> triage       0.00%  0
  repair -> review     100.00%  1
  review -> triage       0.00%  0
  review -> repair      37.50%  3/8
  review -> solved      50.00%  1/2
  review -> abandoned   12.50%  1/8
  cost of triage          8.00  8

For a new ticket, with plan better triage
  ends in solved     71.11%  32/45
  ends in abandoned  28.89%  13/45
  visits to triage     1.00  1
  visits to repair     1.42  64/45
  visits to review     1.42  64/45
  expected cost       82.67  248/3

Saving per new ticket, by plan
  checklist      14.50  146736/10117
  better triage  10.69  2149/201

Best plan: checklist, saving 14.50 per new ticket

Plan checklist changes where new tickets end
  ends in solved     72.85%  was 68.23%
  ends in abandoned  27.15%  was 31.77%

Plan checklist
  review -> repair  25.00%  1/4
  review -> solved  75.00%  3/4
  cost of repair     32.00  32

For a new ticket, with plan checklist
  ends in solved     78.95%  15/19
  ends in abandoned  21.05%  4/19
  visits to repair     1.26  24/19
  visits to review     1.05  20/19
  expected cost       50.95  968/19

Saving per new ticket, by plan
  checklist  14.77  1964/133

Best plan: checklist, saving 14.77 per new ticket

Plan checklist changes where new tickets end
  ends in solved     78.95%  was 71.43%
  ends in abandoned  21.05%  was 28.57%

Tickets: 3 (3 finished, 0 unfinished)

Observed moves
  repair -> review    50.00%  2 of 4
  repair -> solved    50.00%  2 of 4
  review -> repair    50.00%  1 of 2
  review -> refunded  50.00%  1 of 2

From repair
  ends in solved    66.67%  2/3
  ends in refunded  33.33%  1/3
  visits to repair    1.33  4/3
  visits to review    0.67  2/3
  expected cost      83.33  250/3

From review
  ends in solved    33.33%  1/3
  ends in refunded  66.67%  2/3
  visits to repair    0.67  2/3
  visits to review    1.33  4/3
  expected cost     146.67  440/3

For a new ticket
  ends in solved    66.67%  2/3
  ends in refunded  33.33%  1/3
  visits to repair    1.33  4/3
  visits to review    0.67  2/3
  expected cost      83.33  250/3

Saving per new ticket, if one rework step is removed
  review -> repair  -29.17  -175/6

No rework step can be removed at a saving.

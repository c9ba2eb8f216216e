Tickets: 7 (6 finished, 1 unfinished)

Observed moves
  triage -> repair     88.89%  8 of 9
  triage -> abandoned  11.11%  1 of 9
  repair -> triage      9.09%  1 of 11
  repair -> review     90.91%  10 of 11
  review -> triage     11.11%  1 of 9
  review -> repair     33.33%  3 of 9
  review -> solved     44.44%  4 of 9
  review -> abandoned  11.11%  1 of 9

Plan cheap
  cost of triage  1.00  1

Trap at waiting: a loop with no way out, made of waiting

For a new ticket, with plan cheap
  ends in solved           75.00%  3/4
  trapped at waiting       25.00%  1/4
  visits to triage           1.00  1
  visits to waiting    not finite
  expected cost        not finite
  spent outside traps        1.00  1

Plan park
  triage -> waiting  62.50%  5/8
  triage -> solved   37.50%  3/8

Trap at waiting: a loop with no way out, made of waiting

For a new ticket, with plan park
  ends in solved           37.50%  3/8
  trapped at waiting       62.50%  5/8
  visits to triage           1.00  1
  visits to waiting    not finite
  expected cost        not finite
  spent outside traps        8.00  8

Plan chase
  waiting -> waiting  50.00%  1/2
  waiting -> solved   50.00%  1/2

For a new ticket, with plan chase
  ends in solved     100.00%  1
  visits to triage      1.00  1
  visits to waiting     0.50  1/2
  expected cost        23.00  23

Plan remind
  waiting -> waiting  50.00%  1/2
  waiting -> solved   50.00%  1/2

For a new ticket, with plan remind
  ends in solved     100.00%  1
  visits to triage      1.00  1
  visits to waiting     0.50  1/2
  expected cost        23.00  23

Saving per new ticket outside traps, by plan
  cheap     7.00  7
  park      none  more tickets would be trapped
  chase   -15.00  -15, and no new ticket would be trapped
  remind  -15.00  -15, and no new ticket would be trapped

Best plan: chase, which makes the expected cost finite
Tied with: remind

Plan chase changes where new tickets end
  ends in solved  100.00%  was 75.00%

import ./samples { records_of }

fn backlog_of(words: Str) -> Backlog {
  records = records_of(words)
  Backlog(forecast.solve(records.to_chain()), records.unfinished)
}

fn Backlog.outcomes(self) -> Text { @tickets.map(each => each.exact()).join(" ") }

test "only the visits after the present one are still to be paid for" {
  // Each of the two at a has b to come, at 2. Half of all three end in Z, which costs 10.
  backlog = backlog_of("abY abZ a a ab")
  expect backlog.outcomes() == "3/2 3/2"
  expect backlog.to_spend_outside_traps.exact() == "19"
  expect (backlog.no_forecast, backlog.can_be_trapped) == (0, false)
}

test "a later visit to the stage that a ticket is at is paid for again" {
  expect backlog_of("ccY c").to_spend_outside_traps.exact() == "3"
}

test "a ticket in a trap stays there, and gets nothing back for the visit that it's on" {
  backlog = backlog_of("abY acdc a")
  expect backlog.outcomes() == "3/2 1/2 0"  // The trap is listed above the endings.
  expect backlog.can_be_trapped
  expect backlog.to_spend_outside_traps.exact() == "1"
}

test "a ticket at a stage with no onward route doesn't go on from an earlier one" {
  backlog = backlog_of("abZ abc abcd e b")
  expect backlog.no_forecast == 3
  expect backlog.outcomes() == "0 1"
  expect backlog.to_spend_outside_traps.exact() == "10"
}

test "there may be no ticket to forecast" {
  (words, no_forecast) = each(("aZ", 0), ("aZ ab", 1))
  backlog = backlog_of(words)
  expect backlog.no_forecast == no_forecast
  expect backlog.outcomes() == "0 0"
  expect backlog.to_spend_outside_traps.exact() == "0"
}

import ./samples { records_of }

fn report(words: Str) -> Text { write(records_of(words)) }

test "unfinished tickets are counted, and traps are named" {
  expect report("aY abcb ad").starts_with("""
    Tickets: 3 (1 finished, 2 unfinished)
    Never visited, so left out: e

    Observed moves
      a -> b   33.33%  1 of 3
      a -> d   33.33%  1 of 3
      a -> Y   33.33%  1 of 3
      b -> c  100.00%  1 of 1
      c -> b  100.00%  1 of 1

    Trap at b: a loop with no way out, made of b, c
    Trap at d: unfinished histories stop here, and no ticket was seen to leave
    """)
}

test "a stage's name can't control the terminal" {
  var records = records_of("aba")
  records.process.stages[0].name = "\u{1b}[2J"
  expect not write(records).contains("\u{1b}")
}

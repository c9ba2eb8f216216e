import ./samples { chain_of }

fn traps(words: Str) -> List<Text> {
  chain = chain_of(words)
  outcomes = Outcomes.find(chain)
  var found = List<Text>()
  for at, outcome in outcomes.all {
    if outcome is :ending(_) { continue }
    found.push(outcomes.members(at).map(stage => "{chain.name(stage)}").join(""))
  }

  found
}

test "a loop with a way out isn't a trap" {
  expect traps("ababY").is_empty()
  expect traps("abab bZ").is_empty()
}

test "a loop with no way out is a trap, and the way into it isn't" {
  expect traps("aY abcdc") == ["cd"]
  expect traps("ababcc") == ["c"]
  expect traps("abdb acec") == ["bd", "ce"]
}

test "where an unfinished history stops is never an ending" {
  expect traps("aY ab") == ["b"]
  expect traps("a") == ["a"]
  expect Outcomes.find(chain_of("aY ab")).all == [:trap(1), :ending(2), :ending(3)]
}

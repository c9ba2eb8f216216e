import ./samples { chain_of }

fn traps(words: Str) -> List<Text> {
  chain = chain_of(words)
  outcomes = Outcomes.find(chain)
  var found = List<Text>()
  for at, outcome in outcomes.all {
    if outcome is :ending(_) { continue }
    found.push(outcomes.members(at).map(stage => "{chain.name(stage)}").join(""))
  }

  found
}

test "a loop with a way out isn't a trap" {
  expect traps("ababY").is_empty()
  expect traps("abab bZ").is_empty()
}

test "a loop with no way out is a trap, and the way into it isn't" {
  expect traps("aY abcdc") == ["cd"]
  expect traps("ababcc") == ["c"]
  expect traps("abdb acec") == ["bd", "ce"]
}

test "where an unfinished history stops is never an ending, nor by itself a trap" {
  expect traps("aY ab").is_empty()
  expect Outcomes.find(chain_of("aY ab")).all == [:ending(1), :ending(2)]
}

test "a loop whose only exits have no onward route is a trap" {
  expect traps("aY abcbcde") == ["bc"]
  expect traps("aab") == ["a"]
}

test "a stage whose only move is removed isn't an ending" {
  expect Outcomes.find(chain_of("aY abY").without_move(1, 2)).all
    == [:trap(1), :ending(2), :ending(3)]
}

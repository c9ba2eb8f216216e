import ./samples { histories_of, lettered_process }

// Returns the stages that have an onward route, which the endings Y and Z always do.
fn with_routes(words: Str) -> Text {
  listed = lettered_process()
  var found = ""
  for stage, has_route in find_routes(listed, histories_of(words)) {
    if has_route { found += listed.stages[stage].name }
  }

  found
}

test "a stage that no ticket left has no onward route, nor has one that leads only to those" {
  expect with_routes("aY ab") == "aYZ"
  expect with_routes("aY abcd") == "aYZ"
  expect with_routes("dcba") == "YZ"
}

test "routes that part and meet again aren't a loop" { expect with_routes("abd acd bc") == "YZ" }

test "a route may be made of several tickets' moves" {
  expect with_routes("ab bc cY bd") == "abcYZ"
  expect with_routes("ab bc cb") == "abcYZ"
}

test "a loop is an onward route, even of one stage, but not for the stages after it" {
  expect with_routes("abb") == "abYZ"
  expect with_routes("abacd") == "abYZ"
}

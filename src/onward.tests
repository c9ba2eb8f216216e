const letters = "abcdY"

// Each word is a ticket's history. Returns the stages that have an onward route.
fn with_routes(words: Str) -> Text {
  stages = "stage,kind,cost\na,work,1\nb,work,1\nc,work,1\nd,work,1\nY,ending,0\n"
  listed = process.read(stages)
  tickets: List<History> = words.words().map(word => {
    word.bytes.map(letter => letters.find(letter) else panic("not a stage"))
  })

  var found = ""
  for stage, has_route in find_routes(listed, tickets) {
    if has_route { found += listed.stages[stage].name }
  }

  found
}

test "a stage that no ticket left has no onward route, nor has one that leads only to those" {
  expect with_routes("aY ab") == "aY"
  expect with_routes("aY abcd") == "aY"
  expect with_routes("dcba") == "Y"
}

test "routes that part and meet again aren't a loop" { expect with_routes("abd acd bc") == "Y" }

test "a route may be made of several tickets' moves" {
  expect with_routes("ab bc cY bd") == "abcY"
  expect with_routes("ab bc cb") == "abcY"
}

test "a loop is an onward route, even of one stage, but not for the stages after it" {
  expect with_routes("abb") == "abY"
  expect with_routes("abacd") == "abY"
}

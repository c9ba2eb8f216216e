import ./samples { chain_of }

fn describe_steps(words: Str) -> Text {
  chain = chain_of(words)
  find_steps(forecast.solve(chain))
    .map(step => {
      removal = match step.removal {
        :saves(saving) => saving.outside_traps.exact()
        :traps_more => "traps_more"
        :leaves_no_way_out => "leaves_no_way_out"
      }

      "{chain.name(step.from)}{chain.name(step.to)} {removal}"
    })
    .join(", ")
}

test "a move back and a repeat are rework, and a move on isn't" {
  expect describe_steps("abcY").is_empty()
  expect describe_steps("ababY") == "ba 3"
  expect describe_steps("abbbY") == "bb 4"
}

test "a move to an earlier stage isn't rework if it's on no loop" {
  expect describe_steps("cbaY").is_empty()
}

test "a detour that only leads back is rework, and its way back can't be removed" {
  expect describe_steps("aeabY") == "ae 6, ea leaves_no_way_out"
}

test "a removal can close a loop further up" {
  expect describe_steps("bcbabcbaY").contains("ba leaves_no_way_out")
}

test "a step that keeps tickets from a dear ending has a negative saving" {
  expect describe_steps("aY abaY abZ") == "ba -1"
}

test "a step that keeps tickets out of a trap isn't given a saving" {
  expect describe_steps("abaY abcc") == "ba traps_more"
  expect describe_steps("abaY abY acc") == "ba 2/3"
}

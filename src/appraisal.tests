import ./plan_file
import ./samples { plans_header, records_of }

// Each of `rows` is a row of one plan, without the plan's name.
fn verdict(words: Str, rows: [Str]) -> Text {
  records = records_of(words)
  today = records.to_chain()
  contents = plans_header + rows.map(row => "p,{row}\n").join("")
  match appraise(plan_file.read(contents, records, today)[0], forecast.solve(today)).verdict {
    :saves(saving) => saving.outside_traps.exact()
      + if saving.makes_cost_finite { ", finite" } else { "" }
    :traps_more => "traps_more"
    :leaves_no_way_out => "leaves_no_way_out"
  }
}

test "cuts and costs are priced together" {
  expect verdict("ababY", ["b,a,50%,,"]) == "2"
  expect verdict("ababY", ["a,,,,1.5"]) == "-1"
  expect verdict("ababY", ["b,a,50%,,", "a,,,,1.5"]) == "4/3"
}

test "a share of any length is priced exactly" {
  // The cost goes from 2 to 1 / (1/2 + 1/2 * 10^-30).
  expect verdict("aaY", ["a,a,0.{"0".repeat(27)}1%,,"]) == "2/1{"0".repeat(29)}1"
}

test "a newly trapped stage rules a plan out, even if no new ticket gets there" {
  expect verdict("abY aY", ["b,Y,100%,b,"]) == "leaves_no_way_out"
  expect verdict("abY aY", ["b,Y,100%,b,", "a,b,100%,,"]) == "leaves_no_way_out"
  expect verdict("abb aY", ["a,Y,100%,,", "b,b,50%,a,"]) == "leaves_no_way_out"
}

test "a plan that traps more tickets has no saving, however few more" {
  expect verdict("abb aY", ["a,Y,0.{"0".repeat(40)}1%,,", "a,,,,0"]) == "traps_more"
}

test "opening or avoiding every trap makes the cost finite" {
  expect verdict("abb aY", ["b,b,50%,Y,"]) == "-2, finite"
  expect verdict("abb aY", ["a,b,100%,,"]) == "0, finite"
  expect verdict("abb aY", ["a,b,99%,,"]) == "0"
}

test "a trap may shrink or join another, and the way into it is then paid for" {
  expect verdict("abcb aY", ["c,b,100%,c,"]) == "-1"
  expect verdict("bb cc", ["b,b,50%,c,"]) == "-2"
  expect verdict("bb cc", ["b,b,50%,c,", "c,c,50%,b,"]) == "0"
}

// How the report is worded. comparison.tests has the tests on generated inputs.
import ./plan_file
import ./samples { plans_header, records_of }

pub fn report_on(records: Records, plans_file: Str? = none, with_backlog: Bool = false) -> Text {
  today = records.to_chain()
  plans = if plans_file is some(text) { plan_file.read(text, records, today) } else { List<Plan>() }
  write(records, today, plans, with_backlog)
}

// Returns the report, or the reason that there's none.
pub fn report(words: Str) -> Text {
  report_on(records_of(words)) catch problem { problem.message }
}

test "unfinished tickets are counted, and traps are named" {
  expect report("aY abcb ad").starts_with("""
    Tickets: 3 (1 finished, 2 unfinished)
    Never visited, so left out: e
    No onward route seen, so left out: d (1 ticket)
    Never reached, so forecast at 0%: Z

    Observed moves
      a -> b   50.00%  1 of 2
      a -> Y   50.00%  1 of 2
      b -> c  100.00%  1 of 1
      c -> b  100.00%  1 of 1

    Trap at b: a loop with no way out, made of b, c

    From a
    """)
}

test "stages with no onward route are named in order, each with its tickets" {
  expect report("aY adc {"d ".repeat(1200)}")
    .contains("\nNo onward route seen, so left out: c (1 ticket), d (1201 tickets)\nNever reached")
}

test "a stage's name can't control the terminal" {
  var records = records_of("aba b c")
  records.process.stages[0].name = "\u{1b}[2J"
  records.no_onward_route[0].name = "\u{1b}[2J"
  records.unreached[0] = "\u{1b}[2J"
  expect not report_on(records).contains("\u{1b}")
}

test "a trap has a chance of its own, and no finite visits or cost" {
  expect report("abY acdc").contains("""
    From a
      ends in Y                50.00%  1/2
      ends in Z                 0.00%  0
      trapped at c             50.00%  1/2
      visits to a                1.00  1
      visits to b                0.50  1/2
      visits to c          not finite
      visits to d          not finite
      expected cost        not finite
      spent outside traps        2.00  2

    From b
      ends in Y      100.00%  1
      ends in Z        0.00%  0
      trapped at c     0.00%  0
      visits to b       1.00  1
      expected cost     2.00  2

    From c
      ends in Y           0.00%  0
      ends in Z           0.00%  0
      trapped at c      100.00%  1
      visits to c    not finite
      visits to d    not finite
      expected cost  not finite

    From d
    """)
}

test "the best removal is named, with its ties and what it would change" {
  expect report("aaaY bbZ aY").ends_with("""
    Saving per new ticket, if one rework step is removed
      a -> a  0.67  2/3
      b -> b  0.67  2/3

    Best step to remove: a -> a, saving 0.67 per new ticket
    Tied with: b -> b

    For a new ticket, without a -> a
      ends in Y      66.67%  2/3
      ends in Z      33.33%  1/3
      expected cost    5.33  16/3

    """)
}

test "no removal is advised unless it saves something" {
  expect report("abY").ends_with("\nThere are no rework steps.\n")
  expect report("aba").ends_with("\nThere are no rework steps outside traps.\n")
  expect report("aY abaY abZ")
    .ends_with("  b -> a  -1.00  -1\n\nNo rework step can be removed at a saving.\n")
  expect report("abaY abcc").ends_with("""
    Saving per new ticket outside traps, if one rework step is removed
      b -> a  none  more tickets would be trapped

    No rework step can be removed at a saving.

    """)
}

test "a removal that makes the cost finite beats any finite saving" {
  // Only the tickets that are sent back from b to a can get into the trap at e.
  expect report("babcccZ baee").ends_with("""
    Saving per new ticket outside traps, if one rework step is removed
      b -> a  -7.50  -15/2, and no new ticket would be trapped
      c -> c   3.00  3

    Best step to remove: b -> a, which makes the expected cost finite

    For a new ticket, without b -> a
      ends in Y        0.00%  0
      ends in Z      100.00%  1
      trapped at e     0.00%  0
      expected cost    21.00  21

    """)
  expect report("babZ baee").contains("Best step to remove: b -> a,")
}

test "the stages' order decides which half of a detour is the step back" {
  // Rejected work is mended at a, above c, or at e, below it. One ticket is abandoned there.
  expect report("cY cacY caZ").contains("Best step to remove: c -> a,")
  expect report("cY cecY").contains("Best step to remove: c -> e,")
  expect report("cY cecY ceZ").contains("Best step to remove: e -> c,")
}

test "an unfinished ticket's rows look like rework if they're repeated or reversed" {
  expect report("abY ab").ends_with("\nThere are no rework steps.\n")
  expect report(each("abY abab", "abY ba")).contains("Best step to remove: b -> a,")
}

// Returns what the backlog adds to the report, which is otherwise the same.
fn backlog_section(words: Str) -> Text {
  whole = report_on(records_of(words), with_backlog: true)
  whole.strip_prefix("{report(words)}\n") else panic("the report above the backlog changed")
}

test "a backlog that can be trapped has no finite cost" {
  expect backlog_section("abY acdc a") == """
    For the unfinished tickets
      now at a                         1
      now at c                         1
      will end in Y                 0.50  1/2
      will end in Z                 0.00  0
      will be trapped at c          1.50  3/2
      still to spend          not finite
      to spend outside traps        1.00  1

    """
  expect backlog_section("abY acdc").ends_with("  still to spend        not finite\n")
}

test "a ticket with no onward route is counted where it is, and leaves the cost unknown" {
  expect backlog_section("acZ ab b c a") == """
    For the unfinished tickets
      now at a                        1
      now at b                        2
      now at c                        1
      will end in Y                0.00  0
      will end in Z                2.00  2
      no forecast                     2  no onward route seen
      still to spend          not known
      to spend on the others      23.00  23

    """
}

test "a backlog with no forecast at all isn't said to cost nothing" {
  expect backlog_section("aZ abc") == """
    For the unfinished tickets
      now at c                1
      will end in Y        0.00  0
      will end in Z        0.00  0
      no forecast             1  no onward route seen
      still to spend  not known

    """
}

test "a trap makes the backlog's cost not finite, whatever else isn't known" {
  // The loop at c is a trap, since its only exit is left out. No ticket is in it now.
  expect backlog_section("aZ accd a").ends_with("""
      will be trapped at c                        0.50  1/2
      no forecast                                    1  no onward route seen
      still to spend                        not finite
      to spend on the others outside traps        5.00  5

    """)
}

test "a trap that no unfinished ticket can reach doesn't make the cost infinite" {
  expect backlog_section("aZ ccd a").ends_with("""
      will be trapped at c         0.00  0
      no forecast                     1  no onward route seen
      still to spend          not known
      to spend on the others      10.00  10

    """)
}

test "a queue's name can't control the terminal" {
  var records = records_of("aY b")
  records.unfinished[0].name = "\u{1b}[2J"
  expect report_on(records, with_backlog: true).contains("now at \u{fffd}[2J")
}

test "a plan's name can't control the terminal" {
  name = "p\u{1b}\t\nq"
  rows = "\"{name}\",a,,,,0\n\"{name}2\",a,,,,0"
  text = report_on(records_of("aY"), plans_header + rows)
  expect text.count("p\u{fffd}\u{fffd}\u{fffd}q") == 8
  expect report_on(records_of("aZ"), plans_header + "\"{name}\",a,Z,100%,Y,")
    .contains("\nPlan p\u{fffd}\u{fffd}\u{fffd}q changes where")
}

test "an ending's chance is shown to change, however slightly" {
  rows = "p,a,b,0.{"0".repeat(30)}1%,Y,"
  expect report_on(records_of("abZ aY"), plans_header + rows).ends_with("""
    Best plan: p, saving <0.01 per new ticket

    Plan p changes where new tickets end
      ends in Y  50.00%  was 50.00%
      ends in Z  50.00%  was 50.00%

    """)
}

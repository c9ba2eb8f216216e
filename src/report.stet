// Words the results for a person. A number is shown rounded and then exactly, because an exact
// fraction can be too long to take in.
import printf
import unicode
import ./chain { Chain }
import ./fraction { Fraction }
import ./histories { Records }
import ./outcomes { Outcomes }

type Row = List<Text>

pub fn write(records: Records) -> Text {
  chain = Chain.observe(records.process, records.histories)
  outcomes = Outcomes.find(chain)
  sections = [describe_tickets(records), describe_moves(chain), describe_traps(chain, outcomes)]
  sections.filter(text => not text.is_empty()).join("\n")
}

fn describe_tickets(records: Records) -> Text {
  total = records.histories.size
  unfinished = records.unfinished()
  var text = "Tickets: {total} ({total - unfinished} finished, {unfinished} unfinished)\n"
  if not records.unvisited.is_empty() {
    text += line("Never visited, so left out: {records.unvisited.join(", ")}")
  }

  text
}

fn describe_moves(chain: Chain) -> Text {
  var rows = List<Row>()
  for from, counts in chain.counts {
    departures = chain.departures(from)
    for to, count in counts {
      if count == 0 { continue }
      chance = Fraction.of(count, departures)
      rows.push([move_name(chain, from, to), chance.percent(), "{count} of {departures}"])
    }
  }

  section("Observed moves", rows)
}

fn describe_traps(chain: Chain, outcomes: Outcomes) -> Text {
  var text = ""
  for at, outcome in outcomes.all {
    :trap(first) = outcome else continue
    reason = if chain.departures(first) == 0 {
      "unfinished histories stop here, and no ticket was seen to leave"
    } else {
      members = outcomes.members(at).map(stage => "{chain.name(stage)}")
      "a loop with no way out, made of {members.join(", ")}"
    }

    text += line("Trap at {chain.name(first)}: {reason}")
  }

  text
}

fn move_name(chain: Chain, from: Size, to: Size) -> Text {
  "{chain.name(from)} -> {chain.name(to)}"
}

// A stage's name comes from a file, so it mustn't be able to control the terminal.
fn line(text: Str) -> Text { "{printf.replace_control_chars(text)}\n" }

// Returns a heading above an indented table, or nothing if there are no rows.
fn section(heading: Str, rows: [Row]) -> Text {
  if rows.is_empty() { return "" }
  var text = line(heading)
  for row in unicode.format_table(rows, [:left, :right]).lines() { text += "  {row}\n" }
  text
}

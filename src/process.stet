// The stages of a process, as its owner lists them: their order, their costs, and which are
// endings.
import big { Integer, Nat }
import system
import ./sheet { Problem }

pub type Kind = work | ending

// `cost` is the price of one visit, times the process's `cost_scale`.
pub data Stage { name: Text, kind: Kind, cost: Integer }

// Elsewhere, a stage is known by its position in `stages`. `cost_scale` is a power of ten that
// makes every cost whole.
pub data Process { stages: List<Stage>, cost_scale: Integer }

// A decimal number, which is `digits` with `places` of them after the point.
pub data Amount { digits: Nat, places: Size }

pub fn parse_amount(text: Str) -> Amount? {
  (whole, after_point) = text.cut('.')
  decimals = after_point else ""
  Amount {
    digits: try Nat.parse_decimal("{whole}{decimals}", system.no_limit),
    places: decimals.size,
  }
}

pub fn read_cost(line: Int, text: Str) -> Amount {
  parse_amount(text) else fail Problem {
    line,
    message: "the cost must be a number such as 0 or 12.50, not \"{text}\"",
  }
}

pub fn power_of_ten(exponent: Size) -> Integer { Integer.from_int(10).pow(exponent) }

// Returns the amount with its point moved right by `places`, which has to make it whole.
pub fn Amount.scaled(self, places: Size) -> Integer {
  @digits.to_integer().mul(power_of_ten(places - @places))
}

// Reads a stages file, which has the columns stage, kind and cost.
pub fn read(contents: [u8]) -> Process {
  var listed = Map<Text, (Kind, Amount)>()
  sheet.each_row(contents, ["stage", "kind", "cost"], (line, cells) => {
    name = cells[0]
    if name.is_empty() { fail Problem { line, message: "the stage is blank" } }
    if listed.has(name) {
      fail Problem { line, message: "stage \"{name}\" is listed twice" }
    }

    kind = Kind.from_name(cells[1].lower_ascii())
      else fail Problem { line, message: "the kind must be work or ending, not \"{cells[1]}\"" }
    listed[name] = (kind, read_cost(line, cells[2]))
  })

  places = listed.map((_, (_, cost)) => cost.places).max()
    else fail Problem { line: none, message: "no stages are listed" }
  stages = listed.map((name, (kind, cost)) => Stage { name, kind, cost: cost.scaled(places) })
  Process { stages, cost_scale: power_of_ten(places) }
}

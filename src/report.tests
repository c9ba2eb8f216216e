import ./model
import ./samples { records_of }

fn report(words: Str) -> Text { write(records_of(words)) }

test "unfinished tickets are counted, and traps are named" {
  expect report("aY abcb ad").starts_with("""
    Tickets: 3 (1 finished, 2 unfinished)
    Never visited, so left out: e

    Observed moves
      a -> b   33.33%  1 of 3
      a -> d   33.33%  1 of 3
      a -> Y   33.33%  1 of 3
      b -> c  100.00%  1 of 1
      c -> b  100.00%  1 of 1

    Trap at b: a loop with no way out, made of b, c
    Trap at d: unfinished histories stop here, and no ticket was seen to leave
    """)
}

test "a stage's name can't control the terminal" {
  var records = records_of("aba")
  records.process.stages[0].name = "\u{1b}[2J"
  expect not write(records).contains("\u{1b}")
}

test "a trap has a chance of its own, and no finite visits or cost" {
  expect report("abY acdc").contains("""
    From a
      ends in Y                50.00%  1/2
      ends in Z                 0.00%  0
      trapped at c             50.00%  1/2
      visits to a                1.00  1
      visits to b                0.50  1/2
      visits to c          not finite
      visits to d          not finite
      expected cost        not finite
      spent outside traps        2.00  2

    From b
      ends in Y      100.00%  1
      ends in Z        0.00%  0
      trapped at c     0.00%  0
      visits to b       1.00  1
      expected cost     2.00  2

    From c
      ends in Y           0.00%  0
      ends in Z           0.00%  0
      trapped at c      100.00%  1
      visits to c    not finite
      visits to d    not finite
      expected cost  not finite

    From d
    """)
}

test "the best removal is named, with its ties and what it would change" {
  expect report("aaaY bbZ aY").ends_with("""
    Saving per new ticket, if one rework step is removed
      a -> a  0.67  2/3
      b -> b  0.67  2/3

    Best step to remove: a -> a, saving 0.67 per new ticket
    Tied with: b -> b

    For a new ticket, without a -> a
      ends in Y      66.67%  2/3
      ends in Z      33.33%  1/3
      expected cost    5.33  16/3

    """)
}

test "no removal is advised unless it saves something" {
  expect report("abY").ends_with("\nThere are no rework steps.\n")
  expect report("aba").ends_with("\nThere are no rework steps outside traps.\n")
  expect report("aY abaY abZ")
    .ends_with("  b -> a  -1.00  -1\n\nNo rework step can be removed at a saving.\n")
  expect report("abaY abcc").ends_with("""
    Saving per new ticket outside traps, if one rework step is removed
      b -> a  none  more tickets would be trapped

    No rework step can be removed at a saving.

    """)
}

// Returns what the model prints for the sample stages.
fn model_report(words: Str) -> Text {
  letters = "abcdeYZ"
  costs = [1, 2, 3, 4, 5, 0, 10]
  stages = List.filled_by(7, at => {
    model.Stage {
      name: letters[at..at + 1],
      is_ending: at >= 5,
      cost_in_thousandths: 1000 * costs[at],
    }
  })

  var visits = List<model.Visit>()
  for ticket, word in words.words().list() {
    for letter in word.bytes {
      visits.push(model.Visit {
        ticket,
        stage: letters.find(letter) else panic("not a sample stage"),
      })
    }
  }

  model.report(stages, visits)
}

type Work = a | b | c | d | e
type Close = unfinished | solved | abandoned
type Route = List<Work> where 1 <= it.size <= 6
type Tickets = List<(Route, Close)> where 1 <= it.size <= 10

test "the whole report matches the model" (tickets: Tickets) {
  words = tickets
    .map(((route, close)) => {
      ending = match close {
        :unfinished => ""
        :solved => "Y"
        :abandoned => "Z"
      }

      route.map(stage => stage.name).join("") + ending
    })
    .join(" ")
  expect report(words) == model_report(words)
}

test "loops beside traps match the model" {
  words = each(
    "abaY abY acc",
    "abaY abcc aaY",
    "abcbcaZ abdede bY",
    "edcbabcdeY cZ",
    "aeabcbY ad Z",
    "babcbY caca",
  )
  expect report(words) == model_report(words)
}

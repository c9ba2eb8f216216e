// Short ways for tests to describe a process.
import ./chain { Chain }
import ./histories { History }
import ./model
import ./process { Process }
import ./records { Records }

// Each stage is one letter, and the endings are the capitals.
const letters = "abcdeYZ"
const costs = [1, 2, 3, 4, 5, 0, 10]

fn is_ending(at: Size) -> Bool { letters[at] is 'A'..='Z' }

pub fn lettered_process() -> Process {
  var rows = "stage,kind,cost\n"
  for at, cost in costs {
    rows.add("{letters[at..at + 1]},{if is_ending(at) { "ending" } else { "work" }},{cost}\n")
  }

  process.read(rows)
}

// The same stages, as the model takes them.
pub fn lettered_model_stages() -> List<model.Stage> {
  List.filled_by(letters.size, at => model.Stage {
    name: letters[at..at + 1],
    is_ending: is_ending(at),
    cost_in_thousandths: 1000 * costs[at],
  })
}

pub const plans_header = "plan,stage,next,cut,instead,cost\n"

// Each word is a ticket's history, as in "abaY abZ ab". No stage is left out or renumbered.
pub fn histories_of(words: Str) -> List<History> {
  words.words()
    .map(word => word.bytes.map(letter => letters.find(letter) else panic("not a stage")))
}

// Writes the words as a histories file, and reads it.
pub fn records_of(words: Str) -> Records {
  var rows = "ticket,stage\n"
  for ticket, word in words.words().list() {
    for letter in word.chars { rows.add("{ticket},{letter}\n") }
  }

  Records.read(rows, lettered_process())
}

pub fn chain_of(words: Str) -> Chain { records_of(words).to_chain() }

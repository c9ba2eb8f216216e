// Short ways for tests to describe a process.
import ./chain { Chain }
import ./process
import ./records { Records }

// Each stage is one letter. Work stages a to e cost 1 to 5, and the endings Y and Z cost 0 and 10.
const stages = """
  stage,kind,cost
  a,work,1
  b,work,2
  c,work,3
  d,work,4
  e,work,5
  Y,ending,0
  Z,ending,10
  """

pub const plans_header = "plan,stage,next,cut,instead,cost\n"

// Each word is a ticket's history, as in "abaY abZ ab".
pub fn records_of(words: Str) -> Records {
  var rows = "ticket,stage\n"
  for ticket, word in words.words().list() {
    for letter in word.chars { rows.add("{ticket},{letter}\n") }
  }

  Records.read(rows, process.read(stages))
}

pub fn chain_of(words: Str) -> Chain { records_of(words).to_chain() }

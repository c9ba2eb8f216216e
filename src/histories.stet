// Past tickets, and the stages that each of them visited.
import ./process { Process, Stage }
import ./sheet { Problem }

// The stages that one ticket visited, in order.
pub type History = List<Size> where it.size > 0

// `process` leaves out the work stages that no ticket visited, since nothing is known about them.
// `unvisited` has their names.
pub data Records { process: Process, histories: List<History>, unvisited: List<Text> }

// Returns how many tickets haven't reached an ending.
pub fn Records.unfinished(self) -> Int {
  @histories.count(history => @process.stages[history[history.size - 1]].kind is :work)
}

// Reads a histories file, which has the columns ticket and stage, and a row for each visit.
pub fn read(contents: [u8], listed: Process) -> Records {
  var positions = Map<Text, Size>()
  for position, stage in listed.stages { positions[stage.name] = position }

  var tickets = Map<Text, History>()
  sheet.each_row(contents, ["ticket", "stage"], (line, cells) => {
    ticket = cells[0]
    name = cells[1]
    if ticket.is_empty() { fail Problem { line, message: "the ticket is blank" } }
    stage = positions.get(name)
      else fail Problem { line, message: "stage \"{name}\" isn't in the stages file" }

    if edit tickets.get(ticket) is some(history) {
      latest = listed.stages[history[history.size - 1]]
      if latest.kind is :ending { fail Problem { line, message: reopened(ticket, latest) } }
      history.push(stage)
    } else {
      tickets[ticket] = [stage]
    }
  })

  if tickets.is_empty() { fail Problem { line: none, message: "there are no tickets" } }

  without_unvisited(listed, tickets.values())
}

fn reopened(ticket: Str, ending: Stage) -> Text {
  "ticket \"{ticket}\" goes on after \"{ending.name}\", but an ending is never left"
}

fn without_unvisited(listed: Process, take histories: List<History>) -> Records {
  var is_visited = List.filled(listed.stages.size, false)
  for history in histories {
    for stage in history { is_visited[stage] = true }
  }

  var stages = List<Stage>(), unvisited = List<Text>(), new_positions = Map<Int, Size>()
  for position, stage in listed.stages {
    if is_visited[position] or stage.kind is :ending {
      new_positions[position] = stages.size
      stages.push(stage)
    } else {
      unvisited.push(stage.name)
    }
  }

  for edit history in histories {
    for edit stage in history {
      stage = new_positions.get(stage) else panic("it was visited")
    }
  }

  Records { process: Process { ..listed, stages }, histories, unvisited }
}

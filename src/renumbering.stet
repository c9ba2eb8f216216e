// Drops the work stages that no history visits, and renumbers the rest.
import ./histories { History, count_visits, was_left, was_visited }
import ./process { Process, Stage }

spec fn are_distinct(stages: [Stage]) -> Bool {
  every later in 0..stages.size {
    every earlier in 0..later { stages[earlier].name != stages[later].name }
  }
}

spec fn kept_stages(listed: [Stage], histories: [History]) -> [Stage] {
  last = listed.last() else return []
  earlier = kept_stages(listed[..listed.size - 1], histories)
  if last.kind is :ending or was_visited(histories, listed.size - 1) {
    earlier + [last]
  } else {
    earlier
  }
}

pub fn without_unvisited(
  listed: Process,
  take histories: List<History>,
) -> (Process, List<History>) {
  // Each visit is still to the same stage, at the same cost, and no stage is split in two.
  claim result.0.cost_scale == listed.cost_scale
  claim if are_distinct(listed.stages) { are_distinct(result.0.stages) }
  claim result.1.size == (old histories).size
  claim every ticket, before in old histories {
    result.1[ticket].size == before.size and every visit, stage in before {
      result.0.stages[result.1[ticket][visit]] == listed.stages[stage]
    }
  }

  // Just the unvisited work stages go. The rest keep their order, which decides what's rework.
  claim result.0.stages == kept_stages(listed.stages, old histories)

  // A stage that some ticket left still is.
  claim if every stage, listing in listed.stages {
    if listing.kind is :work and was_visited(old histories, stage) {
      was_left(old histories, stage)
    }
  } {
    every stage, listing in result.0.stages { listing.kind is :ending or was_left(result.1, stage) }
  }

  visits = count_visits(listed.stages.size, histories)
  var stages = List<Stage>(), new_positions = List<Size?>()
  for position, stage in listed.stages {
    invariant new_positions.size == position
    invariant every before, after in new_positions {
      if after is some(at) { at < stages.size and stages[at] == listed.stages[before] }
    }

    invariant every at, kept in stages {
      kept.kind is :ending
        or any before in 0..position { new_positions[before] == at and visits[before] > 0 }
    }

    invariant if are_distinct(listed.stages) {
      are_distinct(stages) and every kept in stages {
        every later in position..listed.stages.size { kept.name != listed.stages[later].name }
      }
    }

    if visits[position] > 0 or stage.kind is :ending {
      new_positions.push(stages.size)
      stages.push(stage)
    } else {
      new_positions.push(none)
    }
  }

  for edit history in histories { renumber(edit history, new_positions) }
  prove every before, after in new_positions {
    if after is some(at) and was_left(old histories, before) { was_left(histories, at) }
  }

  (Process { ..listed, stages }, histories)
}

spec fn is_renumbered(before: [Size], after: [Size], new_positions: [Size?]) -> Bool {
  after.size == before.size and every visit, stage in before {
    stage < new_positions.size and new_positions[stage] == after[visit]
  }
}

fn renumber(edit history: [Size], new_positions: [Size?]) {
  claim is_renumbered(old history, history, new_positions)

  for edit stage in history { stage = new_positions[stage] else panic("it was visited") }
}

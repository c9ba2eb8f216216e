// A work stage's queue is the unfinished tickets whose last row is there.
import ./histories { History, Tally }
import ./process { Stage }

spec fn count_stopped(histories: [History], stage: Int) -> Int {
  histories.count(history => history[history.size - 1] == stage)
}

// Counts the tickets whose last row is at a work stage, among the first `count` stages.
pub spec fn count_unfinished(stages: [Stage], histories: [History], count: Int) -> Int {
  histories.count(history => {
    last = history[history.size - 1]
    last < count and stages.get(last) is some(stage) and stage.kind is :work
  })
}

// Of the first `count` stages, just the work stages where tickets stopped have a queue, in order.
pub spec fn are_the_queues(
  queues: [Tally],
  stages: [Stage],
  histories: [History],
  count: Int,
) -> Bool {
  decreases max(count, 0)

  stage = stages.get(count - 1) else return queues.is_empty()
  tickets = count_stopped(histories, count - 1)
  if stage.kind is :ending or tickets == 0 {
    return are_the_queues(queues, stages, histories, count - 1)
  }

  queues.last() is some(queue)
    and queue.name == stage.name
    and queue.tickets == tickets
    and are_the_queues(queues[..queues.size - 1], stages, histories, count - 1)
}

pub fn find_queues(stages: [Stage], histories: [History]) -> List<Tally> {
  claim are_the_queues(result, stages, histories, stages.size)
  claim result.sum(queue => queue.tickets) == count_unfinished(stages, histories, stages.size)

  var stops = List<Size>.filled(stages.size, 0)
  for done, history in histories {
    invariant stops.size == stages.size
      and every stage, count in stops { count == count_stopped(histories[..done], stage) }

    stops[history[history.size - 1]] += 1
  }

  var queues = List<Tally>()
  for position, stage in stages {
    invariant queues.sum(queue => queue.tickets) == count_unfinished(stages, histories, position)

    if stage.kind is :work and stops[position] > 0 {
      queues.push(Tally { name: stage.name, tickets: stops[position] })
    }
  }

  queues
}

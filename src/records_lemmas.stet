// What holds once the stages with no onward route are gone.
part of records

// If every work stage was left, a trap has a move, and wherever that goes leads back.
proof fn a_trap_is_a_loop(process: Process, histories: [History]) {
  require every stage, listing in process.stages {
    listing.kind is :ending or was_left(histories, stage)
  }

  require every history in histories {
    every stage in history { stage < process.stages.size }
  }

  claim if Chain.observe(process, histories) returns observed { has_only_loops_as_traps(observed) }

  if Chain.observe(process, histories) returns observed {
    prove every stage in 0..observed.size() {
      every next in 0..observed.size() {
        if is_in_trap(observed, stage) and was_seen(histories, stage, next) {
          is_on_a_loop(observed, stage)
        }
      }
    } by {
      chain.a_move_that_is_seen_counts(histories, stage, next)
      routes.leads_through(observed, stage, next, next, 0)
    }

    prove every history in histories {
      every step in 1..history.size { was_seen(histories, history[step - 1], history[step]) }
    }
  }
}

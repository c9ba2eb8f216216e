// Why the search for onward routes finds just the real ones, and what follows for the histories.
part of onward

spec fn covers_the_routes(chain: Chain, flags: [Bool]) -> Bool {
  flags.size == chain.size()
    and every stage, flag in flags { flag or not has_onward_route(chain, stage) }
}

// A round rules out no stage that has a route, and one that changes nothing has left no others.
proof fn a_round_is_right(process: Process, histories: [History], before: [Bool], after: [Bool]) {
  require is_one_move_back(process, histories, before, after)
  claim if Chain.observe(process, histories) returns chain {
    (if covers_the_routes(chain, before) { covers_the_routes(chain, after) })
      and (if after == before {
        every stage, flag in after {
          if flag { has_onward_route(chain, stage) }
        }
      })
  }

  if Chain.observe(process, histories) returns observed {
    prove every from in 0..observed.size() {
      every to in 0..observed.size() {
        observed.has_move(from, to)
          == (not observed.is_ending(from) and was_seen(histories, from, to))
      }
    } by {
      chain.a_move_that_is_seen_counts(histories, from, to)
    }

    if covers_the_routes(observed, before) {
      prove every stage, flag in after { flag or not has_onward_route(observed, stage) }
    }

    if after == before {
      prove every stage, flag in after {
        if flag { has_onward_route(observed, stage) }
      } by {
        going_on_finds_a_route(observed, after, stage)
      }
    }
  }
}

// A ticket that can always go on has to come to an ending, or back to a stage that it has left.
proof fn going_on_finds_a_route(chain: Chain, flags: [Bool], stage: Int) {
  require flags.size == chain.size(), 0 <= stage < flags.size, flags[stage]
  require every from, flag in flags {
    if flag {
      chain.is_ending(from) or any to in 0..flags.size { flags[to] and chain.has_move(from, to) }
    }
  }

  decreases count_reached(chain, stage, chain.size())
  claim has_onward_route(chain, stage)

  prove every next in 0..chain.size() {
    if flags[next] and chain.has_move(stage, next) and not reaches(chain, next, stage) {
      has_onward_route(chain, stage)
    }
  } by {
    prove every last in 0..chain.size() {
      if reaches(chain, next, last) { reaches(chain, stage, last) }
    } by {
      routes.leads_through(chain, stage, next, last, 0)
    }

    routes.fewer_are_reached(chain, stage, next, chain.size())
    going_on_finds_a_route(chain, flags, next)
  }
}

// If a history's last stage has a route, all of its stages do, and if its first hasn't, none does.
proof fn routes_come_first(history: [Size], has_route: [Bool]) {
  require history.size > 0, never_regains_a_route(history, has_route)
  decreases history.size
  claim if has_route.get(history[history.size - 1]) == true {
    every stage in history { has_route.get(stage) == true }
  }

  claim every from in 0..has_route.size {
    every to in 0..has_route.size {
      if times_moved(history, from, to) > 0 {
        if has_route[to] {
          has_route.get(history[0]) == true
        } else {
          has_route.get(history[history.size - 1]) != true
        }
      }
    }
  }

  if history.size > 1 { routes_come_first(history[..history.size - 1], has_route) }
}

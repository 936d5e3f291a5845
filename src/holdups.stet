// Explains why changes remain once everything that's safe has been done.
import ./grid { Grid }
import ./leeway
import ./network { Goal, Network }
import ./repairs
import ./routes { Lookahead, Plan }

pub type Cause =
  | waits_for(List<Size>)  // It can change once these can be written. It may be one of them.
  | no_order(List<Size>)   // No order was found. Its target clashes with these neighbors.

pub data Holdup { breaker: Size, cause: Cause }

// Gives a cause for each breaker that isn't at the goal, by asking what the plan would be if the
// frozen breakers could be written.
pub fn explain(now: Grid, goal: Goal, frozen: Set<Size>, lookahead: Lookahead) -> List<Holdup> {
  // No change that remains is left out.
  claim every at, breaker in now.net.breakers {
    now.states[at].is_settled_on(breaker.target(goal)) or result.any(holdup => holdup.breaker == at)
  }

  ideal = routes.plan(now, goal, Set(), lookahead)
  blockers = fewest_blockers(now.net, ideal, goal, frozen, lookahead)
  var holdups = List<Holdup>()
  for at, breaker in now.net.breakers {
    target = breaker.target(goal)
    if now.states[at].is_settled_on(target) { continue }

    neighbors = now.net.neighbors(at)
    cause: Cause = if ideal.end(at) != target {
      :no_order(neighbors.filter(other => not fits(ideal, at, [target], other, ideal.end(other))))
    } else if not blockers[at].is_empty() {
      :waits_for(blockers[at])
    } else {
      panic("a change that needs no frozen breaker has already been made")
    }

    holdups.push(Holdup { breaker: at, cause })
  }

  holdups
}

// Says whether a breaker can follow a route while its neighbor stays at one stop.
fn fits(plan: Plan, at: Size, route: [Size], neighbor: Size, stop: Size) -> Bool {
  plan.links.can_interleave(at, route, neighbor, [stop])
}

// For each change that the ideal plan finishes, lists the frozen breakers that it needs there,
// unless an order within the lookahead needs fewer. The plan may be longer than any such order.
fn fewest_blockers(
  net: Network,
  ideal: Plan,
  goal: Goal,
  frozen: Set<Size>,
  lookahead: Lookahead,
) -> List<List<Size>> {
  var blockers = frozen_breakers_needed(net, ideal, frozen)

  // These changes might do with fewer. One that remains needs at least one.
  var unsure = List<Size>()
  for at, breaker in net.breakers {
    target = breaker.target(goal)
    if ideal.start(at) != target and ideal.end(at) == target and blockers[at].size > 1 {
      unsure.push(at)
    }
  }

  if unsure.is_empty() { return blockers }

  // Short routes are far quicker to search, and usually enough.
  unavoidable = leeway.repairs_needed(net, ideal, goal, frozen)
  for max_writes in 1..=lookahead {
    unsure.retain(at => {
      blockers[at].size > max(1, unavoidable[at] else panic("the ideal plan finishes this change"))
    })

    if unsure.is_empty() { break }
    found = repairs.fewest(net, ideal, goal, frozen, max_writes)
    for at in unsure {
      if found[at] is some(fewer) and fewer.count() < blockers[at].size {
        blockers[at] = fewer.breakers()
      }
    }
  }

  blockers
}

// For each breaker, lists the frozen ones that have to move for it to follow its route: itself,
// its neighbors, or those that hold up a breaker that it needs.
fn frozen_breakers_needed(net: Network, plan: Plan, frozen: Set<Size>) -> List<List<Size>> {
  needed_by = List.filled_by(net.breakers.size, at => {
    net.neighbors(at).filter(other => not fits(plan, other, plan.routes[other], at, plan.start(at)))
  })

  var blockers = List.filled(net.breakers.size, List<Size>())
  for blocker in frozen.keys().sorted() {
    var waiting: List<Size> = [blocker]
    while waiting.pop() is some(at) {
      if blockers[at].last() == blocker { continue }
      blockers[at].push(blocker)
      waiting.extend(needed_by[at])
    }
  }

  blockers
}

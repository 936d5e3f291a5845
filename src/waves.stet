// Turns routes into waves. The writes in a wave can be sent together, since the margins hold
// whichever of them arrive, and in whatever order.
import ./network { Network }
import ./routes { Plan }

pub data Step { breaker: Size, setting: Size }
pub type Wave = List<Step>

pub fn schedule(net: Network, plan: Plan) -> List<Wave> {
  var waves = List<Wave>(), writes_left = plan.routes.sum(route => route.size - 1)
  var before = List.filled(net.breakers.size, Size(0)), after = copy before
  var worth_trying = List.filled_by(net.breakers.size, at => Size(at))
  while writes_left > 0 {
    var wave = List<Step>()
    for at in worth_trying {
      route = plan.routes[at]
      if before[at] + 1 < route.size and can_advance(net, plan, at, before, after) {
        after[at] += 1
        wave.push(Step { breaker: at, setting: route[after[at]] })
      }
    }

    if wave.is_empty() {
      panic("if each pair of neighbors can finish, some breaker can go next")
    }

    for step in wave { before[step.breaker] += 1 }

    // A breaker that had to wait goes on waiting until one of its neighbors has moved.
    worth_trying = wave.flat_map(step => net.neighbors(step.breaker) + [step.breaker]).sorted()
    worth_trying.dedup()
    writes_left -= wave.size
    waves.push(wave)
  }

  waves
}

// A breaker can take its next step if that suits each neighbor as it was `before` this wave, and
// still lets the two of them finish from where they'll be `after` it.
fn can_advance(net: Network, plan: Plan, at: Size, before: [Size], after: [Size]) -> Bool {
  rest = plan.routes[at][before[at] + 1..]
  net.neighbors(at).all(other => {
    others = plan.routes[other]
    plan.links.can_interleave(at, rest[..1], other, [others[before[other]]])
      and plan.links.can_interleave(at, rest, other, others[after[other]..])
  })
}

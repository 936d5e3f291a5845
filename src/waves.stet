// Turns routes into waves. The writes in a wave can be sent together, since the margins hold
// whichever of them arrive, and in whatever order.
import ./network { Network }
import ./routes { Plan }

pub data Step { breaker: Size, setting: Size }
pub type Wave = List<Step>

pub fn schedule(net: Network, plan: Plan) -> List<Wave> {
  var waves = List<Wave>(), progress = List.filled(net.breakers.size, Size(0))
  var writes_left = plan.routes.sum(route => route.size - 1)
  while writes_left > 0 {
    before = copy progress
    var wave = List<Step>()
    for at, route in plan.routes {
      if progress[at] + 1 < route.size and can_advance(net, plan, at, before, progress) {
        progress[at] += 1
        wave.push(Step { breaker: at, setting: route[progress[at]] })
      }
    }

    if wave.is_empty() {
      panic("if each pair of neighbors can finish, some breaker can go next")
    }

    writes_left -= wave.size
    waves.push(wave)
  }

  waves
}

// A breaker can take its next step if that suits each neighbor as it was `before` this wave, and
// still lets the two of them finish from where they'll be `after` it.
fn can_advance(net: Network, plan: Plan, at: Size, before: [Size], after: [Size]) -> Bool {
  rest = plan.routes[at][before[at] + 1..]
  net.neighbors(at).all(other => {
    others = plan.routes[other]
    plan.links.can_interleave(at, rest[..1], other, [others[before[other]]])
      and plan.links.can_interleave(at, rest, other, others[after[other]..])
  })
}

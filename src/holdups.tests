import random
import ./samples { docks, example, mill, north, positions, random_network, school, south }

fn stalled(net: Network, frozen: Set<Size>) -> Grid {
  start = Grid.on_old_settings(net)
  routes.plan(start, :retune, frozen, 4).outcome(start)
}

fn causes(frozen: [Size]) -> List<Holdup> {
  explain(stalled(example(), Set.of(frozen)), :retune, Set.of(frozen), 4)
}

test "a change names the breaker that it waits for, however far away" {
  expect causes([docks, school]) == [
    Holdup { breaker: 0, cause: :waits_for([docks]) },
    Holdup { breaker: school, cause: :waits_for([school]) },
    Holdup { breaker: south, cause: :waits_for([docks]) },
    Holdup { breaker: docks, cause: :waits_for([docks]) },
  ]
}

test "a breaker can be held up from above, or by several" {
  expect causes([north])[1] == Holdup { breaker: mill, cause: :waits_for([north]) }
  expect causes([docks, south])[0] == Holdup { breaker: 0, cause: :waits_for([south, docks]) }
}

test "a change goes through once the breakers that it names are back" {
  var rng = random.new(each(0..500))
  net = random_network(edit rng, 8)
  frozen = Set.of(positions(net).filter(_ => rng.chance(0.25)))
  now = stalled(net, frozen)
  holdups = explain(now, :retune, frozen, 4)
  expect holdups.map(holdup => holdup.breaker)
    == positions(net).filter(at => now.states[at].confirmed != net.breakers[at].new_setting)

  for holdup in holdups {
    at = holdup.breaker
    match holdup.cause {
      :waits_for(blockers) => {
        expect not blockers.is_empty() and blockers.all(blocker => frozen.has(blocker))
        still_frozen = frozen.difference(Set.of(blockers))
        expect routes.plan(now, :retune, still_frozen, 4).end(at) == net.breakers[at].new_setting
      }
      :no_order(neighbors) => {
        expect not neighbors.is_empty()
        expect routes.plan(now, :retune, Set(), 4).end(at) != net.breakers[at].new_setting
      }
    }
  }
}

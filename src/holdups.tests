import random
import ./every_order { allowed_orders, is_done }
import ./grid { State, Write }
import ./network { Millis }
import ./network_file { Entry }
import ./samples {
  docks, example, mill, network_of, north, positions, random_grid, random_network, school, south,
  tangled_network,
}

fn stalled(net: Network, frozen: Set<Size>) -> Grid {
  start = Grid.on_old_settings(net)
  routes.plan(start, :retune, frozen, 4).outcome(start)
}

fn causes(frozen: [Size]) -> List<Holdup> {
  explain(stalled(example(), Set.of(frozen)), :retune, Set.of(frozen), 4)
}

test "a change names the breaker that it waits for, however far away" {
  expect causes([docks, school]) == [
    Holdup { breaker: 0, cause: :waits_for([docks]) },
    Holdup { breaker: school, cause: :waits_for([school]) },
    Holdup { breaker: south, cause: :waits_for([docks]) },
    Holdup { breaker: docks, cause: :waits_for([docks]) },
  ]
}

test "a breaker can be held up from above, or by several" {
  expect causes([north])[1] == Holdup { breaker: mill, cause: :waits_for([north]) }
  expect causes([docks, south])[0] == Holdup { breaker: 0, cause: :waits_for([south, docks]) }
}

test "a change goes through once the breakers that it names are back" {
  var rng = random.new(each(0..500))
  net = random_network(edit rng, 8)
  frozen = Set.of(positions(net).filter(_ => rng.chance(0.25)))
  now = stalled(net, frozen)
  holdups = explain(now, :retune, frozen, 4)
  expect holdups.map(holdup => holdup.breaker)
    == positions(net).filter(at => now.states[at].confirmed != net.breakers[at].new_setting)

  for holdup in holdups {
    at = holdup.breaker
    match holdup.cause {
      :waits_for(blockers) => {
        expect not blockers.is_empty() and blockers.all(blocker => frozen.has(blocker))
        still_frozen = frozen.difference(Set.of(blockers))
        expect routes.plan(now, :retune, still_frozen, 4).end(at) == net.breakers[at].new_setting
      }
      :no_order(neighbors) => {
        expect not neighbors.is_empty()
        expect routes.plan(now, :retune, Set(), 4).end(at) != net.breakers[at].new_setting
      }
    }
  }
}

// Where a run ends: all that's safe has been done, and each breaker that's in doubt is frozen.
data Stall { now: Grid, goal: Goal, frozen: Set<Size>, lookahead: Lookahead }

fn random_stall(
  edit rng: random.Rng,
  net: Network,
  lookahead: Lookahead,
  lost_share: F64 = 0.25,
) -> Stall {
  start = random_grid(edit rng, net)
  frozen = Set.of(
    positions(net).filter(at => rng.chance(lost_share) or start.states[at].unconfirmed is not none)
  )
  stall_from(start, Goal.all[rng.below(2)], frozen, lookahead)
}

fn stall_from(start: Grid, goal: Goal, frozen: Set<Size>, lookahead: Lookahead) -> Stall {
  Stall { now: routes.plan(start, goal, frozen, lookahead).outcome(start), goal, frozen, lookahead }
}

fn Stall.holdups(self) -> List<Holdup> { explain(@now, @goal, @frozen, @lookahead) }

// Says whether any order finishes a change, once these breakers are back.
fn Stall.has_order(self, at: Size, back: [Size], max_writes: Int) -> Bool {
  allowed_orders(@now.net, @now.states, @goal, @frozen.difference(Set.of(back)), max_writes)
    .any(order => is_done(@now.net, at, order.end[at], @goal))
}

// A plan can search more than once, so the order behind a cause may be longer than the lookahead.
const long_order = 6

test "each cause agrees with trying every order, from any state and toward either goal" {
  var rng = random.new(each(0..1000))
  net = if each(true, false) { random_network(edit rng, 5) } else { tangled_network(edit rng, 5) }
  stall = random_stall(edit rng, net, rng.between(1, 4))
  Stall { now, goal, frozen, lookahead } = stall
  holdups = stall.holdups()
  expect holdups.map(holdup => holdup.breaker)
    == positions(net).filter(at => not is_done(net, at, now.states[at], goal))

  for holdup in holdups {
    at = holdup.breaker
    expect not stall.has_order(at, back: [], lookahead)
    match holdup.cause {
      :waits_for(blockers) => {
        expect blockers.all(blocker => frozen.has(blocker))
        expect stall.has_order(at, back: blockers, long_order)
      }
      :no_order(neighbors) => {
        expect not neighbors.is_empty() and neighbors.all(other => {
          net.breakers[other].feeder == at or net.breakers[at].feeder == other
        })

        // Even with every breaker back, one of the best orders leaves it unfinished.
        orders = allowed_orders(net, now.states, goal, Set(), lookahead)
        best = orders.map(order => order.score(net, goal)).min()
        expect orders.any(order => {
          order.score(net, goal) == best and not is_done(net, at, order.end[at], goal)
        })
      }
    }
  }
}

// Says whether a run could finish a change. It may take one order after another, each of them
// within the lookahead.
fn Stall.has_orders_in_a_row(self, at: Size, back: [Size]) -> Bool {
  away = @frozen.difference(Set.of(back))
  var ends: List<List<State>> = [@now.states], next = 0
  while next < ends.size {
    for order in allowed_orders(@now.net, copy ends[next], @goal, away, @lookahead) {
      if is_done(@now.net, at, order.end[at], @goal) { return true }
      ends.push_unique(order.end)
    }

    next += 1
  }

  false
}

test "the named breakers are enough for a change, and it can do without none of them" {
  var rng = random.new(each(0..4000))
  size = rng.between(3, 6)
  net = if each(true, false) {
    random_network(edit rng, size, 3)
  } else {
    tangled_network(edit rng, size)
  }

  stall = random_stall(edit rng, net, rng.between(1, 4), lost_share: 0.5)
  for holdup in stall.holdups() {
    :waits_for(blockers) = holdup.cause else continue
    expect blockers.is_sorted() and blockers.all(blocker => stall.frozen.has(blocker))
    expect stall.has_orders_in_a_row(holdup.breaker, back: blockers)
    for needed in blockers {
      others = blockers.filter(other => other != needed)
      expect others.size == blockers.size - 1
      expect not stall.has_order(holdup.breaker, back: others, stall.lookahead)
    }
  }
}

// The fewest breakers that any order needs back for a change.
fn Stall.fewest_back(self, at: Size, max_writes: Int) -> Size? {
  allowed_orders(@now.net, @now.states, @goal, Set(), max_writes)
    .filter(order => is_done(@now.net, at, order.end[at], @goal))
    .map(order => Size(@frozen.count(lost => order.writes[lost] > 0)))
    .min()
}

test "the search for repairs agrees with trying every order, and its floor is never too high" {
  var rng = random.new(each(0..1500))
  net = if each(true, false) { random_network(edit rng, 5) } else { tangled_network(edit rng, 5) }
  stall = random_stall(edit rng, net, rng.between(1, 4), lost_share: 0.5)
  Stall { now, goal, frozen, lookahead } = stall
  ideal = routes.plan(now, goal, Set(), lookahead)
  found = repairs.fewest(net, ideal, goal, frozen, lookahead)
  floors = leeway.repairs_needed(net, ideal, goal, frozen)
  for at in positions(net) {
    expect found[at].map(some_of => some_of.breakers().size) == stall.fewest_back(at, lookahead)
    if stall.fewest_back(at, long_order) is some(count) {
      expect floors[at] is some(floor) and floor <= count
    }
  }
}

test "with no limit on the lookahead, the search for names still ends, with the fewest" {
  var rng = random.new(each(0..1000))
  stall = random_stall(edit rng, random_network(edit rng, 5, 3), Int.max_value(), lost_share: 0.5)
  for holdup in stall.holdups() {
    :waits_for(blockers) = holdup.cause else continue
    expect blockers.size == stall.fewest_back(holdup.breaker, Int.max_value())
  }
}

// `top` and `hub` cross, so `hub` needs one of its temporary tables. Each of those is too fast for
// a few of the lost breakers below it, which have a fault current each.
test "of many temporary tables, the one that needs the fewest lost breakers gives the names" {
  var rng = random.new(each(0..10))
  count = 20
  clashes = List.filled_by(count, _ => Set.of(List.filled_by(4, _ => Size(2 + rng.below(count)))))
  (slow, slower) = (List.filled(count, Millis(2)), List.filled(count, Millis(3)))
  top = Entry { id: "top", old_ms: [3, 2] + slower, new_ms: [2, 3] + slower }
  var hub = Entry { id: "hub", fed_by: "top", old_ms: [2, 1] + slow, new_ms: [1, 2] + slow }
  for index, too_slow in clashes {
    hub.temporary_ms["{index}"] =
      List.filled_by(2 + count, at => if at < 2 or too_slow.has(at) { 1 } else { 2 })
  }

  net = network_of(
    [top, hub] + List.filled_by(count, index => Entry {
      id: "b{index}",
      fed_by: "hub",
      old_ms: List.filled_by(2 + count, at => if at == 2 + index { 1 } else { 0 }),
      new_ms: List.filled(2 + count, 0),
    })
  )

  frozen = Set.of(positions(net)[2..])
  :waits_for(names) =
    explain(stalled(net, frozen), :retune, frozen, 4)[0].cause else panic("no order")
  expect clashes.has(Set.of(names)) and clashes.all(other => other.size >= names.size)
}

test "without temporary tables, every breaker that's named is needed" {
  var rng = random.new(each(0..500))
  stall = random_stall(edit rng, random_network(edit rng, 8, max_temporary: 0), 4)
  for holdup in stall.holdups() {
    :waits_for(blockers) = holdup.cause else continue
    for needed in blockers {
      others = stall.frozen.keys().filter(other => other != needed)
      expect not stall.has_order(holdup.breaker, back: others, long_order)
    }
  }
}

test "the next run makes the change, whether or not the named breakers' writes had arrived" {
  var rng = random.new(each(0..1000))
  net = random_network(edit rng, 8)
  stall = random_stall(edit rng, net, 4)
  for holdup in stall.holdups() {
    :waits_for(blockers) = holdup.cause else continue
    var states = copy stall.now.states
    for at in blockers {
      states[at] = State { confirmed: [states[at].confirmed, states[at].latest()][rng.below(2)] }
    }

    still_frozen = stall.frozen.difference(Set.of(blockers))
    next = routes.plan(Grid.new(net, states), stall.goal, still_frozen, 4)
    expect next.end(holdup.breaker) == net.breakers[holdup.breaker].target(stall.goal)
  }
}

// While `far` is unreachable, `middle` can go back to its old table, which frees `top`, or stay on
// its temporary one, which frees `near`. The better order wins.
test "a change that competes with another can be held up again, and then names the next breaker" {
  temporary_ms: Map<Text, List<Millis>> = Map.of_pairs([("t", [2, 2, 2])])
  near_temporary: Map<Text, List<Millis>> = Map.of_pairs([("t", [0, 1, 1])])
  net = network_of([
    Entry { id: "top", old_ms: [3, 3, 3], new_ms: [3, 3, 2] },
    Entry { id: "middle", fed_by: "top", old_ms: [2, 1, 1], new_ms: [1, 2, 1], temporary_ms },
    Entry { id: "far", fed_by: "middle", old_ms: [1, 0, 0], new_ms: [0, 1, 0] },
    Entry {
      id: "near",
      fed_by: "middle",
      old_ms: [0, 0, 0],
      new_ms: [0, 1, 0],
      temporary_ms: near_temporary,
    },
  ])
  (far, near) = (Size(2), Size(3))
  now = Grid.new(net, [Size(0), 2, 0, 2].map(confirmed => State { confirmed }))
  expect explain(now, :retune, Set.of([far, near]), 4).last()?.cause == :waits_for([near])

  next = routes.plan(now, :retune, Set.of([far]), 4).outcome(now)
  expect next.states.map(state => state.confirmed) == [1, 0, 0, 0]
  expect explain(next, :retune, Set.of([far]), 4).last()?.cause == :waits_for([far])
}

// `top` needs `middle` off its temporary table. If `unsure` is still on old, `middle` can go back.
// But if its write arrived, a run won't undo that, and `middle` has to go on, which needs `lost`.
test "the names don't count on undoing a write that may have finished its change" {
  temporary_ms: Map<Text, List<Millis>> = Map.of_pairs([("t", [2, 2, 2])])
  net = network_of([
    Entry { id: "top", old_ms: [3, 3, 3], new_ms: [3, 3, 2] },
    Entry { id: "middle", fed_by: "top", old_ms: [2, 1, 1], new_ms: [1, 2, 1], temporary_ms },
    Entry { id: "unsure", fed_by: "middle", old_ms: [1, 0, 0], new_ms: [0, 1, 0] },
    Entry { id: "lost", fed_by: "middle", old_ms: [1, 0, 0], new_ms: [0, 1, 0] },
  ])
  (unsure, lost) = (Size(2), Size(3))
  var states = [Size(0), 2, 0, 0].map(confirmed => State { confirmed })
  states[unsure].unconfirmed = Write { setting: 1, revision: 0 }
  expect explain(Grid.new(net, states), :retune, Set.of([unsure, lost]), 4)[0].cause
    == :waits_for([unsure, lost])

  states[unsure] = State { confirmed: 1 }
  expect routes.plan(Grid.new(net, states), :retune, Set.of([lost]), 4).end(0) == 0
}

// Lists each way in which these breakers' unconfirmed writes may turn out.
fn Stall.outcomes(self, back: [Size]) -> List<Stall> {
  var mixes: List<List<State>> = [@now.states]
  for at in back {
    write = @now.states[at].unconfirmed else continue
    mixes = mixes.flat_map(mix => [mix[at].confirmed, write.setting].map(confirmed => {
      mix[..at] + [State { confirmed }] + mix[at + 1..]
    }))
  }

  mixes.map(states => {
    Stall { ..self, now: Grid.new(@now.net, states) catch _ { panic("any mix is safe") } }
  })
}

test "the named breakers are enough, whichever of their unconfirmed writes have arrived" {
  var rng = random.new(each(0..4000))
  net = tangled_network(edit rng, 5)
  goal = Goal.all[rng.below(2)]

  // As after a failed wave, many breakers have been sent their goal.
  var start = random_grid(edit rng, net)
  for at, breaker in net.breakers {
    setting = breaker.target(goal)
    if setting != start.states[at].confirmed and rng.chance(0.5) {
      _ = start.begin(at, Write { setting, revision: 0 })
    }
  }

  frozen = positions(net).filter(at => rng.chance(0.25) or start.states[at].unconfirmed is not none)
  stall = stall_from(start, goal, Set.of(frozen), rng.between(1, 4))
  for holdup in stall.holdups() {
    :waits_for(back) = holdup.cause else continue
    for outcome in stall.outcomes(back) { expect outcome.has_orders_in_a_row(holdup.breaker, back) }
  }
}

import random
import ./every_order { Order, allowed_orders }
import ./grid { Write }
import ./network { Millis, Network }
import ./network_file { Entry }
import ./samples {
  docks, example, mill, network_of, north, positions, random_grid, random_network, tangled_network,
}

fn retune(net: Network, frozen: [Size] = [], lookahead: Lookahead = 4) -> Text {
  "{plan(Grid.on_old_settings(net), :retune, Set.of(frozen), lookahead).routes}"
}

test "a temporary setting is used only where tables cross" {
  expect retune(example()) == "[[0, 1], [0, 2, 1], [0, 1], [0, 1], [0, 1], [0, 1], [0]]"
}

test "a temporary setting isn't started if it couldn't be ended" {
  expect retune(example(), [mill]) == "[[0, 1], [0], [0], [0, 1], [0, 1], [0, 1], [0]]"
}

test "a breaker that doesn't change can step aside and come back" {
  net = network_of([
    Entry { id: "a", old_ms: [4, 4], new_ms: [4, 4], temporary_ms: Map.of_pairs([("t", [9, 9])]) },
    Entry {
      id: "b",
      fed_by: "a",
      old_ms: [3, 1],
      new_ms: [1, 3],
      temporary_ms: Map.of_pairs([("t", [5, 5])]),
    },
    Entry { id: "c", fed_by: "b", old_ms: [2, 0], new_ms: [0, 2] },
  ])
  expect retune(net) == "[[0, 1, 0], [0, 2, 1], [0, 1]]"
}

test "a feeder can use one temporary setting after another" {
  temporary_ms: Map<Text, List<Millis>> = Map.of_pairs([("b", [1, 2, 2, 2]), ("a", [2, 2, 2, 1])])
  net = network_of([
    Entry { id: "top", old_ms: [2, 1, 2, 1], new_ms: [1, 2, 1, 2], temporary_ms },
    Entry { id: "a", fed_by: "top", old_ms: [1, 0, 0, 0], new_ms: [0, 1, 0, 0] },
    Entry { id: "b", fed_by: "top", old_ms: [0, 0, 1, 0], new_ms: [0, 0, 0, 1] },
  ])
  expect retune(net, lookahead: 3) == "[[0, 3, 2, 1], [0, 1], [0, 1]]"
  expect retune(net, lookahead: 2) == "[[0], [0], [0]]"
}

test "a breaker in doubt keeps its feeder on a setting that suits both of its tables" {
  var states = List.filled(7, State { confirmed: 0 })
  states[north].confirmed = 2
  states[mill].unconfirmed = Write { setting: 1, revision: 0 }
  now = Grid.new(example(), states)
  expect plan(now, each(Goal.all), Set.of([mill]), 4).routes[north] == [2]
}

test "a breaker that can't finish leaves its temporary setting if it can" {
  var states = List.filled(7, State { confirmed: 0 })
  states[north].confirmed = 2
  now = Grid.new(example(), states)
  expect plan(now, :retune, Set.of([mill, docks]), 4).routes[north] == [2, 0]
}

// Finishing changes comes before leaving a temporary table.
test "a breaker stays on its temporary setting if that lets another change finish" {
  temporary_ms: Map<Text, List<Millis>> = Map.of_pairs([("slow", [2, 2])])
  net = network_of([
    Entry { id: "top", old_ms: [2, 1], new_ms: [1, 2], temporary_ms },
    Entry { id: "frozen", fed_by: "top", old_ms: [1, 0], new_ms: [0, 1] },
    Entry { id: "free", fed_by: "top", old_ms: [1, 0], new_ms: [0, 1] },
  ])
  now = Grid.new(net, [State { confirmed: 2 }, State { confirmed: 0 }, State { confirmed: 0 }])
  expect "{plan(now, :retune, Set.of([Size(1)]), 4).routes}" == "[[2], [0], [0, 1]]"
}

test "a breaker isn't moved from one temporary setting to be left on another" {
  temporary_ms: Map<Text, List<Millis>> = Map.of_pairs([("here", [5, 1]), ("next", [4, 4])])
  net = network_of([
    Entry { id: "top", old_ms: [4, 1], new_ms: [1, 4], temporary_ms },
    Entry { id: "frozen", fed_by: "top", old_ms: [3, 0], new_ms: [0, 0] },
    Entry { id: "free", fed_by: "top", old_ms: [0, 0], new_ms: [0, 3] },
  ])
  now = Grid.new(net, [State { confirmed: 2 }, State { confirmed: 0 }, State { confirmed: 0 }])
  expect "{plan(now, :retune, Set.of([Size(1)]), 4).routes}" == "[[2, 0], [0], [0]]"
}

test "of two temporary settings, a feeder takes the one that needs fewer writes below it" {
  temporary_ms: Map<Text, List<Millis>> = Map.of_pairs([("fast", [2, 2, 1]), ("slow", [2, 2, 2])])
  aside: Map<Text, List<Millis>> = Map.of_pairs([("aside", [0, 0, 0])])
  net = network_of([
    Entry { id: "top", old_ms: [2, 1, 2], new_ms: [1, 2, 2], temporary_ms },
    Entry { id: "a", fed_by: "top", old_ms: [1, 0, 0], new_ms: [0, 1, 0] },
    Entry { id: "b", fed_by: "top", old_ms: [0, 0, 1], new_ms: [0, 0, 1], temporary_ms: aside },
  ])
  expect retune(net) == "[[0, 3, 1], [0, 1], [0]]"
}

fn Plan.as_order(self, now: Grid) -> Order {
  Order { end: @outcome(now).states, writes: @routes.map(route => route.size - 1) }
}

fn compare_with_every_order(now: Grid, goal: Goal, frozen: Set<Size>, lookahead: Lookahead) {
  net = now.net
  orders = allowed_orders(net, now.states, goal, frozen, lookahead)
  best = orders.map(order => order.score(net, goal)).min() else panic("doing nothing is allowed")

  nothing = Plan.new(now, frozen)
  once = nothing.followed_by(nothing.search(net, goal, lookahead)).as_order(now)
  expect once.is_allowed(net, now.states, goal)
  expect once.score(net, goal) == best

  // The whole plan may search again from where that ends, and so get further.
  whole = plan(now, goal, frozen, lookahead).as_order(now)
  score = whole.score(net, goal)
  expect whole.is_allowed(net, now.states, goal)
  expect frozen.all(at => whole.writes[at] == 0)
  expect (score.unfinished, score.left_on_temporary) <= (best.unfinished, best.left_on_temporary)

  // If it doesn't, no order that it searched has fewer writes.
  if (score.unfinished, score.left_on_temporary) == (best.unfinished, best.left_on_temporary) {
    depth = whole.writes.max() else 0
    expect depth <= lookahead
    for order in orders {
      if order.writes.all(count => count <= depth) { expect score <= order.score(net, goal) }
    }
  }
}

test "a retune from the old tables is as good as the best of every order" {
  var rng = random.new(each(0..300))
  net = random_network(edit rng, 5)
  frozen = Set.of(positions(net).filter(_ => rng.chance(0.15)))
  compare_with_every_order(Grid.on_old_settings(net), :retune, frozen, rng.between(1, 4))
}

test "from any safe state, toward either goal, a plan is as good as the best of every order" {
  var rng = random.new(each(0..4000))
  net = if each(true, false) { random_network(edit rng, 5) } else { tangled_network(edit rng, 5) }
  now = random_grid(edit rng, net)
  frozen = Set.of(positions(net).filter(_ => rng.chance(0.25)))
  compare_with_every_order(now, Goal.all[rng.below(2)], frozen, rng.between(1, 4))
}

test "with no limit on the lookahead, a plan still ends, and does all that any order can" {
  var rng = random.new(each(0..1000))
  net = random_network(edit rng, 5)
  now = random_grid(edit rng, net)
  frozen = Set.of(positions(net).filter(_ => rng.chance(0.25)))
  goal = Goal.all[rng.below(2)]
  score = plan(now, goal, frozen, Int.max_value()).as_order(now).score(net, goal)

  orders = allowed_orders(net, now.states, goal, frozen, Int.max_value())
  best = orders.map(order => order.score(net, goal)).min() else panic("doing nothing is allowed")
  expect (score.unfinished, score.left_on_temporary) == (best.unfinished, best.left_on_temporary)
}

test "two breakers that have to take turns, in many small steps, are planned at once" {
  steps = each(1..=10)
  var top = Entry { id: "top", old_ms: [steps + 1, 1], new_ms: [1, steps + 1] }
  var fed = Entry { id: "fed", fed_by: "top", old_ms: [steps, 0], new_ms: [0, steps] }
  for step in 0..steps {
    top.temporary_ms["{step}"] = [steps + 1 - step, step + 2]
    fed.temporary_ms["{step}"] = [steps - step, step]
  }

  found = plan(Grid.on_old_settings(network_of([top, fed])), :retune, Set(), steps + 1)
  expect found.end(0) == 1 and found.end(1) == 1
  expect found.routes.map(route => route.size - 1) == [steps + 1, steps]
}

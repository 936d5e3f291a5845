import random
import ./grid { Write }
import ./network { Millis, Network }
import ./network_file { Entry }
import ./samples {
  docks, example, keeps_margins, mill, network_of, north, positions, random_network, times_of,
}

fn retune(net: Network, frozen: [Size] = [], lookahead: Lookahead = 4) -> Text {
  "{plan(Grid.on_old_settings(net), :retune, Set.of(frozen), lookahead).routes}"
}

test "a temporary setting is used only where tables cross" {
  expect retune(example()) == "[[0, 1], [0, 2, 1], [0, 1], [0, 1], [0, 1], [0, 1], [0]]"
}

test "a temporary setting isn't started if it couldn't be ended" {
  expect retune(example(), [mill]) == "[[0, 1], [0], [0], [0, 1], [0, 1], [0, 1], [0]]"
}

test "a breaker that doesn't change can step aside and come back" {
  net = network_of([
    Entry { id: "a", old_ms: [4, 4], new_ms: [4, 4], temporary_ms: Map.of_pairs([("t", [9, 9])]) },
    Entry {
      id: "b",
      fed_by: "a",
      old_ms: [3, 1],
      new_ms: [1, 3],
      temporary_ms: Map.of_pairs([("t", [5, 5])]),
    },
    Entry { id: "c", fed_by: "b", old_ms: [2, 0], new_ms: [0, 2] },
  ])
  expect retune(net) == "[[0, 1, 0], [0, 2, 1], [0, 1]]"
}

test "a feeder can use one temporary setting after another" {
  temporary_ms: Map<Text, List<Millis>> = Map.of_pairs([("b", [1, 2, 2, 2]), ("a", [2, 2, 2, 1])])
  net = network_of([
    Entry { id: "top", old_ms: [2, 1, 2, 1], new_ms: [1, 2, 1, 2], temporary_ms },
    Entry { id: "a", fed_by: "top", old_ms: [1, 0, 0, 0], new_ms: [0, 1, 0, 0] },
    Entry { id: "b", fed_by: "top", old_ms: [0, 0, 1, 0], new_ms: [0, 0, 0, 1] },
  ])
  expect retune(net, lookahead: 3) == "[[0, 3, 2, 1], [0, 1], [0, 1]]"
  expect retune(net, lookahead: 2) == "[[0], [0], [0]]"
}

test "a breaker in doubt keeps its feeder on a setting that suits both of its tables" {
  var states = List.filled(7, State { confirmed: 0 })
  states[north].confirmed = 2
  states[mill].unconfirmed = Write { setting: 1, revision: 0 }
  now = Grid.new(example(), states)
  expect plan(now, each(Goal.all), Set.of([mill]), 4).routes[north] == [2]
}

test "a breaker that can't finish leaves its temporary setting if it can" {
  var states = List.filled(7, State { confirmed: 0 })
  states[north].confirmed = 2
  now = Grid.new(example(), states)
  expect plan(now, :retune, Set.of([mill, docks]), 4).routes[north] == [2, 0]
}

// Tries every order of single writes. Returns the most breakers that can be brought to their new
// tables with the others on their old ones.
fn most_finished(net: Network, frozen: Set<Size>, max_writes: Int) -> Int {
  all = positions(net)
  start = List.filled(net.breakers.size, Size(0))
  var most = 0, fewest_writes = Map<List<Size>, List<List<Int>>>()
  var waiting = Deque<(List<Size>, List<Int>)>()
  waiting.push_back((start, List.filled(start.size, 0)))
  while waiting.pop_front() is some((settings, writes)) {
    edit known = fewest_writes.get_or_insert(settings, [])
    if known.any(other => all.all(at => other[at] <= writes[at])) { continue }
    known.push(writes)

    if all.all(at => settings[at] == 0 or settings[at] == net.breakers[at].new_setting) {
      most = max(most, all.count(at => settings[at] == net.breakers[at].new_setting))
    }

    for at, breaker in net.breakers {
      if frozen.has(at) or writes[at] == max_writes { continue }
      for setting in 0..breaker.settings.size {
        var next = (copy settings, copy writes)
        next.0[at] = setting
        next.1[at] += 1
        if keeps_margins(net, times_of(net, next.0)) { waiting.push_back(next) }
      }
    }
  }

  most
}

test "the search finishes as many breakers as trying every order does" {
  var rng = random.new(each(0..300))
  net = random_network(edit rng, 5)
  frozen = Set.of(positions(net).filter(_ => rng.chance(0.15)))
  max_writes = rng.between(1, 4)
  now = Grid.on_old_settings(net)

  nothing = plan(now, :rollback, frozen, 1)
  once = nothing.followed_by(nothing.search(now, :retune, frozen, max_writes))
  finished = positions(net).count(at => once.end(at) == net.breakers[at].new_setting)
  expect finished == most_finished(net, frozen, max_writes)

  whole = plan(now, :retune, frozen, max_writes)
  expect positions(net).count(at => whole.end(at) == net.breakers[at].new_setting) >= finished
  for at, breaker in net.breakers {
    expect not breaker.is_temporary(whole.end(at))
    expect not frozen.has(at) or whole.routes[at] == [0]
  }
}

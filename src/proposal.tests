import random
import ./every_choice { Merit, Pick, allowed_picks, best_merit, merit }
import ./every_order { is_done }
import ./network { Millis }
import ./network_file { Entry }
import ./samples { file_of, positions, random_file }

fn planned_end(file: NetworkFile, lookahead: Lookahead) -> Grid {
  start = Grid.on_old_settings(file.to_network())
  routes.plan(start, :retune, Set(), lookahead).outcome(start)
}

fn proposed(breakers: [Entry], lookahead: Lookahead = 4) -> Text {
  file = file_of(breakers)
  offers = choose(file, planned_end(file, lookahead), lookahead)
  offers.map(offer => "{offer.id} {offer.name}").join(", ")
}

// Each breaker feeds the next, and crosses it.
fn crossing_line(allowed: [List<Candidate>]) -> List<Entry> {
  List.filled_by(allowed.size, at => {
    low = Millis(allowed.size - at)
    Entry {
      id: "b{at}",
      fed_by: if at == 0 { none } else { "b{at - 1}" },
      old_ms: [low + 1, low],
      new_ms: [low, low + 1],
      may_propose: allowed[at],
    }
  })
}

const both: List<Candidate> = [:slower, :faster]

test "a pair that crosses gets one table, and a faster one if that's allowed" {
  expect proposed(crossing_line([both, both])) == "b1 faster"
  expect proposed(crossing_line([both, [:slower]])) == "b0 slower"
  expect proposed(crossing_line([[:faster], [:slower]])) == ""
}

test "one slower table is better than two faster ones" {
  line = crossing_line([both, both])
  expect proposed(line + [Entry { ..line[1], id: "twin" }]) == "b0 slower"
}

test "tables that would each get one pair past aren't proposed if they can't work together" {
  expect proposed(crossing_line([[], both, []])) == ""
  expect proposed(crossing_line([both, both, []])) == "b0 slower, b1 slower"
}

test "an approved table is used for nothing, whatever may_propose says" {
  var line = crossing_line([both, both, []])
  line[2].temporary_ms["quick"] = [1, 1]
  expect proposed(line) == "b1 faster"
}

test "a candidate is no use with a lookahead of one write" {
  expect proposed(crossing_line([both, both]), lookahead: 1) == ""
  expect proposed(crossing_line([both, both]), lookahead: 2) == "b1 faster"
}

fn compare_with_every_choice(file: NetworkFile, lookahead: Lookahead) {
  stuck = planned_end(file, lookahead)
  to_beat = positions(stuck.net).count(at => not is_done(stuck.net, at, stuck.states[at], :retune))
  picks = choose(file, stuck, lookahead)
    .map(offer => Pick { id: offer.id, candidate: offer.candidate, times: offer.times })
  expect picks.all(pick => allowed_picks(file).has(pick))

  best = best_merit(file, lookahead)
  if best.unfinished < to_beat {
    expect merit(file, picks, lookahead) == best
  } else {
    expect picks.is_empty()
  }
}

test "a proposal is as good as the best of every choice, by every order" {
  var rng = random.new(each(0..1500))
  file = random_file(edit rng, rng.between(2, 5))
  compare_with_every_choice(file, rng.between(1, 4))
}

test "with no limit on the lookahead, a proposal still ends, and is the best there is" {
  var rng = random.new(each(0..500))
  compare_with_every_choice(random_file(edit rng, rng.between(2, 5)), Int.max_value())
}

fn with_every_candidate(file: NetworkFile) -> Network {
  var net = file.to_network()
  for offer in candidates.allowed(file) {
    at = net.breakers.find_where(breaker => breaker.id == offer.id) else panic("it's listed")
    net.add_setting(at, to_setting(offer))
  }

  net
}

// Gives each part's floor, and what a search to the full lookahead finds there.
fn floors_and_costs(file: NetworkFile) -> List<(Cost, Cost)> {
  parts.split(with_every_candidate(file)).map(part => {
    plan = Plan.new(Grid.on_old_settings(part.net), Set())
    (lowest_cost(part.net, plan), total_cost(part.net, search(part.net, plan, 4)))
  })
}

test "the floor on a proposal's cost is never too high, and is exact with no table approved" {
  var rng = random.new(each(0..500))
  var file = random_file(edit rng, rng.between(2, 30))
  for (floor, cost) in floors_and_costs(file) { expect floor <= cost }

  for edit entry in file.breakers { entry.temporary_ms.clear() }
  for (floor, cost) in floors_and_costs(file) { expect floor == cost }
}

test "the floor on a proposal's cost holds where a feeder has many tables, and many cross it" {
  var rng = random.new(each(0..40))
  var hub = Entry { id: "hub", old_ms: [2, 1, 2, 1, 2, 1, 2, 1], new_ms: [1, 2, 1, 2, 1, 2, 1, 2] }
  hub.may_propose = [:faster]
  for name in 0..6 {
    hub.temporary_ms["{name}"] = hub.old_ms.map(_ => Millis(rng.between(1, 2)))
  }

  fed = List.filled_by(40, at => Entry {
    id: "b{at}",
    fed_by: "hub",
    old_ms: hub.old_ms.map(time => Millis(if rng.chance(0.3) { time - 1 } else { 0 })),
    new_ms: hub.new_ms.map(time => Millis(if rng.chance(0.3) { time - 1 } else { 0 })),
    may_propose: both.filter(_ => rng.chance(0.8)),
  })

  for (floor, cost) in floors_and_costs(file_of([hub] + fed)) { expect floor <= cost }
}

// With two writes to an order, `top` goes by way of "for a", and in a second order by way of "for
// b". One order is enough if `a` has its faster table. The last two breakers are stuck.
fn needing_two_orders() -> List<Entry> {
  top_tables: Map<Text, List<Millis>> =
    Map.of_pairs([("for a", [3, 3, 9, 9, 2]), ("for b", [2, 3, 9, 9, 9])])
  b_tables: Map<Text, List<Millis>> = Map.of_pairs([("for c", [1, 1, 2, 2, 5])])
  var entries: List<Entry> = [
    Entry { id: "top", old_ms: [3, 2, 9, 9, 2], new_ms: [2, 3, 9, 9, 2], temporary_ms: top_tables },
    Entry { id: "a", fed_by: "top", old_ms: [2, 0, 0, 0, 0], new_ms: [0, 2, 0, 0, 0] },
    Entry {
      id: "b",
      fed_by: "top",
      old_ms: [1, 1, 2, 1, 1],
      new_ms: [1, 1, 1, 2, 1],
      temporary_ms: b_tables,
    },
    Entry { id: "c", fed_by: "b", old_ms: [0, 0, 1, 0, 0], new_ms: [0, 0, 0, 1, 0] },
    Entry { id: "x", old_ms: [2, 1, 1, 1, 1], new_ms: [1, 2, 1, 1, 1] },
    Entry { id: "y", fed_by: "x", old_ms: [1, 0, 0, 0, 0], new_ms: [0, 1, 0, 0, 0] },
  ]

  for edit entry in entries {
    entry.may_propose = if entry.id == "a" { [:faster] } else { [] }
  }

  entries
}

test "nothing is proposed if a plan gets as far by taking one order after another" {
  entries = needing_two_orders()
  expect merit(file_of(entries), [], 2).unfinished == 4
  expect best_merit(file_of(entries), 2) == Merit { unfinished: 2, tables: 1, slower: 0 }
  expect proposed(entries, lookahead: 2) == ""
}

// A plan that took two orders could do without a's table, which is proposed all the same.
test "a choice of candidates is weighed by its best single order" {
  var entries = needing_two_orders()
  entries[5].may_propose = both
  expect proposed(entries, lookahead: 2) == "a faster, y faster"
  expect proposed(entries, lookahead: 3) == "y faster"
}

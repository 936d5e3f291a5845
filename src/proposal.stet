// Chooses which candidates to propose.
//
// It gives every breaker all the candidates that it allows, and searches for routes as a plan does.
// Here a route pays for the candidates that it passes through, so the cheapest routes use the best
// choice of them.
import ./candidates { Table, is_offered }
import ./grid { Grid }
import ./leeway { Fare }
import ./network { Breaker, Candidate, Network, Setting, old_setting }
import ./network_file { NetworkFile }
import ./parts
import ./routes { Lookahead, Plan, Price, Route, Stop }

// Less is better, and an earlier field outweighs the later ones.
data Cost is Ordered { unfinished: Int, tables: Int, slower: Int }

const free = Cost { unfinished: 0, tables: 0, slower: 0 }

Cost is Price {
  fn plus(self, other: Cost) -> Cost {
    Cost {
      unfinished: @unfinished + other.unfinished,
      tables: @tables + other.tables,
      slower: @slower + other.slower,
    }
  }
}

fn Cost.new(breaker: Breaker, route: [Stop]) -> Cost {
  Cost {
    unfinished: if route.last() == breaker.new_setting { 0 } else { 1 },
    tables: Candidate.all.count(candidate => passes_through(breaker, route, candidate)),
    slower: if passes_through(breaker, route, :slower) { 1 } else { 0 },
  }
}

fn passes_through(breaker: Breaker, route: [Stop], candidate: Candidate) -> Bool {
  route.any(stop => breaker.settings[stop].candidate == candidate)
}

// Gives the best choice of tables, if it gets further than the plan that ends at `stuck` without
// any.
pub fn choose(file: NetworkFile, stuck: Grid, lookahead: Lookahead) -> List<Table> {
  claim if succeeds {
    every offer in result { is_offered(file, offer) }
  }

  var net = copy stuck.net, positions = Map<Text, Size>(), to_beat = 0
  for at, breaker in net.breakers {
    positions[breaker.id] = at
    if not stuck.states[at].is_settled_on(breaker.new_setting) { to_beat += 1 }
  }

  if to_beat == 0 { return [] }

  offers = candidates.allowed(file)
  for offer in offers {
    net.add_setting(position_of(offer, positions), to_setting(offer))
  }

  var found = List.filled(net.breakers.size, List<Stop>())
  for part in parts.split(net) {
    for index, route in cheapest_routes(part.net, lookahead) {
      found[part.positions[index]] = route
    }
  }

  if total_cost(net, found).unfinished >= to_beat { return [] }
  offers.filter(offer => {
    at = position_of(offer, positions)
    passes_through(net.breakers[at], found[at], offer.candidate)
  })
}

fn to_setting(offer: Table) -> Setting {
  Setting { name: offer.name, times: offer.times, candidate: offer.candidate }
}

fn position_of(offer: Table, positions: Map<Text, Size>) -> Size {
  positions.get(offer.id) else panic("the network has each of its file's breakers")
}

fn total_cost(net: Network, found: [Route]) -> Cost {
  var total = free
  for at, route in found { total = total.plus(Cost.new(net.breakers[at], route)) }
  total
}

fn cheapest_routes(net: Network, lookahead: Lookahead) -> List<Route> {
  plan = Plan.new(Grid.on_old_settings(net), Set())
  var found = search(net, plan, 1)
  if total_cost(net, found) == free { return found }

  // Short routes are far quicker to search, and usually enough.
  floor = lowest_cost(net, plan)
  for max_writes in 2..=lookahead {
    if total_cost(net, found) == floor { break }
    found = search(net, plan, max_writes)
  }

  found
}

// No order costs less than this, whatever the lookahead.
fn lowest_cost(net: Network, plan: Plan) -> Cost {
  leeway.lowest_total(net, plan, :retune, free, at => fares(net.breakers[at]))
}

// Has a fare for each choice of the breaker's candidates, with its change finished and without.
fn fares(breaker: Breaker) -> List<Fare<Cost>> {
  var choices: List<List<Stop>> = [[]]
  for stop, setting in breaker.settings {
    with_it = choices.map(stops => stops + [stop])
    if setting.candidate is none { choices = with_it } else { choices += with_it }
  }

  ends: List<Stop> = [breaker.new_setting, old_setting]
  ends.flat_map(end => {
    choices.map(stops => Fare { price: Cost.new(breaker, stops + [end]), stops, end })
  })
}

fn search(net: Network, plan: Plan, max_writes: Int) -> List<Route> {
  plan.links.cheapest(
    net,
    (at, route) => Cost.new(net.breakers[at], route),
    at => plan.options(net, at, :retune, max_writes),
  )
}

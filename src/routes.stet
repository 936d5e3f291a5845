// Chooses the settings that each breaker will pass through, which are its route.
//
// A breaker and its feeder can follow their routes if their writes can be interleaved without ever
// breaking the margin between them. The network has no loops, so if every such pair can, the whole
// network can. The best routes are therefore found one breaker at a time, from the far ends inward.
import ./grid { Grid, State, are_coordinated }
import ./network { Breaker, Goal, Network }
import ./reach { Matrix, Reach }

// The most writes to one breaker that a search considers.
pub type Lookahead = Int where it >= 1

// One of a breaker's settings. The number after its last setting stands for being in doubt.
pub type Stop = Size

// Where a breaker stands now, and then each setting that it's to be given.
pub type Route = List<Stop>

fn present_stop(now: Grid, at: Size) -> Stop {
  state = now.states[at]
  if state.unconfirmed is none { state.confirmed } else { now.net.breakers[at].settings.size }
}

fn states_by_stop(now: Grid, at: Size) -> List<State> {
  settled = List.filled_by(now.net.breakers[at].settings.size, confirmed => State { confirmed })
  settled + [now.states[at]]
}

// `fits[lower][a][b]` says whether lower's feeder at stop a keeps the margin with lower at stop b.
pub type Links { fits: List<Matrix> }

fn Links.new(now: Grid) -> Links {
  fits = List.filled_by(now.states.size, lower => {
    upper = now.net.breakers[lower].feeder else return List<List<Bool>>()
    states_below = states_by_stop(now, lower)
    states_by_stop(now, upper).map(above => {
      states_below.map(below => are_coordinated(now.net, upper, above, lower, below))
    })
  })

  Links { fits }
}

// Says whether two neighbors can both follow their routes to the end, in some order.
pub fn Links.can_interleave(self, one: Size, route: [Stop], other: Size, others: [Stop]) -> Bool {
  if one > other { return @can_interleave(other, others, one, route) }

  fits = @fits[other]
  if not fits[route[route.size - 1]][others[others.size - 1]] { return false }

  // How far along the lower breaker can be, with its feeder at each of its stops in turn.
  var reached = List.filled_by(others.size, position => position == 0)
  for above in route {
    var came_from_before = false
    for position, below in others {
      reached[position] = (reached[position] or came_from_before) and fits[above][below]
      came_from_before = reached[position]
    }
  }

  reached[others.size - 1]
}

// What a search keeps low. The whole network's is the sum of its breakers'.
pub trait Price: Ordered + Key + Plain { plus(self, other: Self) -> Self }

Size is Price {
  fn plus(self, other: Size) -> Size { self + other }
}

// Less is better, and an earlier field outweighs the later ones.
data Cost is Ordered { unfinished: Int, left_on_temporary: Int, writes: Int }

fn Cost.new(breaker: Breaker, route: [Stop], goal: Goal) -> Cost {
  end = route[route.size - 1]
  Cost {
    unfinished: if end == breaker.target(goal) { 0 } else { 1 },
    left_on_temporary: if breaker.is_temporary(end) { 1 } else { 0 },
    writes: route.size - 1,
  }
}

Cost is Price {
  fn plus(self, other: Cost) -> Cost {
    Cost {
      unfinished: @unfinished + other.unfinished,
      left_on_temporary: @left_on_temporary + other.left_on_temporary,
      writes: @writes + other.writes,
    }
  }
}

// What these routes leave undone, however many writes they take.
fn left_undone(net: Network, routes: [Route], goal: Goal) -> (Int, Int) {
  costs = List.filled_by(routes.size, at => Cost.new(net.breakers[at], routes[at], goal))
  (costs.sum(cost => cost.unfinished), costs.sum(cost => cost.left_on_temporary))
}

// A route, and what it costs along with the best routes below it that fit.
data Priced<P> { route: Route, cost: P }

// Lists a breaker's routes of up to `max_writes` writes. Staying where it is always counts as one.
fn list_routes(moves: Matrix, start: Stop, ends: [Bool], max_writes: Int) -> List<Route> {
  var walks: List<Route> = [[start]], next = 0
  while next < walks.size and walks[next].size <= max_writes {
    walk = walks[next]
    for setting, is_open in moves[walk[walk.size - 1]] {
      if is_open { walks.push(walk + [setting]) }
    }

    next += 1
  }

  walks.retain(walk => walk.size == 1 or ends[walk[walk.size - 1]])
  walks
}

pub type Plan {
  states: List<State>,
  pub readonly links: Links,
  pub readonly reach: Reach,
  pub readonly routes: List<Route>,
}

// A plan that writes nothing yet.
pub fn Plan.new(now: Grid, frozen: Set<Size>) -> Plan {
  starts = List.filled_by(now.states.size, at => present_stop(now, at))
  links = Links.new(now)
  reach = Reach.new(now.net, links.fits, starts, frozen)
  Plan { states: now.states, links, reach, routes: starts.map(start => [start]) }
}

// Finds routes that bring as many breakers to the goal as it can, and never move a frozen one.
pub fn plan(now: Grid, goal: Goal, frozen: Set<Size>, lookahead: Lookahead) -> Plan {
  net = now.net
  var found = Plan.new(now, frozen)
  unavoidable = left_undone(net, found.best_ends(net, goal), goal)

  // Short routes are far quicker to search, and usually enough. Where one search ends, the next
  // may get further, and each one that writes anything lowers the cost, so this ends.
  while left_undone(net, found.routes, goal) > unavoidable {
    var extended = copy found
    for max_writes in 1..=lookahead {
      extended = found.followed_by(found.search(net, goal, max_writes))
      if left_undone(net, extended.routes, goal) == unavoidable { break }
    }

    if extended.routes == found.routes { break }
    found = extended
  }

  found
}

pub fn Plan.start(self, at: Size) -> Stop { @routes[at][0] }

// Where a breaker stands once the plan has been carried out.
pub fn Plan.end(self, at: Size) -> Stop { @routes[at][@routes[at].size - 1] }

// The grid as it will be then.
pub fn Plan.outcome(self, now: Grid) -> Grid {
  states = List.filled_by(now.states.size, at => states_by_stop(now, at)[@end(at)])
  Grid.new(now.net, states) catch _ { panic("routes that interleave end safely") }
}

// Says which stops a breaker may be taken to and left on, from this one. No plan strands it on a
// temporary setting, or undoes its change, even one that's only made if a write in doubt arrived.
pub fn Plan.allowed_ends(self, net: Network, at: Size, from: Stop, goal: Goal) -> List<Bool> {
  breaker = net.breakers[at]
  (target, in_doubt) = (breaker.target(goal), breaker.settings.size)
  state = if from == in_doubt { @states[at] } else { State { confirmed: from } }
  may_be_done = state.confirmed == target or state.latest() == target
  List.filled_by(
    in_doubt + 1,
    end => end == target or not (may_be_done or breaker.is_temporary(end)),
  )
}

// Lists the routes of up to `max_writes` writes that a breaker might take in place of its own.
pub fn Plan.options(self, net: Network, at: Size, goal: Goal, max_writes: Int) -> List<Route> {
  list_routes(@reach.moves[at], @start(at), @allowed_ends(net, at, @start(at), goal), max_writes)
}

fn Plan.followed_by(self, more: [Route]) -> Plan {
  var longer = copy self
  for at, route in more { longer.routes[at].extend(route[1..]) }
  longer
}

// Finds the cheapest routes that go on from the end of this plan.
fn Plan.search(self, net: Network, goal: Goal, max_writes: Int) -> List<Route> {
  @links.cheapest(
    net,
    (at, route) => Cost.new(net.breakers[at], route, goal),
    at => {
      list_routes(@reach.moves[at], @end(at), @allowed_ends(net, at, @end(at), goal), max_writes)
    },
  )
}

// Finds the best stops to end on that haven't been ruled out, each as a route with no writes. No
// order does better, whatever the lookahead.
fn Plan.best_ends(self, net: Network, goal: Goal) -> List<Route> {
  links = Links { fits: @reach.pairs }
  links.cheapest(
    net,
    (at, route) => Cost.new(net.breakers[at], route, goal),
    at => {
      var ends: List<Route> = [[@end(at)]]
      for end, is_allowed in @allowed_ends(net, at, @end(at), goal) {
        if is_allowed and @reach.moves[at].any(row => row[end]) { ends.push([end]) }
      }

      ends
    },
  )
}

// Chooses one of each breaker's routes, so that they all interleave at the lowest cost.
pub fn Links.cheapest<P: Price>(
  self,
  net: Network,
  cost_of: fn(Size, Route) -> P,
  routes_of: fn(Size) -> List<Route>,
) -> List<Route> {
  // For each breaker, the routes that everything below it can work with, cheapest first.
  var workable = List.filled(net.breakers.size, List<Priced<P>>())
  for at in reverse 0..net.breakers.size {
    var options = routes_of(at).map(route => Priced { route, cost: cost_of(at, route) })
    for lower in net.feeds[at] {
      var kept = List<Priced<P>>()
      for option in take options {
        below = @first_to_fit(at, option.route, lower, workable[lower]) else continue
        kept.push(Priced { route: option.route, cost: option.cost.plus(below.cost) })
      }

      options = kept
    }

    options.sort_by(option => option.cost)
    workable[at] = options
  }

  var chosen = List<Route>()
  for at, breaker in net.breakers {
    best = match breaker.feeder {
      some(upper) => @first_to_fit(upper, chosen[upper], at, workable[at])?.route
      none => workable[at].first()?.route
    }

    chosen.push(best else panic("a route is only kept if one below it fits"))
  }

  chosen
}

fn Links.first_to_fit<P: Price>(
  self,
  upper: Size,
  route: [Stop],
  lower: Size,
  options: [Priced<P>],
) -> read Priced<P>? {
  options.first_where(option => @can_interleave(upper, route, lower, option.route))
}

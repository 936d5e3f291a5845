// Chooses the settings that each breaker will pass through, which are its route.
//
// A breaker and its feeder can follow their routes if their writes can be interleaved without ever
// breaking the margin between them. The network has no loops, so if every such pair can, the whole
// network can. The best routes are therefore found one breaker at a time, from the far ends inward.
import ./grid { Grid, State, are_coordinated }
import ./network { Breaker, Goal }

// The most writes to one breaker that a search considers.
pub type Lookahead = Int where it >= 1

// One of a breaker's settings. The number after its last setting stands for being in doubt.
pub type Stop = Size

// Where a breaker stands now, and then each setting that it's to be given.
pub type Route = List<Stop>

fn present_stop(now: Grid, at: Size) -> Stop {
  state = now.states[at]
  if state.unconfirmed is none { state.confirmed } else { now.net.breakers[at].settings.size }
}

fn states_by_stop(now: Grid, at: Size) -> List<State> {
  settled = List.filled_by(now.net.breakers[at].settings.size, confirmed => State { confirmed })
  settled + [now.states[at]]
}

// `fits[lower][a][b]` says whether lower's feeder at stop a keeps the margin with lower at stop b.
pub type Links { fits: List<List<List<Bool>>> }

fn Links.new(now: Grid) -> Links {
  fits = List.filled_by(now.states.size, lower => {
    upper = now.net.breakers[lower].feeder else return List<List<Bool>>()
    states_below = states_by_stop(now, lower)
    states_by_stop(now, upper).map(above => {
      states_below.map(below => are_coordinated(now.net, upper, above, lower, below))
    })
  })

  Links { fits }
}

// Says whether two neighbors can both follow their routes to the end, in some order.
pub fn Links.can_interleave(self, one: Size, route: [Stop], other: Size, others: [Stop]) -> Bool {
  if one > other { return @can_interleave(other, others, one, route) }

  fits = @fits[other]
  if not fits[route[route.size - 1]][others[others.size - 1]] { return false }

  // How far along the lower breaker can be, with its feeder at each of its stops in turn.
  var reached = List.filled_by(others.size, position => position == 0)
  for above in route {
    var came_from_before = false
    for position, below in others {
      reached[position] = (reached[position] or came_from_before) and fits[above][below]
      came_from_before = reached[position]
    }
  }

  reached[others.size - 1]
}

// Less is better, and an earlier field outweighs the later ones.
data Cost is Ordered { unfinished: Int, left_on_temporary: Int, writes: Int }

fn Cost.plus(self, other: Cost) -> Cost {
  Cost {
    unfinished: @unfinished + other.unfinished,
    left_on_temporary: @left_on_temporary + other.left_on_temporary,
    writes: @writes + other.writes,
  }
}

// A route, and what it costs along with the best routes below it that fit.
data Candidate { route: Route, cost: Cost }

// No plan strands a breaker on a temporary setting, or undoes a change that it has made.
fn may_end_on(breaker: Breaker, start: Stop, end: Stop, goal: Goal) -> Bool {
  end == breaker.target(goal) or (not breaker.is_temporary(end) and start != breaker.target(goal))
}

// Lists a breaker's routes of up to `max_writes` writes. Staying where it is always counts as one.
fn candidates(breaker: Breaker, start: Stop, goal: Goal, max_writes: Int) -> List<Candidate> {
  var walks: List<Route> = [[start]], next = 0
  while next < walks.size and walks[next].size <= max_writes {
    walk = walks[next]
    for setting in 0..breaker.settings.size {
      if setting != walk.last() { walks.push(walk + [setting]) }
    }

    next += 1
  }

  var found = List<Candidate>()
  for route in take walks {
    end = route[route.size - 1]
    if route.size > 1 and not may_end_on(breaker, start, end, goal) { continue }
    cost = Cost {
      unfinished: if end == breaker.target(goal) { 0 } else { 1 },
      left_on_temporary: if breaker.is_temporary(end) { 1 } else { 0 },
      writes: route.size - 1,
    }

    found.push(Candidate { route, cost })
  }

  found
}

pub type Plan { pub readonly links: Links, pub readonly routes: List<Route> }

// Finds routes that bring as many breakers to the goal as it can, and never move a frozen one.
pub fn plan(now: Grid, goal: Goal, frozen: Set<Size>, lookahead: Lookahead) -> Plan {
  routes: List<Route> = List.filled_by(now.states.size, at => [present_stop(now, at)])
  var found = Plan { links: Links.new(now), routes }

  // Short routes are far quicker to search, and usually enough. Where one search ends, the next
  // may get further, and each one that writes anything lowers the cost, so this ends.
  while not found.is_complete(now, goal, frozen) {
    var extended = copy found
    for max_writes in 1..=lookahead {
      extended = found.followed_by(found.search(now, goal, frozen, max_writes))
      if extended.is_complete(now, goal, frozen) { break }
    }

    if extended.routes == found.routes { break }
    found = extended
  }

  found
}

// Where a breaker stands once the plan has been carried out.
pub fn Plan.end(self, at: Size) -> Stop { @routes[at][@routes[at].size - 1] }

// The grid as it will be then.
pub fn Plan.outcome(self, now: Grid) -> Grid {
  states = List.filled_by(now.states.size, at => states_by_stop(now, at)[@end(at)])
  Grid.new(now.net, states) catch _ { panic("routes that interleave end safely") }
}

fn Plan.is_complete(self, now: Grid, goal: Goal, frozen: Set<Size>) -> Bool {
  for at, breaker in now.net.breakers {
    if @end(at) != breaker.target(goal) and not frozen.has(at) { return false }
  }

  true
}

fn Plan.followed_by(self, more: [Route]) -> Plan {
  var longer = copy self
  for at, route in more { longer.routes[at].extend(route[1..]) }
  longer
}

// Finds the cheapest routes that go on from the end of this plan.
fn Plan.search(self, now: Grid, goal: Goal, frozen: Set<Size>, max_writes: Int) -> List<Route> {
  // For each breaker, the routes that everything below it can work with, cheapest first.
  var workable = List.filled(now.states.size, List<Candidate>())
  for at, breaker in reverse now.net.breakers {
    var options = candidates(breaker, @end(at), goal, if frozen.has(at) { 0 } else { max_writes })
    for lower in now.net.feeds[at] {
      var kept = List<Candidate>()
      for option in take options {
        below = @first_to_fit(at, option.route, lower, workable[lower]) else continue
        kept.push(Candidate { route: option.route, cost: option.cost.plus(below.cost) })
      }

      options = kept
    }

    options.sort_by(option => option.cost)
    workable[at] = options
  }

  var chosen = List<Route>()
  for at, breaker in now.net.breakers {
    best = match breaker.feeder {
      some(upper) => @first_to_fit(upper, chosen[upper], at, workable[at])?.route
      none => workable[at].first()?.route
    }

    chosen.push(best else panic("a route is only kept if one below it fits"))
  }

  chosen
}

fn Plan.first_to_fit(
  self,
  upper: Size,
  route: [Stop],
  lower: Size,
  options: [Candidate],
) -> read Candidate? {
  options.first_where(option => @links.can_interleave(upper, route, lower, option.route))
}

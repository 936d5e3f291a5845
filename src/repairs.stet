// Finds the fewest frozen breakers that have to be back for a change to finish. It can do without
// none of those, since that would be fewer still.
//
// As in routes.stet, an order is a route for each breaker that interleaves with its neighbors'. So
// a route needs whatever its cheapest match needs on each side, and one search serves every change.
import ./network { Goal, Network }
import ./routes { Plan, Route }
import ./sides

// Some breakers. Many routes need the same ones, so a union shares its parts.
pub type Repairs = nobody | one(Size) | union(count: Size, Frozen<Repairs>, Frozen<Repairs>)

pub fn Repairs.count(self) -> Size {
  match self {
    :nobody => 0
    :one(_) => 1
    :union(count, _, _) => count
  }
}

// The two have no breaker in common.
fn Repairs.plus(self, other: Repairs) -> Repairs {
  if self is :nobody { return other }
  if other is :nobody { return self }
  :union(@count() + other.count(), Frozen.of(self), Frozen.of(other))
}

pub fn Repairs.breakers(self) -> List<Size> {
  var found = List<Size>(), waiting: List<Frozen<Repairs>> = [Frozen.of(self)]
  while waiting.pop() is some(part) {
    match part.value {
      :nobody => {}
      :one(at) => found.push(at)
      :union(_, one, other) => waiting.extend([one, other])
    }
  }

  found.sort()
  found
}

// What each of a breaker's routes needs, or none for a route that no repair would allow.
type Needs = List<Repairs?>

// A route that a breaker could take, once these breakers are back.
data PossibleRoute { route: Route, repairs: Repairs }

// For each breaker, gives the fewest repairs that let it end on its goal, by any order that writes
// each breaker up to `max_writes` times. `ideal` is a plan with nothing frozen.
pub fn fewest(
  net: Network,
  ideal: Plan,
  goal: Goal,
  frozen: Set<Size>,
  max_writes: Int,
) -> List<Repairs?> {
  options = List.filled_by(net.breakers.size, at => ideal.options(net, at, goal, max_writes))
  needs = sides.gather<Needs>(
    net,
    at => List.filled<Repairs?>(options[at].size, :nobody),
    (one, other) => List.filled_by(one.size, index => (try one[index]).plus(try other[index])),
    (from, known, to) => {
      possible = cheapest_first(from, options[from], known, frozen)
      options[to].map(route => {
        possible.first_where(
          next => ideal.links.can_interleave(to, route, from, next.route)
        )?.repairs
      })
    },
  )

  List.filled_by(needs.size, at => {
    target = net.breakers[at].target(goal)
    cheapest_first(at, options[at], needs[at], frozen)
      .first_where(option => option.route.last() == target)?.repairs
  })
}

// Lists the routes that are possible. A frozen breaker has to be back itself, unless it stays put.
fn cheapest_first(
  at: Size,
  options: [Route],
  needs: Needs,
  frozen: Set<Size>,
) -> List<PossibleRoute> {
  own: Repairs = if frozen.has(at) { :one(at) } else { :nobody }
  var possible = List<PossibleRoute>()
  for index, route in options {
    others = needs[index] else continue
    possible.push(PossibleRoute {
      route,
      repairs: if route.size == 1 { others } else { others.plus(own) },
    })
  }

  possible.sort_by_int(option => option.repairs.count())
  possible
}

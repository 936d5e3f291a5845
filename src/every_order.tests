// A slow model of planning, which tries every order of single writes. It follows NOTES.md, and uses
// none of the program's own checks.
import ./grid { State }
import ./network { Goal, Network }
import ./samples { is_safe_in_any_mix, positions }

// Where an order leaves each breaker, and how many times it wrote each one.
pub data Order { end: List<State>, writes: List<Int> }

pub data Score is Ordered { unfinished: Int, left_on_temporary: Int, writes: Int }

pub fn is_done(net: Network, at: Size, state: State, goal: Goal) -> Bool {
  state == State { confirmed: if goal is :retune { net.breakers[at].new_setting } else { 0 } }
}

// A breaker that's in doubt is no better off than one on a temporary table.
fn is_stranded(net: Network, at: Size, state: State) -> Bool {
  not Goal.all.any(goal => is_done(net, at, state, goal))
}

pub fn Order.score(self, net: Network, goal: Goal) -> Score {
  Score {
    unfinished: positions(net).count(at => not is_done(net, at, @end[at], goal)),
    left_on_temporary: positions(net).count(at => is_stranded(net, at, @end[at])),
    writes: @writes.sum(),
  }
}

// A breaker that's written doesn't end on a temporary table, or further from the goal than it may
// have been.
pub fn Order.is_allowed(self, net: Network, start: [State], goal: Goal) -> Bool {
  positions(net).all(at => {
    if @writes[at] == 0 or is_done(net, at, @end[at], goal) { return true }
    may_have_held = [start[at].confirmed, start[at].latest()].map(confirmed => State { confirmed })
    not is_stranded(net, at, @end[at]) and not may_have_held.any(was => is_done(net, at, was, goal))
  })
}

// Lists the safe orders that are allowed. It leaves out one that ends as another does, and writes
// no breaker less often.
pub fn allowed_orders(
  net: Network,
  start: [State],
  goal: Goal,
  frozen: Set<Size>,
  max_writes: Int,
) -> List<Order> {
  all = positions(net)
  var found = List<Order>(), fewest_writes = Map<List<Size?>, List<List<Int>>>()
  var waiting = Deque<Order>()
  waiting.push_back(Order { end: start, writes: List.filled(start.size, 0) })
  while waiting.pop_front() is some(order) {
    key = order.end.map(state => if state.unconfirmed is none {
      some(state.confirmed)
    } else {
      none
    })

    edit known = fewest_writes.get_or_insert(key, [])
    if known.any(other => all.all(at => other[at] <= order.writes[at])) { continue }
    known.push(order.writes)
    if not is_safe_in_any_mix(net, order.end) { continue }
    if order.is_allowed(net, start, goal) { found.push(order) }

    for at, breaker in net.breakers {
      if frozen.has(at) or order.writes[at] == max_writes { continue }
      for confirmed in 0..breaker.settings.size {
        var next = copy order
        next.end[at] = State { confirmed }
        next.writes[at] += 1
        waiting.push_back(next)
      }
    }
  }

  found
}

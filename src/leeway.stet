// Finds a price that no order can beat, however long it is, so that a search for a lower one can
// stop. As in reach.stet, it only asks which moves might be open, so it's occasionally too low.
import ./network { Goal, Network }
import ./reach { Matrix, cleared, explore }
import ./routes { Plan, Price, Stop }
import ./sides

// The moves that a breaker might make, and the stops that it might then end on, at this price.
data Leeway<P> { price: P, moves: Matrix, ends: List<Bool> }

// For each breaker, gives a number of repairs that it can't be taken to its goal without, or none
// if no number would do. `ideal` is a plan with nothing frozen.
pub fn repairs_needed(net: Network, ideal: Plan, goal: Goal, frozen: Set<Size>) -> List<Size?> {
  choices = sides.gather<List<Leeway<Size>>>(
    net,
    at => [unlimited(net, ideal, goal, at, Size(0))],
    (ones, others) => pooled(combined(ones, others)),
    (from, known, to) => passed_on(ideal, from, with_own(from, known, ideal, frozen), to),
  )

  List.filled_by(choices.size, at => {
    target = net.breakers[at].target(goal)
    with_own(at, choices[at], ideal, frozen)
      .filter(leeway => leeway.can_finish(ideal.start(at), target))
      .map(leeway => leeway.price)
      .min()
  })
}

// What a breaker pays if it only passes through these stops, and ends on `end`.
pub data Fare<P> { price: P, stops: List<Stop>, end: Stop }

// Gives a total that no order can beat, in a network with one source. Each route has to be covered
// by one of its breaker's fares, which costs no more than the route does.
pub fn lowest_total<P: Price>(
  net: Network,
  plan: Plan,
  goal: Goal,
  nothing: P,
  fares_of: fn(Size) -> List<Fare<P>>,
) -> P {
  choices = sides.gather<List<Leeway<P>>>(
    net,
    at => [unlimited(net, plan, goal, at, nothing)],
    (ones, others) => capped(combined(ones, others)),
    (from, known, to) => passed_on(plan, from, with_fares(plan, from, known, fares_of(from)), to),
  )

  // Each breaker sees a total for the whole network, and some can rule out more than others.
  var floor = nothing
  for at, known in choices {
    lowest = with_fares(plan, at, known, fares_of(at)).map(leeway => leeway.price).min()
    floor = max(floor, lowest else panic("every breaker can stay where it is"))
  }

  floor
}

fn unlimited<P: Price>(net: Network, plan: Plan, goal: Goal, at: Size, price: P) -> Leeway<P> {
  ends = plan.allowed_ends(net, at, plan.start(at), goal)
  Leeway { price, moves: plan.reach.moves[at], ends }
}

// What each of a breaker's choices leaves to its neighbor `to`.
fn passed_on<P: Price>(plan: Plan, from: Size, choices: [Leeway<P>], to: Size) -> List<Leeway<P>> {
  pairs = plan.reach.between(to, from)
  starts = (plan.start(to), plan.start(from))
  worth_having(choices.map(leeway => {
    (reached, moves, _) = explore(pairs, plan.reach.moves[to], leeway.moves, starts)
    Leeway {
      price: leeway.price,
      moves,
      ends: reached.map(row => both(row, leeway.ends).has(true)),
    }
  }))
}

// Takes each choice with each fare whose end it can get to.
fn with_fares<P: Price>(
  plan: Plan,
  at: Size,
  choices: [Leeway<P>],
  fares: [Fare<P>],
) -> List<Leeway<P>> {
  var paid = List<Leeway<P>>()
  for choice in choices {
    for fare in fares {
      leeway = Leeway {
        price: choice.price.plus(fare.price),
        moves: choice.moves.map(
          row => List.filled_by(row.size, to => row[to] and fare.stops.has(to))
        ),
        ends: List.filled_by(choice.ends.size, end => choice.ends[end] and end == fare.end),
      }

      if leeway.can_finish(plan.start(at), fare.end) { paid.push(leeway) }
    }
  }

  worth_having(paid)
}

// A breaker can always stay put. To do any more, a frozen one has to be back itself.
fn with_own(
  at: Size,
  choices: [Leeway<Size>],
  ideal: Plan,
  frozen: Set<Size>,
) -> List<Leeway<Size>> {
  moves = cleared(ideal.reach.moves[at])
  staying = Leeway {
    price: Size(0),
    moves,
    ends: List.filled_by(moves.size, end => end == ideal.start(at)),
  }

  own: Size = if frozen.has(at) { 1 } else { 0 }
  choices.map(leeway => Leeway { ..leeway, price: leeway.price.plus(own) }) + [staying]
}

fn combined<P: Price>(ones: [Leeway<P>], others: [Leeway<P>]) -> List<Leeway<P>> {
  worth_having(ones.flat_map(one => others.map(other => one.within(other))))
}

// What's left when two different sides have both had their say.
fn Leeway.within<P: Price>(self, other: Leeway<P>) -> Leeway<P> {
  Leeway {
    price: @price.plus(other.price),
    moves: List.filled_by(@moves.size, from => both(@moves[from], other.moves[from])),
    ends: both(@ends, other.ends),
  }
}

fn Leeway.can_finish(self, start: Stop, target: Stop) -> Bool {
  var reached: List<Stop> = [start], next = 0
  while next < reached.size {
    for to, is_open in @moves[reached[next]] {
      if is_open { reached.push_unique(to) }
    }

    next += 1
  }

  reached.has(target) and @ends[target]
}

// Drops each choice that opens nothing more than one that costs no more.
fn worth_having<P: Price>(take choices: List<Leeway<P>>) -> List<Leeway<P>> {
  var kept = List<Leeway<P>>()
  for choice in take choices {
    if kept.any(better => better.covers(choice)) { continue }
    kept.retain(worse => not choice.covers(worse))
    kept.push(choice)
  }

  kept
}

// Lost breakers that each close a different table can be combined in any number of ways.
const max_choices = 32

// If there are too many choices, lets each price open all that any choice at that price does. That
// can only lower the floor, so the search may go on longer, but finds the same price.
fn pooled<P: Price>(take choices: List<Leeway<P>>) -> List<Leeway<P>> {
  if choices.size <= max_choices { return choices }

  var pools = Map<P, Leeway<P>>()
  for choice in choices {
    pools.get_or_insert(choice.price, choice).open_all_of(choice)
  }

  worth_having(pools.values())
}

// Totals are seldom equal, so pooling by price would leave a busy feeder with too many choices.
const max_totals = 12

// Lets the last of the cheapest few choices stand for all the rest. That too only lowers the floor.
fn capped<P: Price>(take choices: List<Leeway<P>>) -> List<Leeway<P>> {
  if choices.size <= max_totals { return choices }

  choices.sort_by(choice => choice.price)
  for costlier in choices.split_off(max_totals) { choices[max_totals - 1].open_all_of(costlier) }
  choices
}

fn Leeway.open_all_of(edit self, other: Leeway<P>) {
  @moves = List.filled_by(@moves.size, from => either(@moves[from], other.moves[from]))
  @ends = either(@ends, other.ends)
}

fn Leeway.covers<P: Price>(self, other: Leeway<P>) -> Bool {
  if @price > other.price or not includes(@ends, other.ends) { return false }
  for from, row in @moves {
    if not includes(row, other.moves[from]) { return false }
  }

  true
}

fn both(one: [Bool], other: [Bool]) -> List<Bool> {
  List.filled_by(one.size, at => one[at] and other[at])
}

fn either(one: [Bool], other: [Bool]) -> List<Bool> {
  List.filled_by(one.size, at => one[at] or other[at])
}

fn includes(all: [Bool], some_of: [Bool]) -> Bool {
  for at, is_in in some_of {
    if is_in and not all[at] { return false }
  }

  true
}

// Finds how many repairs a change needs in any order, however long, so that the search for fewer
// can stop. As in reach.stet, it only asks which moves might be open, so it occasionally counts too
// few.
import ./network { Goal, Network }
import ./reach { Matrix, cleared, explore }
import ./routes { Plan, Stop }
import ./sides

// The moves that a breaker might make, and the stops that it might then end on, once this many
// frozen breakers are back.
data Leeway { repairs: Size, moves: Matrix, ends: List<Bool> }

// For each breaker, gives a number of repairs that it can't be taken to its goal without, or none
// if no number would do. `ideal` is a plan with nothing frozen.
pub fn repairs_needed(net: Network, ideal: Plan, goal: Goal, frozen: Set<Size>) -> List<Size?> {
  choices = sides.gather<List<Leeway>>(
    net,
    at => {
      ends = ideal.allowed_ends(net, at, ideal.start(at), goal)
      [Leeway { repairs: 0, moves: ideal.reach.moves[at], ends }]
    },
    (ones, others) => {
      pooled(worth_having(ones.flat_map(one => others.map(other => one.within(other)))))
    },
    (from, known, to) => {
      pairs = ideal.reach.between(to, from)
      starts = (ideal.start(to), ideal.start(from))
      worth_having(with_own(from, known, ideal, frozen).map(leeway => {
        (reached, moves, _) = explore(pairs, ideal.reach.moves[to], leeway.moves, starts)
        Leeway {
          repairs: leeway.repairs,
          moves,
          ends: reached.map(row => both(row, leeway.ends).has(true)),
        }
      }))
    },
  )

  List.filled_by(choices.size, at => {
    target = net.breakers[at].target(goal)
    with_own(at, choices[at], ideal, frozen)
      .filter(leeway => leeway.can_finish(ideal.start(at), target))
      .map(leeway => leeway.repairs)
      .min()
  })
}

// A breaker can always stay put. To do any more, a frozen one has to be back itself.
fn with_own(at: Size, choices: [Leeway], ideal: Plan, frozen: Set<Size>) -> List<Leeway> {
  moves = cleared(ideal.reach.moves[at])
  staying = Leeway {
    repairs: 0,
    moves,
    ends: List.filled_by(moves.size, end => end == ideal.start(at)),
  }

  own = if frozen.has(at) { 1 } else { 0 }
  choices.map(leeway => Leeway { ..leeway, repairs: leeway.repairs + own }) + [staying]
}

// What's left when two different sides have both had their say.
fn Leeway.within(self, other: Leeway) -> Leeway {
  Leeway {
    repairs: @repairs + other.repairs,
    moves: List.filled_by(@moves.size, from => both(@moves[from], other.moves[from])),
    ends: both(@ends, other.ends),
  }
}

fn Leeway.can_finish(self, start: Stop, target: Stop) -> Bool {
  var reached: List<Stop> = [start], next = 0
  while next < reached.size {
    for to, is_open in @moves[reached[next]] {
      if is_open { reached.push_unique(to) }
    }

    next += 1
  }

  reached.has(target) and @ends[target]
}

// Drops each choice that opens nothing more than one that needs no more repairs.
fn worth_having(take choices: List<Leeway>) -> List<Leeway> {
  var kept = List<Leeway>()
  for choice in take choices {
    if kept.any(better => better.covers(choice)) { continue }
    kept.retain(worse => not choice.covers(worse))
    kept.push(choice)
  }

  kept
}

// Lost breakers that each close a different table can be combined in any number of ways.
const max_choices = 32

// If there are too many choices, lets each number of repairs open all that any choice of that many
// does. That can only lower a count, so the search may go on longer, but finds the same number.
fn pooled(take choices: List<Leeway>) -> List<Leeway> {
  if choices.size <= max_choices { return choices }

  var pools = Map<Size, Leeway>()
  for choice in choices {
    edit pool = pools.get_or_insert(choice.repairs, choice)
    pool.moves =
      List.filled_by(pool.moves.size, from => either(pool.moves[from], choice.moves[from]))
    pool.ends = either(pool.ends, choice.ends)
  }

  worth_having(pools.values())
}

fn Leeway.covers(self, other: Leeway) -> Bool {
  if @repairs > other.repairs or not includes(@ends, other.ends) { return false }
  for from, row in @moves {
    if not includes(row, other.moves[from]) { return false }
  }

  true
}

fn both(one: [Bool], other: [Bool]) -> List<Bool> {
  List.filled_by(one.size, at => one[at] and other[at])
}

fn either(one: [Bool], other: [Bool]) -> List<Bool> {
  List.filled_by(one.size, at => one[at] or other[at])
}

fn includes(all: [Bool], some_of: [Bool]) -> Bool {
  for at, is_in in some_of {
    if is_in and not all[at] { return false }
  }

  true
}

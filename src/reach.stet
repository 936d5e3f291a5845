// Rules out what no order can do, however long it is, so that a search needn't look for it.
//
// It follows each breaker and its feeder as a pair, and drops the writes that the two never get to
// make. That limits their other neighbors in turn. What's left includes all that's possible, and
// occasionally more, since two neighbors may each need a breaker to take a different route.
import ./network { Network }
import ./routes { Stop }

// Has an answer for each two stops.
pub type Matrix = List<List<Bool>>

pub type Reach {
  // `pairs[lower][a][b]` says whether lower's feeder might ever be at a while lower is at b.
  pub readonly pairs: List<Matrix>,

  // `moves[at][a][b]` says whether the breaker might ever be taken from a to b.
  pub readonly moves: List<Matrix>,
}

// `fits` has the pairs of stops that keep the margin.
pub fn Reach.new(net: Network, fits: [Matrix], starts: [Stop], frozen: Set<Size>) -> Reach {
  moves = List.filled_by(starts.size, at => {
    count = net.breakers[at].settings.size
    List.filled_by(
      count + 1,
      from => List.filled_by(count, to => to != from and not frozen.has(at)),
    )
  })

  var reach = Reach { pairs: fits, moves }
  loop {
    before = copy reach.moves
    for lower in reverse 0..starts.size { reach.narrow(net, starts, lower) }
    for lower in 0..starts.size { reach.narrow(net, starts, lower) }
    if reach.moves == before { return reach }
  }
}

// Keeps only what a breaker and its feeder can get to from where they start.
fn Reach.narrow(edit self, net: Network, starts: [Stop], lower: Size) {
  upper = net.breakers[lower].feeder else return
  (@pairs[lower], @moves[upper], @moves[lower]) =
    explore(@pairs[lower], @moves[upper], @moves[lower], (starts[upper], starts[lower]))
}

// Follows two neighbors from their starts, through the pairs of stops and the moves that are open.
// Returns the pairs that they get to, and the moves that each one gets to make.
pub fn explore(
  pairs: Matrix,
  moves: Matrix,
  other_moves: Matrix,
  starts: (Stop, Stop),
) -> (Matrix, Matrix, Matrix) {
  var reached = cleared(pairs), made = cleared(moves), other_made = cleared(other_moves)
  var waiting: List<(Stop, Stop)> = [starts]
  while waiting.pop() is some((stop, other)) {
    if reached[stop][other] { continue }
    reached[stop][other] = true
    for next, is_open in moves[stop] {
      if not is_open or not pairs[next][other] { continue }
      made[stop][next] = true
      waiting.push((next, other))
    }

    for next, is_open in other_moves[other] {
      if not is_open or not pairs[stop][next] { continue }
      other_made[other][next] = true
      waiting.push((stop, next))
    }
  }

  (reached, made, other_made)
}

// `result[a][b]` says whether a breaker might ever be at a while its neighbor is at b.
pub fn Reach.between(self, at: Size, neighbor: Size) -> Matrix {
  if at < neighbor { return @pairs[neighbor] }
  List.filled_by(@moves[at].size, stop => @pairs[at].map(row => row[stop]))
}

pub fn cleared(matrix: Matrix) -> Matrix { matrix.map(row => List.filled(row.size, false)) }

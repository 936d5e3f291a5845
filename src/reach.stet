// Rules out what no order can do, however long it is, so that a search needn't look for it.
//
// It follows each breaker and its feeder as a pair, and drops the writes that the two never get to
// make. That limits their other neighbors in turn. What's left includes all that's possible, and
// occasionally more, since two neighbors may each need a breaker to take a different route.
import ./network { Network }
import ./routes { Stop }

// Has an answer for each two stops.
pub type Matrix = List<List<Bool>>

pub type Reach {
  // `pairs[lower][a][b]` says whether lower's feeder might ever be at a while lower is at b.
  pub readonly pairs: List<Matrix>,

  // `moves[at][a][b]` says whether the breaker might ever be taken from a to b.
  pub readonly moves: List<Matrix>,
}

// `fits` has the pairs of stops that keep the margin.
pub fn Reach.new(net: Network, fits: [Matrix], starts: [Stop], frozen: Set<Size>) -> Reach {
  moves = List.filled_by(starts.size, at => {
    count = net.breakers[at].settings.size
    List.filled_by(
      count + 1,
      from => List.filled_by(count, to => to != from and not frozen.has(at)),
    )
  })

  var reach = Reach { pairs: fits, moves }
  loop {
    before = copy reach.moves
    for lower in reverse 0..starts.size { reach.narrow(net, starts, lower) }
    for lower in 0..starts.size { reach.narrow(net, starts, lower) }
    if reach.moves == before { return reach }
  }
}

// Keeps only what a breaker and its feeder can get to from where they start.
fn Reach.narrow(edit self, net: Network, starts: [Stop], lower: Size) {
  upper = net.breakers[lower].feeder else return
  var reached = cleared(@pairs[lower])
  var upper_moves = cleared(@moves[upper]), lower_moves = cleared(@moves[lower])
  var waiting: List<(Stop, Stop)> = [(starts[upper], starts[lower])]
  while waiting.pop() is some((above, below)) {
    if reached[above][below] { continue }
    reached[above][below] = true
    for next, is_open in @moves[upper][above] {
      if not is_open or not @pairs[lower][next][below] { continue }
      upper_moves[above][next] = true
      waiting.push((next, below))
    }

    for next, is_open in @moves[lower][below] {
      if not is_open or not @pairs[lower][above][next] { continue }
      lower_moves[below][next] = true
      waiting.push((above, next))
    }
  }

  @pairs[lower] = reached
  @moves[upper] = upper_moves
  @moves[lower] = lower_moves
}

fn cleared(matrix: Matrix) -> Matrix { matrix.map(row => List.filled(row.size, false)) }

// A breaker and one that it feeds cross if neither can be on new while the other is on old.
import ./grid { Grid }
import ./network { Millis, Network, old_setting }

// How far two tables are from keeping the margin, at one of the fault currents. A stray table can
// have any times, so that may be more than an Int holds.
pub data Shortfall { ms: i128, current: Size }

// Each shortfall is the largest that there would be if that breaker changed first.
pub data Crossing { upper: Size, lower: Size, upper_first: Shortfall, lower_first: Shortfall }

// Lists the pairs that cross and aren't yet on their new tables, in the order of the lower
// breakers.
pub fn unfinished(now: Grid) -> List<Crossing> {
  net = now.net
  var found = List<Crossing>()
  for lower, breaker in net.breakers {
    upper = breaker.feeder else continue

    // Of two that cross, neither ends a plan on its new table without the other.
    if now.states[lower].is_settled_on(breaker.new_setting) { continue }

    upper_new = net.times(upper, net.breakers[upper].new_setting)
    lower_new = net.times(lower, breaker.new_setting)
    upper_first = largest_shortfall(net, upper_new, net.times(lower, old_setting)) else continue
    lower_first = largest_shortfall(net, net.times(upper, old_setting), lower_new) else continue
    found.push(Crossing { upper, lower, upper_first, lower_first })
  }

  found
}

// Gives the first current that has it, or none if the two tables keep the margin.
pub fn largest_shortfall(net: Network, upper: [Millis], lower: [Millis]) -> Shortfall? {
  require upper.size == net.currents.size and lower.size == net.currents.size
  claim (result is none) == every at in 0..upper.size { upper[at] >= lower[at] + net.margin }
  claim if result is some(Shortfall { ms, current }) {
    current < upper.size
      and upper[current] + ms == lower[current] + net.margin
      and every at in 0..upper.size { upper[at] + ms >= lower[at] + net.margin }
      and every at in 0..current { upper[at] + ms > lower[at] + net.margin }
  }

  var largest = Shortfall { ms: 0, current: 0 }
  for current in 0..upper.size {
    ms = i128(lower[current]) + net.margin - upper[current]
    if ms > largest.ms { largest = Shortfall { ms, current } }
  }

  if largest.ms > 0 { largest } else { none }
}

// A breaker and one that it feeds cross if neither can be on new while the other is on old.
import ./grid { Grid }
import ./network { Shortfall, old_setting }

// Each shortfall is the largest that there would be if that breaker changed first.
pub data Crossing { upper: Size, lower: Size, upper_first: Shortfall, lower_first: Shortfall }

// Lists the pairs that cross and aren't yet on their new tables, in the order of the lower
// breakers.
pub fn unfinished(now: Grid) -> List<Crossing> {
  net = now.net
  var found = List<Crossing>()
  for lower, breaker in net.breakers {
    upper = breaker.feeder else continue

    // Of two that cross, neither ends a plan on its new table without the other.
    if now.states[lower].is_settled_on(breaker.new_setting) { continue }

    upper_new = net.times(upper, net.breakers[upper].new_setting)
    lower_new = net.times(lower, breaker.new_setting)
    upper_first = net.largest_shortfall(upper_new, net.times(lower, old_setting)) else continue
    lower_first = net.largest_shortfall(net.times(upper, old_setting), lower_new) else continue
    found.push(Crossing { upper, lower, upper_first, lower_first })
  }

  found
}

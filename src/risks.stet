// Finds the margins that stray tables may be breaking.
import ./grid { Grid }
import ./network { Millis, Shortfall }

// The shortfall is the greatest that the two may have, at the first current that has it.
pub data Risk { upper: Size, lower: Size, shortfall: Shortfall }

// Lists each feeder and fed breaker that may miss the margin, in the order of the lower breakers.
pub fn find(now: Grid) -> List<Risk> {
  // A grid keeps the margins on the tables that it expects.
  if not now.has_stray() { return [] }

  var found = List<Risk>()
  for lower, breaker in now.net.breakers {
    upper = breaker.feeder else continue
    shortfalls = tables_to_compare(now, upper).flat_map(above => {
      tables_to_compare(now, lower).filter_map(below => now.net.largest_shortfall(above, below))
    })

    shortfall = shortfalls.min_by(short => (-short.ms, short.current)) else continue
    found.push(Risk { upper, lower, shortfall })
  }

  found
}

// A stray table with the wrong number of times can't be compared with any other.
fn tables_to_compare(now: Grid, at: Size) -> List<List<Millis>> {
  match now.states[at].stray {
    some(times) => if times.size == now.net.currents.size { [copy times] } else { [] }
    none => now.expected_tables(at).map(times => copy times)
  }
}

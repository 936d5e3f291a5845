// Splits a network wherever a breaker and its feeder keep the margin on any of their settings. No
// write in one part can get in the way of another, so each can be searched only as far as it needs.
import ./network { Breaker, Network }

// A network with one source, and the positions that its breakers have in the whole.
pub data Part { net: Network, positions: List<Size> }

pub fn split(whole: Network) -> List<Part> {
  // For each breaker, its part and its position there.
  var parts = List<Part>(), places = List<(Size, Size)>()
  for at, breaker in whole.breakers {
    invariant every part in parts {
      every placed in part.net.breakers {
        any earlier in 0..at { whole.breakers[earlier].id == placed.id }
      }
    }

    var index = parts.size, feeder: Size? = none
    if breaker.feeder is some(upper) and can_clash(whole, whole.breakers[upper], breaker) {
      index = places[upper].0
      feeder = places[upper].1
    } else {
      parts.push(Part { net: Network.new(whole.margin, whole.currents), positions: [] })
    }

    places.push((index, parts[index].positions.size))
    parts[index].positions.push(at)

    // allow(slow-guard): it only goes over this breaker's own tables.
    parts[index].net.add(Breaker { ..breaker, feeder })
  }

  parts
}

fn can_clash(net: Network, upper: Breaker, lower: Breaker) -> Bool {
  upper.settings.any(above => {
    lower.settings.any(below => net.find_clash(above.times, below.times) is not none)
  })
}

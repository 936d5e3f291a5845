// The network has no loops, so each of a breaker's neighbors leads to a side of it that shares no
// breaker with the others. This works out what every breaker's sides ask of it, in two passes.
import ./network { Network }

// Gives each breaker the demands of all its sides together.
// - `free(at)` asks nothing of a breaker.
// - `join(one, other)` asks both things of it.
// - `pass_on(from, demands, to)` is what a side asks of `to`, given what the rest of that side asks
//   of its neighbor `from`.
pub fn gather<T: Copy + Owned>(
  net: Network,
  free: fn(Size) -> T,
  join: fn(T, T) -> T,
  pass_on: fn(Size, T, Size) -> T,
) -> List<T> {
  // For each breaker, what it and all below it ask of its feeder.
  var upward = List.filled<T?>(net.breakers.size, none)
  for at, breaker in reverse net.breakers {
    upper = breaker.feeder else continue
    var demands = free(at)
    for lower in net.feeds[at] {
      demands = join(demands, upward[lower] else panic("a breaker comes after its feeder"))
    }

    upward[at] = pass_on(at, demands, upper)
  }

  // A feeder puts its demands here before the breaker's turn, when those from below are added.
  var gathered = List.filled_by(net.breakers.size, at => free(at))
  for at, fed in net.feeds {
    asked = fed.map(lower => upward[lower].take() else panic("each breaker has one feeder"))
    var later: List<T> = [free(at)]
    for demands in reverse asked { later.push(join(demands, later[later.size - 1])) }

    for index, lower in fed {
      gathered[lower] = pass_on(at, join(gathered[at], later[fed.size - 1 - index]), lower)
      gathered[at] = join(gathered[at], asked[index])
    }
  }

  gathered
}

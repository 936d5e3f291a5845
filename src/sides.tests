import random
import ./samples { positions, random_network }

fn source_of(net: Network, at: Size) -> Size {
  upper = net.breakers[at].feeder else return at
  source_of(net, upper)
}

test "a breaker hears once from each other one that it's joined to, by way of neighbors" {
  var rng = random.new(each(0..200))
  net = random_network(edit rng, rng.between(1, 12))
  heard = gather<List<Size>>(
    net,
    _ => [],
    (one, other) => one + other,
    (from, names, to) => {
      expect net.neighbors(from).has(to)
      names + [from]
    },
  )

  for at, names in heard {
    expect names.sorted()
      == positions(net).filter(other => other != at and source_of(net, other) == source_of(net, at))
  }
}

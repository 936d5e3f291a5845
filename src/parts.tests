import ./network_file { Entry }
import ./samples { network_of }

test "neighbors share a part if any two of their settings clash, even temporary ones" {
  net = network_of([
    Entry { id: "top", old_ms: [9], new_ms: [7] },
    Entry { id: "clear", fed_by: "top", old_ms: [6], new_ms: [4] },
    Entry { id: "below", fed_by: "clear", old_ms: [4], new_ms: [3] },
    Entry {
      id: "aside",
      fed_by: "top",
      old_ms: [1],
      new_ms: [1],
      temporary_ms: Map.of_pairs([("t", [7])]),
    },
    Entry { id: "island", old_ms: [1], new_ms: [2] },
  ])

  parts = split(net)
  expect "{parts.map(part => copy part.positions)}" == "[[0, 3], [1, 2], [4]]"
  expect parts[0].net.breakers == [copy net.breakers[0], copy net.breakers[3]]
  expect parts[1].net.breakers
    == [Breaker { ..net.breakers[1], feeder: none }, Breaker { ..net.breakers[2], feeder: 0 }]
}

fn offers(breakers: [Entry]) -> List<Text> {
  file = NetworkFile { margin_ms: 1, fault_currents_amps: [1, 2, 3], breakers }
  allowed(file).map(offer => "{offer.id} {offer.name} {offer.times}")
}

fn mill() -> Entry { Entry { id: "mill", old_ms: [9, 5, 1], new_ms: [7, 5, 3] } }

test "slower has the longer time at each current, and faster the shorter" {
  expect offers([mill()]) == ["mill slower [9, 5, 3]", "mill faster [7, 5, 1]"]
}

test "a breaker only has the candidates that it allows" {
  expect offers([Entry { ..mill(), may_propose: [] }]).is_empty()
  expect offers([Entry { ..mill(), may_propose: [:slower] }]) == ["mill slower [9, 5, 3]"]
  expect offers([Entry { ..mill(), may_propose: [:faster, :faster] }]) == ["mill faster [7, 5, 1]"]
}

test "a feeder's tables come first, and slower before faster, however they're listed" {
  top = Entry { id: "top", old_ms: [10, 9, 8], new_ms: [8, 9, 10], may_propose: [:faster, :slower] }
  expect offers([Entry { ..mill(), fed_by: "top", may_propose: [:slower] }, top])
    == ["top slower [10, 9, 10]", "top faster [8, 9, 8]", "mill slower [9, 5, 3]"]
}

test "a table takes the first free name, even past one that only repeats the old table" {
  var entry = mill()
  for name in ["slower", "slower-2", "slower-4", "faster-2"] {
    entry.temporary_ms[name] = entry.old_ms
  }

  expect offers([entry]) == ["mill slower-3 [9, 5, 3]", "mill faster [7, 5, 1]"]
  entry.temporary_ms["faster"] = [0, 0, 0]
  expect offers([entry])[1] == "mill faster-3 [7, 5, 1]"
}

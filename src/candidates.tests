import random
import ./samples { random_file }

fn offers(breakers: [Entry]) -> List<Text> {
  file = NetworkFile { margin_ms: 1, fault_currents_amps: [1, 2, 3], breakers }
  allowed(file).map(offer => "{offer.id} {offer.name} {offer.times}")
}

fn mill() -> Entry { Entry { id: "mill", old_ms: [9, 5, 1], new_ms: [7, 5, 3] } }

test "slower has the longer time at each current, and faster the shorter" {
  expect offers([mill()]) == ["mill slower [9, 5, 3]", "mill faster [7, 5, 1]"]
}

test "a breaker only has the candidates that it allows" {
  expect offers([Entry { ..mill(), may_propose: [] }]).is_empty()
  expect offers([Entry { ..mill(), may_propose: [:slower] }]) == ["mill slower [9, 5, 3]"]
  expect offers([Entry { ..mill(), may_propose: [:faster, :faster] }]) == ["mill faster [7, 5, 1]"]
}

test "a feeder's tables come first, and slower before faster, however they're listed" {
  top = Entry { id: "top", old_ms: [10, 9, 8], new_ms: [8, 9, 10], may_propose: [:faster, :slower] }
  expect offers([Entry { ..mill(), fed_by: "top", may_propose: [:slower] }, top])
    == ["top slower [10, 9, 10]", "top faster [8, 9, 8]", "mill slower [9, 5, 3]"]
}

test "a table takes the first free name, even past one that only repeats the old table" {
  var entry = mill()
  for name in ["slower", "slower-2", "slower-4", "faster-2"] {
    entry.temporary_ms[name] = entry.old_ms
  }

  expect offers([entry]) == ["mill slower-3 [9, 5, 3]", "mill faster [7, 5, 1]"]
  entry.temporary_ms["faster"] = [0, 0, 0]
  expect offers([entry])[1] == "mill faster-3 [7, 5, 1]"
}

fn copy_with_every_table(source: [u8]) -> Text {
  add_to_copy(source, allowed(json.decode_strict<NetworkFile>(source)))
}

test "a copy has the tables after each breaker's own, and all else as it was" {
  source = """
    \{"breakers": [
      \{"may_propose": ["faster"], "new_ms": [0, 1], "old_ms": [1, 0], "id": "é", "fed_by": "top"},
      \{"id": "top", "fed_by": null, "temporary_ms": \{"z": [2, 1], "slower": [9, 9]},
        "old_ms": [2, 1], "new_ms": [1, 2]},
      \{"id": "alone", "old_ms": [1, 0], "new_ms": [0, 1], "may_propose": []}],
    "fault_currents_amps": [9, 3], "margin_ms": 1}
    """
  expected = """
    \{"breakers": [
      \{"may_propose": ["faster"], "new_ms": [0, 1], "old_ms": [1, 0], "id": "é", "fed_by": "top",
        "temporary_ms": \{"faster": [0, 0]}},
      \{"id": "top", "fed_by": null,
        "temporary_ms": \{"z": [2, 1], "slower": [9, 9], "slower-2": [2, 2], "faster": [1, 1]},
        "old_ms": [2, 1], "new_ms": [1, 2]},
      \{"id": "alone", "old_ms": [1, 0], "new_ms": [0, 1], "may_propose": []}],
    "fault_currents_amps": [9, 3], "margin_ms": 1}
    """
  byte_order_mark = each("", "\u{feff}")
  expect json.parse(copy_with_every_table(byte_order_mark + source)).tree()
    == json.parse(expected).tree()
  expect json.parse(add_to_copy(source, [])).tree() == json.parse(source).tree()
}

test "a copy reads back as the same network, and no breaker loses a setting" {
  var rng = random.new(each(0..200))
  file = random_file(edit rng, 6)
  (was, now) = (file.to_network(), network_file.parse(copy_with_every_table(json.encode(file))))
  expect now.margin == was.margin and now.currents == was.currents and now.feeds == was.feeds
  for at, breaker in was.breakers {
    var own = copy now.breakers[at]
    own.settings.truncate(breaker.settings.size)
    expect own == breaker
  }
}

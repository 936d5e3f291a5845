import ./samples { example, example_json }

// Says why the example is refused once `from` has been replaced in it.
fn refusal(from: Str, to: Str) -> Text {
  _ = parse(example_json.replace(from, to)) catch e { return e.message }
  "accepted"
}

test "a breaker is put after its feeder, wherever it's listed" {
  net = parse(`
    {"margin_ms": 1, "fault_currents_amps": [5], "breakers": [
      {"id": "leaf", "fed_by": "top", "old_ms": [0], "new_ms": [1]},
      {"id": "top", "old_ms": [1], "new_ms": [2]},
      {"id": "island", "old_ms": [1], "new_ms": [1]}]}
    `)
  expect net.breakers.map(breaker => breaker.id).join(" ") == "top leaf island"
  expect net.breakers[1].feeder == 0 and "{net.feeds}" == "[[1], [], []]"
}

test "tables with the same times are one setting" {
  net = parse(example_json.replace("[1400, 700, 500]", "[1000, 700, 500]"))
  expect net.breakers[1].settings.size == 2
  expect net.breakers[6].settings.size == 1 and net.breakers[6].new_setting == 0
}

test "exactly the margin is enough, and a millisecond less isn't" {
  expect refusal("[1200, 400, 100]", "[1200, 500, 100]") == "accepted"
  expect refusal("[1200, 400, 100]", "[1200, 501, 100]")
    == "the old tables break the 200 ms margin at 4000 A: north opens in 700 ms, and feeds mill, "
      + "which opens in 501 ms"
  expect refusal("[800, 400, 300]", "[800, 400, 9223372036854775807]")
    .starts_with("the new tables break the 200 ms margin at 12000 A")
}

test "a network has to branch from its sources" {
  expect refusal(`"id": "mill"`, `"id": "docks"`) == "docks is listed twice"
  expect refusal(`"id": "south"`, `"id": "west"`) == "clinic is fed by south, which isn't listed"
  expect refusal(`"id": "intake",`, `"id": "intake", "fed_by": "mill",`)
    == "the breakers that feed intake form a loop"
  expect refusal(`"mill", "fed_by": "north"`, `"mill", "fed_by": "mill"`)
    == "the breakers that feed mill form a loop"
}

test "each table has one time for each fault current" {
  expect refusal("[1000, 4000, 12000]", "[]") == "no fault currents are listed"
  expect refusal("[1000, 4000, 12000]", "[1000, 4000, 1000]") == "a fault current is listed twice"
  expect refusal("[1400, 700, 500]", "[1400, 700]")
    == "the temporary slow table of north needs one time for each fault current"
}

test "a bad number, name or field is refused" {
  expect refusal(`"margin_ms": 200`, each(`"margin_ms": 0`, `"margin_ms": 0.5`))
    .contains("margin_ms")
  expect refusal("[600, 300, 80]", "[600, 300, -1]").contains("breakers[3].old_ms[2]")
  expect refusal(`"school"`, each(`" "`, `"a\nb"`)).contains("breakers[3].id")
  expect refusal(`"slow"`, `""`) == "north has a temporary table with a blank or unprintable name"
  expect refusal("fed_by", "fedby").contains("fedby")
}

test "may_propose lists slower, faster, both or neither" {
  north = `"id": "north",`
  allowed = each(`[]`, `["slower"]`, `["faster"]`, `["faster", "slower"]`, `["faster", "faster"]`)
  expect parse(example_json.replace(north, north + `"may_propose": ` + allowed + ",")) == example()
}

test "anything else in may_propose is refused, by the field's name" {
  north = `"id": "north",`
  other = each(`["faster", "quicker"]`, `["Slower"]`, `[""]`, `[0]`, `[null]`, `"faster"`, `null`)
  expect refusal(north, north + `"may_propose": ` + other + ",").contains("breakers[1].may_propose")
}

test "a damaged file is read or refused" (position: u16, byte: u8?) {
  var source = copy example_json
  at = Int(position) % source.size
  if byte is some(value) { source[at] = value } else { source.truncate(at) }
  _ = parse(source) catch e { expect not e.message.is_empty() }
}

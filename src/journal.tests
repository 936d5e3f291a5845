import random
import ./network_file
import ./samples { docks, example, example_json, north, random_network }

test "the journal reads back as it was saved" {
  var rng = random.new(each(0..100))
  net = random_network(edit rng, 6)
  var now = Grid.on_old_settings(net)
  for _ in 0..20 {
    at = rng.below(6)
    setting = rng.below(net.breakers[at].settings.size)
    if rng.chance(0.5) {
      _ = now.begin(at, Write { setting, revision: rng.below(3) })
    } else {
      now.observe(at, grid.Reading { revision: rng.below(3), times: net.times(at, setting) })
    }

    expect decode(encode(now), net).states == now.states
  }
}

// Saves the example partway through, and reads that for the example with `from` replaced.
fn reread(from: Str, to: Str) -> Text {
  var now = Grid.on_old_settings(example())
  expect now.begin(north, Write { setting: 2, revision: 0 })
  expect now.begin(docks, Write { setting: 1, revision: 0 })
  edited = network_file.parse(example_json.replace(from, to))
  read = decode(encode(now), edited) catch e { return e.message }
  edited.breakers[north].settings[read.states[north].latest()].name
}

test "a table is known by its times, however the network lists it" {
  expect reread(`"slow":`, `"other": [1, 2, 3], "renamed":`) == "temporary renamed"
}

test "a network that doesn't match the site is refused" {
  expect reread("12000", "12001") == "the site was set up with other fault currents"
  expect reread(`"clinic"`, `"ward"`) == "the network leaves out the site's clinic"
  expect reread(`"breakers": [`, `"breakers": [{"id": "x", "old_ms": [1,1,1], "new_ms": [1,1,1]},`)
    == "the site has no x"
  expect reread("[1400, 700, 500]", "[1400, 700, 501]")
    == "north may hold [1400, 700, 500], which the network doesn't list for it"
}

test "a state that the edited network makes unsafe is refused" {
  rewired = example_json.replace(`"mill", "fed_by": "north"`, `"mill", "fed_by": "south"`)
  var now = Grid.on_old_settings(network_file.parse(rewired))
  expect now.begin(north, Write { setting: 1, revision: 0 })
  expect decode(encode(now), example()) fails Unusable {
    message: "the tables that north and mill may hold don't keep this network's margin",
  }
}

test "a damaged journal is refused" {
  expect decode(each("", "\{}", "[1]"), example()) fails Unusable { .. }
}

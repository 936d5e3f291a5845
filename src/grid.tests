import ./samples { docks, example, mill, north, school, south }

const to_new = Write { setting: 1, revision: 7 }

fn Grid.read_back(edit self, at: Size, setting: Size, revision: Revision) {
  @observe(at, Reading { revision, times: @net.times(at, setting) })
}

test "a write is refused if it would break the margin above or below" {
  var grid = Grid.on_old_settings(example())
  expect not grid.begin(each(north, mill, south), to_new)
  expect grid.states.all(state => state.is_settled_on(0))
}

test "a neighbor has to wait until a write is confirmed" {
  var grid = Grid.on_old_settings(example())
  expect grid.begin(docks, to_new)
  expect not grid.begin(south, to_new)

  grid.read_back(docks, 1, revision: 8)
  expect grid.states[docks].is_settled_on(1)
  expect grid.begin(south, to_new)

  // Going back obeys the same rule.
  expect not grid.begin(docks, Write { setting: 0, revision: 8 })
}

test "reading the old table doesn't rule out a write that's still on its way" {
  var grid = Grid.on_old_settings(example())
  expect grid.begin(docks, to_new)
  grid.read_back(docks, 0, revision: 7)
  expect grid.states[docks] == State { confirmed: 0, unconfirmed: to_new }
  expect not grid.begin(docks, Write { setting: 0, revision: 7 })

  grid.read_back(docks, 0, revision: 8)
  expect grid.states[docks].is_settled_on(0)
}

test "a table that the breaker wasn't given is remembered until it's put right" {
  var grid = Grid.on_old_settings(example())
  grid.read_back(docks, 1, revision: 1)
  expect grid.states[docks] == State { confirmed: 0, stray: [1200, 600, 350] }

  grid.read_back(docks, 0, revision: 2)
  expect grid.states[docks].is_settled_on(0)
}

test "a grid can't start out unsafe" {
  var states = List.filled(7, State { confirmed: 0 })
  states[south].unconfirmed = to_new
  expect Grid.new(example(), states) fails Clash { upper: 4, lower: 5 }
}

// Every breaker in the example has answered, with this revision.
fn all_at(revision: Revision) -> List<Revision?> { List.filled(7, some(revision)) }

test "stray tables that are only safe together are adopted together" {
  var grid = Grid.on_old_settings(example())
  (first, second) = each((north, mill), (mill, north))
  grid.read_back(first, 1, revision: 1)
  expect grid.adopted(all_at(1)) is none

  grid.read_back(second, 1, revision: 1)
  expect grid.adopted(all_at(1))?.states
    == [0, 1, 1, 0, 0, 0, 0].map(setting => State { confirmed: Size(setting) })
}

test "nothing is adopted if one stray table isn't its breaker's own, or wasn't just read" {
  var grid = Grid.on_old_settings(example()), revisions = all_at(1)
  grid.read_back(docks, 1, revision: 1)
  grid.read_back(school, 1, revision: 1)
  revisions[south] = none
  expect grid.adopted(revisions) is not none

  if each(true, false) {
    revisions[school] = none
  } else {
    grid.observe(school, Reading { revision: 1, times: grid.net.times(6, 0) })  // The clinic's.
  }

  expect grid.adopted(revisions) is none
}

test "a table isn't adopted while a write to its breaker could still arrive" {
  var grid = Grid.new(example(), [0, 2, 1, 0, 0, 0, 0].map(at => State { confirmed: Size(at) }))
  expect grid.begin(north, to_new)
  grid.read_back(north, 0, revision: 7)
  grid.read_back(mill, 0, revision: 7)
  expect grid.adopted(all_at(each(0, 7))) is none
  expect grid.adopted(all_at(8))?.states == Grid.on_old_settings(example()).states
}

test "an adopted table has to be safe whether or not a neighbor's write arrives" {
  var grid = Grid.on_old_settings(example())
  expect grid.begin(docks, to_new)
  grid.read_back(south, 1, revision: 1)
  grid.read_back(docks, 1, revision: 7)
  expect grid.adopted(all_at(7)) is none

  grid.read_back(docks, 1, revision: 8)
  expect grid.adopted(all_at(8)) is not none
}

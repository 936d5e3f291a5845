import ./samples { docks, example, mill, north, south }

pub const to_new = Write { setting: 1, revision: 7 }

pub fn read_back(edit grid: Grid, at: Size, setting: Size, revision: Revision) {
  grid.observe(at, Reading { revision, times: grid.net.times(at, setting) })
}

test "a write is refused if it would break the margin above or below" {
  var grid = Grid.on_old_settings(example())
  expect not grid.begin(each(north, mill, south), to_new)
  expect grid.states.all(state => state.is_settled_on(0))
}

test "a neighbor has to wait until a write is confirmed" {
  var grid = Grid.on_old_settings(example())
  expect grid.begin(docks, to_new)
  expect not grid.begin(south, to_new)

  read_back(edit grid, docks, 1, revision: 8)
  expect grid.states[docks].is_settled_on(1)
  expect grid.begin(south, to_new)

  // Going back obeys the same rule.
  expect not grid.begin(docks, Write { setting: 0, revision: 8 })
}

test "reading the old table doesn't rule out a write that's still on its way" {
  var grid = Grid.on_old_settings(example())
  expect grid.begin(docks, to_new)
  read_back(edit grid, docks, 0, revision: 7)
  expect grid.states[docks] == State { confirmed: 0, unconfirmed: to_new }
  expect not grid.begin(docks, Write { setting: 0, revision: 7 })

  read_back(edit grid, docks, 0, revision: 8)
  expect grid.states[docks].is_settled_on(0)
}

test "a table that the breaker wasn't given is remembered until it's put right" {
  var grid = Grid.on_old_settings(example())
  read_back(edit grid, docks, 1, revision: 1)
  expect grid.states[docks] == State { confirmed: 0, stray: [1200, 600, 350] }

  read_back(edit grid, docks, 0, revision: 2)
  expect grid.states[docks].is_settled_on(0)
}

test "a grid can't start out unsafe" {
  var states = List.filled(7, State { confirmed: 0 })
  states[south].unconfirmed = to_new
  expect Grid.new(example(), states) fails Clash { upper: 4, lower: 5 }
}

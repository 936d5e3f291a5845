import ../grid { read_back, to_new }
import ../samples { docks, example, mill, north, school, south }

// Every breaker in the example has answered, with this revision.
fn all_at(revision: Revision) -> List<Revision?> { List.filled(7, some(revision)) }

test "stray tables that are only safe together are adopted together" {
  var now = Grid.on_old_settings(example())
  (first, second) = each((north, mill), (mill, north))
  read_back(edit now, first, 1, revision: 1)
  expect adopted_grid(now, all_at(1)) is none

  read_back(edit now, second, 1, revision: 1)
  expect adopted_grid(now, all_at(1))?.states
    == [0, 1, 1, 0, 0, 0, 0].map(setting => State { confirmed: Size(setting) })
}

test "nothing is adopted if one stray table isn't its breaker's own, or wasn't just read" {
  var now = Grid.on_old_settings(example()), revisions = all_at(1)
  read_back(edit now, docks, 1, revision: 1)
  read_back(edit now, school, 1, revision: 1)
  revisions[south] = none
  expect adopted_grid(now, revisions) is not none

  if each(true, false) {
    revisions[school] = none
  } else {
    now.observe(school, Reading { revision: 1, times: now.net.times(6, 0) })  // The clinic's.
  }

  expect adopted_grid(now, revisions) is none
}

test "a table isn't adopted while a write to its breaker could still arrive" {
  var now = Grid.new(example(), [0, 2, 1, 0, 0, 0, 0].map(at => State { confirmed: Size(at) }))
  expect now.begin(north, to_new)
  read_back(edit now, north, 0, revision: 7)
  read_back(edit now, mill, 0, revision: 7)
  expect adopted_grid(now, all_at(each(0, 7))) is none
  expect adopted_grid(now, all_at(8))?.states == Grid.on_old_settings(example()).states
}

test "an adopted table has to be safe whether or not a neighbor's write arrives" {
  var now = Grid.on_old_settings(example())
  expect now.begin(docks, to_new)
  read_back(edit now, south, 1, revision: 1)
  read_back(edit now, docks, 1, revision: 7)
  expect adopted_grid(now, all_at(7)) is none

  read_back(edit now, docks, 1, revision: 8)
  expect adopted_grid(now, all_at(8)) is not none
}

// Tests of runs that lose a breaker, and of what they name as holding up each change.
import tasks
import server/scenarios { CommandResult, run_command, write_file }
import ../main { give_fault, with_site }
import ../samples { example, example_json, keeps_margins }
import ./networks { held, is_at }
import ./site_files { breaker_path }

test "each remaining change names the breaker that holds it up" with scenarios {
  with_site(example_json, () => {
    give_fault("docks", "unreachable")
    give_fault("mill", "dies-after-write")
    expect run_command("apply net.json site") == CommandResult {
      exit_code: 1,
      stdout: """
        wave 1: north -> temporary slow
        wave 1: school -> new
        wave 2: mill -> new (not confirmed)
        changed: north: old -> temporary slow
        changed: school: old -> new
        unreachable: mill, taken to be on old or new
        unreachable: docks, taken to be on old
        remaining: intake, on old: held up by docks
        remaining: north, on temporary slow: held up by mill
        remaining: mill, on old or new: held up by mill
        remaining: south, on old: held up by docks
        remaining: docks, on old: held up by docks
        2 changed, 5 remaining

        """,
    }

    expect run_command("rollback net.json site") == CommandResult {
      exit_code: 1,
      stdout: """
        wave 1: school -> old
        changed: school: new -> old
        unreachable: mill, taken to be on old or new
        unreachable: docks, taken to be on old
        remaining: north, on temporary slow: held up by mill
        remaining: mill, on old or new: held up by mill
        1 changed, 2 remaining

        """,
    }

    give_fault("mill", "healthy")
    expect run_command("rollback net.json site").exit_code == 0 and is_at(:rollback)
  })
}

test "an unreachable breaker that's at its goal is reported, and holds up nothing" with scenarios {
  with_site(example_json, () => {
    is_damaged = each(true, false)
    if is_damaged {
      write_file(breaker_path("clinic"), "")
    } else {
      give_fault("clinic", "unreachable")
    }

    result = run_command("apply net.json site")
    expect result.exit_code == 0
    expect result.stdout.ends_with(
      "unreachable: clinic, taken to be on old\n6 changed, 0 remaining\n"
    )
    expect result.stderr.contains("the simulated breaker clinic is damaged") == is_damaged
  })
}

// `top` feeds `middle`, which feeds `far`. Each has its tables as JSON fields.
fn line_of_three(top: Str, middle: Str, far: Str) -> Text {
  """
    \{"margin_ms": 100, "fault_currents_amps": [1000, 4000], "breakers": [
      \{"id": "top", {top}},
      \{"id": "middle", "fed_by": "top", {middle}},
      \{"id": "far", "fed_by": "middle", {far}}]}
    """
}

fn expect_holdups_without_top_and_far(command: Str, on: Str, middle: Str, far: Str) {
  for id in ["top", "far"] { give_fault(id, "unreachable") }
  expect run_command("{command} net.json site") == CommandResult {
    exit_code: 1,
    stdout: """
      unreachable: top, taken to be on {on}
      unreachable: far, taken to be on {on}
      remaining: top, on {on}: held up by top
      remaining: middle, on {on}: held up by {middle}
      remaining: far, on {on}: held up by {far}
      0 changed, 3 remaining

      """,
  }
}

// With "slower", `top` has to change first, and with "slow" it needn't.
test "a feeder only holds up a change if every temporary table needs it" with scenarios {
  (temporary, names) = each(
    (`{"slower":[400,400],"slow":[300,300]}`, "far"),
    (`{"slow":[300,300],"slower":[400,400]}`, "far"),
    (`{"slower":[400,400]}`, "top, far"),
  )
  top = `"old_ms":[400,400],"new_ms":[500,500]`
  middle = `"old_ms":[300,200],"new_ms":[200,300],"temporary_ms":` + temporary
  with_site(line_of_three(top, middle, `"old_ms":[200,100],"new_ms":[100,200]`), () => {
    expect_holdups_without_top_and_far("apply", "old", middle: names, far: names)

    give_fault("far", "healthy")
    is_done = run_command("apply net.json site").stdout.ends_with("2 changed, 1 remaining\n")
    expect is_done == (names == "far")
  })
}

test "a rollback names only the breakers that it needs" with scenarios {
  top = `"old_ms":[500,500],"new_ms":[400,400]`
  middle = `"old_ms":[200,300],"new_ms":[300,200],`
    + `"temporary_ms":{"slower":[400,400],"slow":[300,300]}`
  with_site(line_of_three(top, middle, `"old_ms":[100,200],"new_ms":[200,100]`), () => {
    expect run_command("apply net.json site").exit_code == 0
    expect_holdups_without_top_and_far("rollback", "new", middle: "far", far: "far")
  })
}

// With "faster", `far` has to change first, and with "fast" it needn't.
test "a breaker below only holds up a change if every temporary table needs it" with scenarios {
  top = `"old_ms":[400,300],"new_ms":[300,400]`
  middle = `"old_ms":[300,200],"new_ms":[200,300],`
    + `"temporary_ms":{"faster":[150,150],"fast":[200,200]}`
  with_site(line_of_three(top, middle, `"old_ms":[100,100],"new_ms":[50,50]`), () => {
    expect_holdups_without_top_and_far("apply", "old", middle: "top", far: "far")
  })
}

test "a breaker can fail at any moment of a run" with scenarios {
  with_site(example_json, () => {
    delay = 20ms * each(0..12)
    (result, _) = tasks.all(
      () => run_command("apply net.json site"),
      () => {
        _ = tasks.sleep(delay)
        give_fault("north", "unreachable")
      },
    )
    expect keeps_margins(example(), held())
    expect if result.exit_code == 0 {
      is_at(:retune)
    } else {
      result.stdout.contains("held up by north")
    }

    give_fault("north", "healthy")
    expect run_command("rollback net.json site").exit_code == 0 and is_at(:rollback)
  })
}

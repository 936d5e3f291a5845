// Tests of runs that find a new breaker in place of one with an unconfirmed write.
import server/scenarios { CommandResult, run_command }
import ../main { give_fault, with_network }
import ./networks { leave_south_in_doubt, pair_json, south_new, south_old, unwritten_south }
import ./site_files { held_by, revision_of }

test "a run carries on from a replacement that's on its unconfirmed table" with scenarios {
  (command, stdout) = each(
    (
      "rollback",
      """
        wave 1: docks -> old
        changed: south: new -> old
        changed: docks: new -> old
        2 changed, 0 remaining

        """,
    ),
    ("apply", "wave 1: south -> new\nchanged: south: old -> new\n1 changed, 0 remaining\n"),
  )
  with_network(pair_json, () => {
    leave_south_in_doubt(south_new, south_old, 1, unwritten_south)
    expect run_command("{command} net.json site") == CommandResult { stdout }
  })
}

test "a run carries on from a replacement that's on its confirmed table" with scenarios {
  with_network(pair_json, () => {
    leave_south_in_doubt(south_old, south_new, each(6, 99), unwritten_south)
    expect run_command("apply net.json site") == CommandResult {
      stdout: "wave 1: south -> new\nchanged: south: old -> new\n1 changed, 0 remaining\n",
    }
  })
}

test "a replacement is sent its table up to 100 times a run" with scenarios {
  with_network(pair_json, () => {
    leave_south_in_doubt(south_new, south_old, each(100, 150), unwritten_south)
    expect run_command("rollback net.json site") == CommandResult {
      exit_code: 1,
      stdout: """
        not taking writes: south, taken to be on new or old
        remaining: south, on new or old: held up by south
        remaining: docks, on new: held up by south
        0 changed, 2 remaining

        """,
    }

    expect revision_of("south") == 100 and held_by("south") == south_old
    expect run_command("rollback net.json site").stdout.ends_with("2 changed, 0 remaining\n")
  })
}

test "a replacement that fails is reported as any other breaker is" with scenarios {
  (fault, trouble) =
    each(("dies-after-write", "unreachable"), ("delays-writes", "not taking writes"))
  with_network(pair_json, () => {
    leave_south_in_doubt(south_new, south_old, 5, unwritten_south)
    give_fault("south", fault)
    expect run_command("rollback net.json site").stdout
      .starts_with("{trouble}: south, taken to be on new or old\n")
  })
}

// Tests of `--adopt`: what it adopts, what it refuses, and the writes that it settles first.
import tasks
import server/scenarios { CommandResult, run_command, write_file }
import ../main { give_fault, stopped_by_strays, with_network, with_site }
import ../samples { example_json }
import ./networks {
  fork_json, leave_south_in_doubt, pair_json, south_new, south_old, unwritten_south,
}
import ./site_files {
  BreakerFile, JournalEntry, SavedBreaker, SentWrite, all_files, files_in, held_by, revision_of,
  set_by_hand, write_site,
}

test "apply adopts a table that was set by hand, whether or not it was reported" with scenarios {
  with_site(pair_json, () => {
    set_by_hand("docks", [1200, 600])
    if each(true, false) {
      expect run_command("apply net.json site")
        == stopped_by_strays("stray table: docks read back [1200, 600], and should be on old\n")
    }

    expect run_command("apply net.json site --adopt") == CommandResult {
      stdout: """
        adopted: docks: old -> new
        wave 1: south -> new
        changed: south: old -> new
        1 changed, 0 remaining

        """,
    }
  })
}

test "a rollback's change starts from the adopted table" with scenarios {
  with_site(pair_json, () => {
    set_by_hand("docks", [1200, 600])
    expect run_command("rollback net.json site --adopt") == CommandResult {
      stdout: """
        adopted: docks: old -> new
        wave 1: docks -> old
        changed: docks: new -> old
        1 changed, 0 remaining

        """,
    }
  })
}

test "adoptions are listed from the source, and later runs remember them" with scenarios {
  with_site(fork_json, () => {
    set_by_hand("mill", [800, 300])
    set_by_hand("north", [1000, 500])
    give_fault("school", "unreachable")
    rest = """
      unreachable: school, taken to be on old
      remaining: school, on old: held up by school
      0 changed, 1 remaining

      """
    expect run_command("apply net.json site --adopt") == CommandResult {
      exit_code: 1,
      stdout: "adopted: north: old -> new\nadopted: mill: old -> new\n" + rest,
    }

    expect run_command("apply net.json site") == CommandResult { exit_code: 1, stdout: rest }
  })
}

test "an approved temporary table can be adopted" with scenarios {
  with_site(fork_json, () => {
    set_by_hand("north", [1400, 500])
    expect run_command("apply net.json site --adopt") == CommandResult {
      stdout: """
        adopted: north: old -> temporary slow
        wave 1: mill -> new
        wave 1: school -> new
        wave 2: north -> new
        changed: north: temporary slow -> new
        changed: mill: old -> new
        changed: school: old -> new
        3 changed, 0 remaining

        """,
    }
  })
}

test "a breaker in doubt is adopted from its last confirmed table" with scenarios {
  with_site(fork_json, () => {
    give_fault("north", each("dies-after-write", "delays-writes"))
    expect run_command("apply net.json site").stdout.contains("north, on old or temporary slow")
    set_by_hand("north", [1000, 500])
    set_by_hand("mill", [800, 300])
    expect run_command("apply net.json site --adopt") == CommandResult {
      stdout: "adopted: north: old -> new\nadopted: mill: old -> new\n0 changed, 0 remaining\n",
    }
  })
}

test "the table that's adopted is the one that's there now, once it's approved" with scenarios {
  with_site(fork_json, () => {
    set_by_hand("north", [1400, 500])
    expect run_command("rollback net.json site").exit_code == 3
    set_by_hand("north", [1500, 500])
    expect run_command("rollback net.json site --adopt").exit_code == 3

    write_file("net.json", fork_json.replace(`"slow":`, `"crew": [1500, 500], "slow":`))
    expect run_command("rollback net.json site --adopt") == CommandResult {
      stdout: """
        adopted: north: old -> temporary crew
        wave 1: north -> old
        changed: north: temporary crew -> old
        1 changed, 0 remaining

        """,
    }
  })
}

test "with nothing to adopt, --adopt makes no difference" with scenarios {
  with_site(example_json, () => {
    expect run_command("setup net.json other") == CommandResult {}
    if each(true, false) {  // A stray table that has been put right isn't adopted.
      set_by_hand("school", [500, 250, 60])
      expect run_command("apply net.json site").exit_code == 3
      set_by_hand("school", [600, 300, 80])
    }

    for (command, fault) in [("apply", "dies-after-write"), ("rollback", "healthy")] {
      for site in ["site", "other"] {
        expect run_command("fault {site} mill {fault}").exit_code == 0
      }

      expect run_command("{command} net.json site --adopt")
        == run_command("{command} net.json other")
    }
  })
}

// With the option, the run leaves just what it does without, and only adds its reasons.
fn expect_no_adoption(stdout: Str, reasons: Str = "") {
  command = each("apply", "rollback")
  expect run_command("{command} net.json site --adopt") == stopped_by_strays(stdout + reasons)
  after = all_files()
  expect run_command("{command} net.json site") == stopped_by_strays(stdout)
  expect all_files() == after
}

test "if one stray table is none of its breaker's own, no table is adopted" with scenarios {
  with_site(fork_json, () => {
    set_by_hand("north", [1400, 500])
    set_by_hand("school", [550, 70])
    expect_no_adoption(
      """
        stray table: north read back [1400, 500], and should be on old
        stray table: school read back [550, 70], and should be on old

        """,
      "not adopted: school: not one of its own tables\n",
    )
  })
}

test "a table that only an earlier run has read isn't adopted" with scenarios {
  with_site(pair_json, () => {
    set_by_hand("docks", [1200, 600])
    expect run_command("apply net.json site").exit_code == 3
    give_fault("docks", "unreachable")
    expect_no_adoption(
      "stray table: docks read back [1200, 600], and should be on old\n",
      "not adopted: docks: no answer\n",
    )
  })
}

test "a table that breaks a margin isn't adopted" with scenarios {
  with_site(fork_json, () => {
    set_by_hand("north", [1000, 500])
    expect_no_adoption("""
      stray table: north read back [1000, 500], and should be on old
      margin at risk: north feeds mill: 400 ms short at 1000 A

      """)
  })
}

test "a table isn't adopted if it's only safe once a neighbor's write has arrived" with scenarios {
  with_site(pair_json, () => {
    give_fault("docks", "dies-after-write")
    expect run_command("apply net.json site").exit_code == 1
    set_by_hand("south", [1500, 900])
    expect_no_adoption("""
      stray table: south read back [1500, 900], and should be on old
      unreachable: docks, taken to be on old or new
      margin at risk: south feeds docks: 200 ms short at 1000 A

      """)

    // The write that's now confirmed is a change, and the adoption isn't.
    give_fault("docks", "healthy")
    expect run_command("apply net.json site --adopt") == CommandResult {
      stdout: "adopted: south: old -> new\nchanged: docks: old -> new\n1 changed, 0 remaining\n",
    }
  })
}

test "a refused adoption gives each breaker's reason" with scenarios {
  saved = [
    SavedBreaker {
      id: "mill",
      entry: JournalEntry { confirmed_ms: [1200, 100], stray_ms: [800, 300] },
      file: BreakerFile { revision: 1, times_ms: [800, 300], fault: "unreachable" },
    },
    SavedBreaker {
      id: "north",
      entry: JournalEntry {
        confirmed_ms: [1400, 300],
        unconfirmed: SentWrite { times_ms: [1400, 500], revision: 0 },
      },
      file: BreakerFile { revision: 0, times_ms: [1000, 500] },
    },
    SavedBreaker {
      id: "school",
      entry: JournalEntry { confirmed_ms: [600, 80] },
      file: BreakerFile { revision: 1, times_ms: [900, 450] },
    },
  ]
  with_network(fork_json, () => {
    write_site([1000, 12000], saved)
    expect run_command("apply net.json site --adopt") == stopped_by_strays("""
      stray table: north read back [1000, 500], and should be on old or temporary slow
      stray table: mill read back [800, 300], and should be on old
      stray table: school read back [900, 450], and should be on old
      margin at risk: north feeds school: 150 ms short at 12000 A
      not adopted: north: a write could still arrive
      not adopted: mill: no answer
      not adopted: school: not one of its own tables

      """)
  })
}

// A run was killed just before south took its write, and a crew then set docks back to old.
fn leave_write_in_the_way(revision: Int, south: BreakerFile) {
  leave_south_in_doubt(south_old, south_new, revision, south)
  set_by_hand("docks", [1500, 800])
}

const docks_at_risk = """
  stray table: docks read back [1500, 800], and should be on new
  margin at risk: south feeds docks: 200 ms short at 1000 A

  """

test "--adopt settles a neighbor's write that's in its way, even at a replacement" with scenarios {
  with_network(pair_json, () => {
    leave_write_in_the_way(each(0, 7), unwritten_south)
    expect run_command("rollback net.json site") == stopped_by_strays(docks_at_risk)
    expect revision_of("south") == 0
    expect run_command("rollback net.json site --adopt")
      == CommandResult { stdout: "adopted: docks: new -> old\n0 changed, 0 remaining\n" }
  })
}

test "--adopt writes nothing if a neighbor in its way doesn't read back its confirmed table"
    with scenarios {
  (revision, south, trouble) = each(
    (
      0,
      BreakerFile { ..unwritten_south, fault: "unreachable" },
      "unreachable: south, taken to be on old or new\n",
    ),
    (0, BreakerFile { revision: 0, times_ms: south_new }, ""),
    (7, BreakerFile { revision: 0, times_ms: south_new }, ""),
  )
  with_network(pair_json, () => {
    leave_write_in_the_way(revision, south)
    before = files_in("site/breakers")
    expect_no_adoption(trouble + docks_at_risk)
    expect files_in("site/breakers") == before
  })
}

test "--adopt stops if a write in its way can't be settled, or turns out to have arrived"
    with scenarios {
  with_network(pair_json, () => {
    leave_write_in_the_way(0, BreakerFile { ..unwritten_south, fault: "delays_writes" })
    expect run_command("rollback net.json site --adopt")
      == stopped_by_strays("not taking writes: south, taken to be on old or new\n" + docks_at_risk)

    (result, _) = tasks.all(
      () => run_command("rollback net.json site --adopt"),
      () => {
        _ = tasks.sleep(60ms)
        set_by_hand("south", south_new)
      },
    )
    expect result == stopped_by_strays("changed: south: old -> new\n" + docks_at_risk)
  })
}

test "after a kill, a power cut or a bad disk while it settles a write, --adopt can be run again"
    with scenarios {
  with_network(pair_json, () => {
    leave_write_in_the_way(each(0, 2), unwritten_south)
    _ = simulate(() => run_command("rollback net.json site --adopt"))
    expect held_by("south") == south_old and held_by("docks") == [1500, 800]
    expect run_command("apply net.json site --adopt").exit_code == 0
  })
}

test "nothing is adopted if the journal can't be saved" with scenarios {
  with_site(pair_json, () => {
    set_by_hand("docks", [1200, 600])
    scenarios.main_host().edit_disk(disk => disk.free_bytes = 0)
    result = run_command("apply net.json site --adopt")
    expect result.exit_code == 3 and result == run_command("apply net.json site")
    expect result.stdout == "stray table: docks read back [1200, 600], and should be on old\n"
  })
}

test "after a kill, a power cut or a bad disk, the tables that were read are all adopted or none"
    with scenarios {
  with_site(fork_json, () => {
    set_by_hand("north", [1400, 500])
    set_by_hand("school", [500, 60])
    first = simulate(() => run_command("apply net.json site --adopt"))
    next = run_command("apply net.json site")
    left = ["north", "school"].filter(id => next.stdout.contains("stray table: {id} "))
    expect next.exit_code == if left.is_empty() { 0 } else { 3 }
    expect not left.any(id => first.stdout.contains("adopted: {id}: "))
    expect not left.has("north") or held_by("mill") == [1200, 100]

    // A bad disk can keep a breaker from answering, and the run then knows of no stray table there.
    if left is [id] {
      expect first.stdout.contains("unreachable: {id}, ") or first.stderr.contains("/{id}.json")
    }
  })
}

// The tests here and in commands/ run the real main on a simulated machine. This file has the ways
// to start one, and the tests of the command line. Each file in commands/ has one subject.
import json
import random
import tasks
import server/scenarios { CommandResult, run_command, write_file }
import ./commands/networks {
  fork_json, held, is_at, leave_south_in_doubt, pair_json, south_new, south_old, unwritten_south,
}
import ./commands/site_files {
  BreakerFile, JournalEntry, SavedBreaker, SentWrite, all_files, files_in, held_by, read_journal,
  revision_of, set_by_hand, write_breaker, write_site,
}
import ./grid { State }
import ./network { Breaker, Millis }
import ./samples { example_json }

// Runs a scene on a machine that has this network in net.json.
pub fn with_network(source: [u8], scene: fn()) {
  scenarios.run(main, autostart: false, files: [("net.json", source)], scene)
}

// The machine also has a site for the network, which has just been set up in the folder `site`.
pub fn with_site(source: [u8], scene: fn()) {
  with_network(source, () => {
    expect run_command("setup net.json site") == CommandResult {}
    scene()
  })
}

pub fn give_fault(id: Str, fault: Str) {
  expect run_command("fault site {id} {fault}").exit_code == 0
}

pub fn refused(message: Str) -> CommandResult {
  CommandResult { exit_code: 2, stderr: "retune: {message}\n" }
}

fn stopped_by_strays(stdout: Str) -> CommandResult {
  CommandResult {
    exit_code: 3,
    stdout,
    stderr: "retune: stopped, as a breaker has a table that it wasn't given\n",
  }
}

test "a missing or invalid network is refused" with scenarios {
  with_network(example_json, () => {
    expect run_command("plan x") == refused(`"x": no such file or folder`)
    write_file("x", example_json.replace(`"mill"`, `"docks"`))
    expect run_command("plan x") == refused("x: docks is listed twice")
  })
}

test "each command that reads a network refuses another word in may_propose" with scenarios {
  with_site(example_json, () => {
    write_file(
      "x",
      example_json.replace(`"mill",`, `"mill", "may_propose": ["faster", "quicker"],`),
    )
    result =
      run_command(each("plan x", "propose x", "setup x other", "apply x site", "rollback x site"))
    expect result.exit_code == 2 and result.stdout == "" and result.stderr.contains("may_propose")
  })
}

test "nothing is written while a breaker has a table that it wasn't given" with scenarios {
  with_site(example_json, () => {
    set_by_hand("clinic", [1, 2, 3])
    before = held()
    expect run_command("apply net.json site") == CommandResult {
      exit_code: 3,
      stdout: "stray table: clinic read back [1, 2, 3], and should be on old\n",
      stderr: "retune: stopped, as a breaker has a table that it wasn't given\n",
    }

    expect held() == before
  })
}

test "one of a breaker's own tables is stray if the breaker wasn't given it" with scenarios {
  with_site(example_json, () => {
    set_by_hand("school", [500, 250, 60])
    before = held()
    result = run_command("{each("apply", "rollback")} net.json site")
    expect result.exit_code == 3 and held() == before
    expect result.stdout == "stray table: school read back [500, 250, 60], and should be on old\n"
  })
}

test "a stray table is reported even if the journal can't be saved" with scenarios {
  with_site(example_json, () => {
    set_by_hand("clinic", [9000, 9000, 9000])
    scenarios.main_host().edit_disk(disk => disk.free_bytes = 0)
    result = run_command("apply net.json site")
    expect result.exit_code == 3
    expect result.stdout == """
      stray table: clinic read back [9000, 9000, 9000], and should be on old
      margin at risk: south feeds clinic: 8400 ms short at 12000 A

      """
  })
}

test "a lookahead that isn't a whole number from 1 up is refused" with scenarios {
  with_site(example_json, () => {
    command =
      each("plan net.json", "propose net.json", "apply net.json site", "rollback net.json site")
    result = run_command("{command} --lookahead {each("0", "-1", "1.5", "deep", "")}")
    expect result.exit_code == 2 and result.stdout == "" and result.stderr.contains("--lookahead")
    expect is_at(:rollback)
  })
}

test "apply adopts a table that was set by hand, whether or not it was reported" with scenarios {
  with_site(pair_json, () => {
    set_by_hand("docks", [1200, 600])
    if each(true, false) {
      expect run_command("apply net.json site")
        == stopped_by_strays("stray table: docks read back [1200, 600], and should be on old\n")
    }

    expect run_command("apply net.json site --adopt") == CommandResult {
      stdout: """
        adopted: docks: old -> new
        wave 1: south -> new
        changed: south: old -> new
        1 changed, 0 remaining

        """,
    }
  })
}

test "a rollback's change starts from the adopted table" with scenarios {
  with_site(pair_json, () => {
    set_by_hand("docks", [1200, 600])
    expect run_command("rollback net.json site --adopt") == CommandResult {
      stdout: """
        adopted: docks: old -> new
        wave 1: docks -> old
        changed: docks: new -> old
        1 changed, 0 remaining

        """,
    }
  })
}

test "adoptions are listed from the source, and later runs remember them" with scenarios {
  with_site(fork_json, () => {
    set_by_hand("mill", [800, 300])
    set_by_hand("north", [1000, 500])
    give_fault("school", "unreachable")
    rest = """
      unreachable: school, taken to be on old
      remaining: school, on old: held up by school
      0 changed, 1 remaining

      """
    expect run_command("apply net.json site --adopt") == CommandResult {
      exit_code: 1,
      stdout: "adopted: north: old -> new\nadopted: mill: old -> new\n" + rest,
    }

    expect run_command("apply net.json site") == CommandResult { exit_code: 1, stdout: rest }
  })
}

test "an approved temporary table can be adopted" with scenarios {
  with_site(fork_json, () => {
    set_by_hand("north", [1400, 500])
    expect run_command("apply net.json site --adopt") == CommandResult {
      stdout: """
        adopted: north: old -> temporary slow
        wave 1: mill -> new
        wave 1: school -> new
        wave 2: north -> new
        changed: north: temporary slow -> new
        changed: mill: old -> new
        changed: school: old -> new
        3 changed, 0 remaining

        """,
    }
  })
}

// With the option, the run leaves just what it does without, and only adds its reasons.
fn expect_no_adoption(stdout: Str, reasons: Str = "") {
  command = each("apply", "rollback")
  expect run_command("{command} net.json site --adopt") == stopped_by_strays(stdout + reasons)
  after = all_files()
  expect run_command("{command} net.json site") == stopped_by_strays(stdout)
  expect all_files() == after
}

test "if one stray table is none of its breaker's own, no table is adopted" with scenarios {
  with_site(fork_json, () => {
    set_by_hand("north", [1400, 500])
    set_by_hand("school", [550, 70])
    expect_no_adoption(
      """
        stray table: north read back [1400, 500], and should be on old
        stray table: school read back [550, 70], and should be on old

        """,
      "not adopted: school: not one of its own tables\n",
    )
  })
}

test "a table that only an earlier run has read isn't adopted" with scenarios {
  with_site(pair_json, () => {
    set_by_hand("docks", [1200, 600])
    expect run_command("apply net.json site").exit_code == 3
    give_fault("docks", "unreachable")
    expect_no_adoption(
      "stray table: docks read back [1200, 600], and should be on old\n",
      "not adopted: docks: no answer\n",
    )
  })
}

test "a table that breaks a margin isn't adopted" with scenarios {
  with_site(fork_json, () => {
    set_by_hand("north", [1000, 500])
    expect_no_adoption("""
      stray table: north read back [1000, 500], and should be on old
      margin at risk: north feeds mill: 400 ms short at 1000 A

      """)
  })
}

test "a table isn't adopted if it's only safe once a neighbor's write has arrived" with scenarios {
  with_site(pair_json, () => {
    give_fault("docks", "dies-after-write")
    expect run_command("apply net.json site").exit_code == 1
    set_by_hand("south", [1500, 900])
    expect_no_adoption("""
      stray table: south read back [1500, 900], and should be on old
      unreachable: docks, taken to be on old or new
      margin at risk: south feeds docks: 200 ms short at 1000 A

      """)

    // The write that's now confirmed is a change, and the adoption isn't.
    give_fault("docks", "healthy")
    expect run_command("apply net.json site --adopt") == CommandResult {
      stdout: "adopted: south: old -> new\nchanged: docks: old -> new\n1 changed, 0 remaining\n",
    }
  })
}

test "a breaker in doubt is adopted from its last confirmed table" with scenarios {
  with_site(fork_json, () => {
    give_fault("north", each("dies-after-write", "delays-writes"))
    expect run_command("apply net.json site").stdout.contains("north, on old or temporary slow")
    set_by_hand("north", [1000, 500])
    set_by_hand("mill", [800, 300])
    expect run_command("apply net.json site --adopt") == CommandResult {
      stdout: "adopted: north: old -> new\nadopted: mill: old -> new\n0 changed, 0 remaining\n",
    }
  })
}

test "the table that's adopted is the one that's there now, once it's approved" with scenarios {
  with_site(fork_json, () => {
    set_by_hand("north", [1400, 500])
    expect run_command("rollback net.json site").exit_code == 3
    set_by_hand("north", [1500, 500])
    expect run_command("rollback net.json site --adopt").exit_code == 3

    write_file("net.json", fork_json.replace(`"slow":`, `"crew": [1500, 500], "slow":`))
    expect run_command("rollback net.json site --adopt") == CommandResult {
      stdout: """
        adopted: north: old -> temporary crew
        wave 1: north -> old
        changed: north: temporary crew -> old
        1 changed, 0 remaining

        """,
    }
  })
}

test "with nothing to adopt, --adopt makes no difference" with scenarios {
  with_site(example_json, () => {
    expect run_command("setup net.json other") == CommandResult {}
    if each(true, false) {  // A stray table that has been put right isn't adopted.
      set_by_hand("school", [500, 250, 60])
      expect run_command("apply net.json site").exit_code == 3
      set_by_hand("school", [600, 300, 80])
    }

    for (command, fault) in [("apply", "dies-after-write"), ("rollback", "healthy")] {
      for site in ["site", "other"] {
        expect run_command("fault {site} mill {fault}").exit_code == 0
      }

      expect run_command("{command} net.json site --adopt")
        == run_command("{command} net.json other")
    }
  })
}

test "only apply and rollback take --adopt" with scenarios {
  with_network(example_json, () => {
    result = run_command("{each("plan net.json", "propose net.json", "setup net.json x")} --adopt")
    expect result.exit_code == 2 and result.stdout == "" and result.stderr.contains("--adopt")
  })
}

test "nothing is adopted if the journal can't be saved" with scenarios {
  with_site(pair_json, () => {
    set_by_hand("docks", [1200, 600])
    scenarios.main_host().edit_disk(disk => disk.free_bytes = 0)
    result = run_command("apply net.json site --adopt")
    expect result.exit_code == 3 and result == run_command("apply net.json site")
    expect result.stdout == "stray table: docks read back [1200, 600], and should be on old\n"
  })
}

test "after a kill, a power cut or a bad disk, the tables that were read are all adopted or none"
    with scenarios {
  with_site(fork_json, () => {
    set_by_hand("north", [1400, 500])
    set_by_hand("school", [500, 60])
    first = simulate(() => run_command("apply net.json site --adopt"))
    next = run_command("apply net.json site")
    left = ["north", "school"].filter(id => next.stdout.contains("stray table: {id} "))
    expect next.exit_code == if left.is_empty() { 0 } else { 3 }
    expect not left.any(id => first.stdout.contains("adopted: {id}: "))
    expect not left.has("north") or held_by("mill") == [1200, 100]

    // A bad disk can keep a breaker from answering, and the run then knows of no stray table there.
    if left is [id] {
      expect first.stdout.contains("unreachable: {id}, ") or first.stderr.contains("/{id}.json")
    }
  })
}

// Retunes the pair, and interferes once docks is confirmed and south's write is about to be sent.
fn apply_to_pair(option: Str, interfere: concurrent fn()) -> CommandResult {
  (result, _) = tasks.all(
    () => run_command("apply net.json site {option}"),
    () => {
      while read_journal().breakers["south"].unconfirmed is none { _ = tasks.sleep(1ms) }
      interfere()
    },
  )

  result
}

test "a table that's set by hand after its breaker's write stops the run" with scenarios {
  with_site(pair_json, () => {
    result = apply_to_pair(each("", "--adopt"), () => set_by_hand("docks", [1500, 800]))
    expect result == stopped_by_strays("""
      wave 1: docks -> new
      wave 2: south -> new
      changed: south: old -> new
      changed: docks: old -> new
      stray table: docks read back [1500, 800], and should be on new
      margin at risk: south feeds docks: 200 ms short at 1000 A

      """)

    give_fault("docks", "unreachable")
    expect run_command("rollback net.json site").exit_code == 3
  })
}

test "a breaker that stops answering after its write is reported as unreachable" with scenarios {
  with_site(pair_json, () => {
    dead = BreakerFile { revision: 1, times_ms: [1200, 600], fault: "unreachable" }
    result = apply_to_pair("", () => write_breaker("docks", dead))
    expect result.exit_code == 0
    expect result.stdout.ends_with(
      "unreachable: docks, taken to be on new\n2 changed, 0 remaining\n"
    )
  })
}

test "a stray table that breaks a margin is reported with the margin at risk" with scenarios {
  with_site(pair_json, () => {
    set_by_hand("south", [1500, 900])
    for command in ["apply net.json site", "rollback net.json site --adopt"] {
      expect run_command(command) == stopped_by_strays("""
        stray table: south read back [1500, 900], and should be on old
        margin at risk: south feeds docks: 200 ms short at 1000 A

        """)
    }
  })
}

test "a refused adoption gives each breaker's reason" with scenarios {
  saved = [
    SavedBreaker {
      id: "mill",
      entry: JournalEntry { confirmed_ms: [1200, 100], stray_ms: [800, 300] },
      file: BreakerFile { revision: 1, times_ms: [800, 300], fault: "unreachable" },
    },
    SavedBreaker {
      id: "north",
      entry: JournalEntry {
        confirmed_ms: [1400, 300],
        unconfirmed: SentWrite { times_ms: [1400, 500], revision: 0 },
      },
      file: BreakerFile { revision: 0, times_ms: [1000, 500] },
    },
    SavedBreaker {
      id: "school",
      entry: JournalEntry { confirmed_ms: [600, 80] },
      file: BreakerFile { revision: 1, times_ms: [900, 450] },
    },
  ]
  with_network(fork_json, () => {
    write_site([1000, 12000], saved)
    expect run_command("apply net.json site --adopt") == stopped_by_strays("""
      stray table: north read back [1000, 500], and should be on old or temporary slow
      stray table: mill read back [800, 300], and should be on old
      stray table: school read back [900, 450], and should be on old
      margin at risk: north feeds school: 150 ms short at 12000 A
      not adopted: north: a write could still arrive
      not adopted: mill: no answer
      not adopted: school: not one of its own tables

      """)
  })
}

// A breaker at a site that a crew has visited, and what the report should make of it.
data Visited {
  saved: SavedBreaker,
  tables: List<List<Millis>>,  // The ones to compare with its neighbors'.
  reason: Text?,               // Why its table can't be adopted.
}

// Makes up a breaker as a run and then a crew might have left it.
fn visit(edit rng: random.Rng, breaker: Breaker, state: State, is_stray: Bool) -> Visited {
  given = [state.confirmed, state.latest()].map(at => copy breaker.settings[at].times)
  var entry = JournalEntry { confirmed_ms: given[0] }, times = copy given[0]
  if state.unconfirmed is not none {
    entry.unconfirmed = SentWrite { times_ms: given[1], revision: 0 }
  }

  while is_stray and given.has(times) {
    times = match rng.below(8) {
      0 => List.filled([0, 1, 3][rng.below(3)], Millis(1))
      1 => List.filled_by(2, _ => [0, Int.max_value()][rng.below(2)])
      2 | 3 => List.filled_by(2, _ => rng.below(9))
      else => breaker.settings[rng.below(breaker.settings.size)].times
    }
  }

  (is_silent, revision) = (rng.chance(0.3), if is_stray { rng.below(2) } else { 0 })
  if is_stray and is_silent { entry.stray_ms = times }

  // It takes no write, so one that's in doubt stays in doubt.
  fault = if is_silent { "unreachable" } else { "delays_writes" }
  file = BreakerFile { revision, times_ms: times, fault }

  reason: Text? = if not is_stray {
    none
  } else if not breaker.settings.any(setting => setting.times == times) {
    "not one of its own tables"
  } else if is_silent {
    "no answer"
  } else if state.unconfirmed is not none and revision == 0 {
    "a write could still arrive"
  } else {
    none
  }

  Visited {
    saved: SavedBreaker { id: breaker.id, entry, file },
    tables: if is_stray { [times] } else { given },
    reason,
  }
}

// Tries every pair of tables at every current.
fn expected_risks(net: Network, visited: [Visited]) -> List<Text> {
  var lines = List<Text>()
  for lower, breaker in net.breakers {
    upper = breaker.feeder else continue
    var worst = i128(0), line: Text? = none
    for current, amps in net.currents {
      for above in visited[upper].tables {
        for below in visited[lower].tables {
          if above.size != net.currents.size or below.size != net.currents.size { continue }
          short = i128(below[current]) + net.margin - above[current]
          if short <= worst { continue }
          worst = short
          pair = "{net.breakers[upper].id} feeds {breaker.id}"
          line = "margin at risk: {pair}: {short} ms short at {amps} A"
        }
      }
    }

    if line is some(text) { lines.push(text) }
  }

  lines
}

test "whatever a crew has set, a stop ends with each margin at risk, and each reason not to adopt"
    with scenarios {
  var rng = random.new(each(0..300))
  file = samples.file_of(samples.random_entries(edit rng, 5, 2))
  net = file.to_network()
  states = samples.random_grid(edit rng, net).states
  with_network(json.encode(file), () => {
    var visited = List<Visited>()
    surely_stray = rng.below(5)
    for at, breaker in net.breakers {
      visited.push(visit(edit rng, breaker, states[at], at == surely_stray or rng.chance(0.3)))
    }

    write_site(net.currents.map(amps => Int(amps)), visited.map(breaker => copy breaker.saved))
    risks = expected_risks(net, visited)
    var reasons = List<Text>()
    for at, breaker in net.breakers {
      if visited[at].reason is some(reason) { reasons.push("not adopted: {breaker.id}: {reason}") }
    }

    for (option, ending) in [("", risks), ("--adopt", risks + reasons)] {
      result = run_command("apply net.json site {option}")
      is_stopped = option == "" or not ending.is_empty()
      expect (result.exit_code == 3) == is_stopped
      if not is_stopped { continue }

      lines = result.stdout.lines().map(line => copy line)
      last_trouble = lines.find_last_where(
        line => line.starts_with("stray table: ") or line.contains(", taken to be on ")
      )
      expect last_trouble is some(at) and lines[at + 1..] == ending
    }
  })
}

test "a run carries on from a replacement that's on its unconfirmed table" with scenarios {
  (command, stdout) = each(
    (
      "rollback",
      """
        wave 1: docks -> old
        changed: south: new -> old
        changed: docks: new -> old
        2 changed, 0 remaining

        """,
    ),
    ("apply", "wave 1: south -> new\nchanged: south: old -> new\n1 changed, 0 remaining\n"),
  )
  with_network(pair_json, () => {
    leave_south_in_doubt(south_new, south_old, 1, unwritten_south)
    expect run_command("{command} net.json site") == CommandResult { stdout }
  })
}

test "a run carries on from a replacement that's on its confirmed table" with scenarios {
  with_network(pair_json, () => {
    leave_south_in_doubt(south_old, south_new, each(6, 99), unwritten_south)
    expect run_command("apply net.json site") == CommandResult {
      stdout: "wave 1: south -> new\nchanged: south: old -> new\n1 changed, 0 remaining\n",
    }
  })
}

test "a replacement is sent its table up to 100 times a run" with scenarios {
  with_network(pair_json, () => {
    leave_south_in_doubt(south_new, south_old, each(100, 150), unwritten_south)
    expect run_command("rollback net.json site") == CommandResult {
      exit_code: 1,
      stdout: """
        not taking writes: south, taken to be on new or old
        remaining: south, on new or old: held up by south
        remaining: docks, on new: held up by south
        0 changed, 2 remaining

        """,
    }

    expect revision_of("south") == 100 and held_by("south") == south_old
    expect run_command("rollback net.json site").stdout.ends_with("2 changed, 0 remaining\n")
  })
}

test "a replacement that fails is reported as any other breaker is" with scenarios {
  (fault, trouble) =
    each(("dies-after-write", "unreachable"), ("delays-writes", "not taking writes"))
  with_network(pair_json, () => {
    leave_south_in_doubt(south_new, south_old, 5, unwritten_south)
    give_fault("south", fault)
    expect run_command("rollback net.json site").stdout
      .starts_with("{trouble}: south, taken to be on new or old\n")
  })
}

// A run was killed just before south took its write, and a crew then set docks back to old.
fn leave_write_in_the_way(revision: Int, south: BreakerFile) {
  leave_south_in_doubt(south_old, south_new, revision, south)
  set_by_hand("docks", [1500, 800])
}

const docks_at_risk = """
  stray table: docks read back [1500, 800], and should be on new
  margin at risk: south feeds docks: 200 ms short at 1000 A

  """

test "--adopt settles a neighbor's write that's in its way, even at a replacement" with scenarios {
  with_network(pair_json, () => {
    leave_write_in_the_way(each(0, 7), unwritten_south)
    expect run_command("rollback net.json site") == stopped_by_strays(docks_at_risk)
    expect revision_of("south") == 0
    expect run_command("rollback net.json site --adopt")
      == CommandResult { stdout: "adopted: docks: new -> old\n0 changed, 0 remaining\n" }
  })
}

test "--adopt writes nothing if a neighbor in its way doesn't read back its confirmed table"
    with scenarios {
  (revision, south, trouble) = each(
    (
      0,
      BreakerFile { ..unwritten_south, fault: "unreachable" },
      "unreachable: south, taken to be on old or new\n",
    ),
    (0, BreakerFile { revision: 0, times_ms: south_new }, ""),
    (7, BreakerFile { revision: 0, times_ms: south_new }, ""),
  )
  with_network(pair_json, () => {
    leave_write_in_the_way(revision, south)
    before = files_in("site/breakers")
    expect_no_adoption(trouble + docks_at_risk)
    expect files_in("site/breakers") == before
  })
}

test "--adopt stops if a write in its way can't be settled, or turns out to have arrived"
    with scenarios {
  with_network(pair_json, () => {
    leave_write_in_the_way(0, BreakerFile { ..unwritten_south, fault: "delays_writes" })
    expect run_command("rollback net.json site --adopt")
      == stopped_by_strays("not taking writes: south, taken to be on old or new\n" + docks_at_risk)

    (result, _) = tasks.all(
      () => run_command("rollback net.json site --adopt"),
      () => {
        _ = tasks.sleep(60ms)
        set_by_hand("south", south_new)
      },
    )
    expect result == stopped_by_strays("changed: south: old -> new\n" + docks_at_risk)
  })
}

test "after a kill, a power cut or a bad disk while it settles a write, --adopt can be run again"
    with scenarios {
  with_network(pair_json, () => {
    leave_write_in_the_way(each(0, 2), unwritten_south)
    _ = simulate(() => run_command("rollback net.json site --adopt"))
    expect held_by("south") == south_old and held_by("docks") == [1500, 800]
    expect run_command("apply net.json site --adopt").exit_code == 0
  })
}

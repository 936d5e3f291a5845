// Tests of runs that stop on a table that a breaker wasn't given, and of what they report.
import json
import random
import server/scenarios { CommandResult, run_command }
import ../grid { State }
import ../main { stopped_by_strays, with_network, with_site }
import ../network { Breaker, Millis, Network }
import ../samples { example_json }
import ./networks { held, pair_json }
import ./site_files { BreakerFile, JournalEntry, SavedBreaker, SentWrite, set_by_hand, write_site }

test "nothing is written while a breaker has a table that it wasn't given" with scenarios {
  with_site(example_json, () => {
    set_by_hand("clinic", [1, 2, 3])
    before = held()
    expect run_command("apply net.json site") == CommandResult {
      exit_code: 3,
      stdout: "stray table: clinic read back [1, 2, 3], and should be on old\n",
      stderr: "retune: stopped, as a breaker has a table that it wasn't given\n",
    }

    expect held() == before
  })
}

test "one of a breaker's own tables is stray if the breaker wasn't given it" with scenarios {
  with_site(example_json, () => {
    set_by_hand("school", [500, 250, 60])
    before = held()
    result = run_command("{each("apply", "rollback")} net.json site")
    expect result.exit_code == 3 and held() == before
    expect result.stdout == "stray table: school read back [500, 250, 60], and should be on old\n"
  })
}

test "a stray table that breaks a margin is reported with the margin at risk" with scenarios {
  with_site(pair_json, () => {
    set_by_hand("south", [1500, 900])
    for command in ["apply net.json site", "rollback net.json site --adopt"] {
      expect run_command(command) == stopped_by_strays("""
        stray table: south read back [1500, 900], and should be on old
        margin at risk: south feeds docks: 200 ms short at 1000 A

        """)
    }
  })
}

test "a stray table is reported even if the journal can't be saved" with scenarios {
  with_site(example_json, () => {
    set_by_hand("clinic", [9000, 9000, 9000])
    scenarios.main_host().edit_disk(disk => disk.free_bytes = 0)
    result = run_command("apply net.json site")
    expect result.exit_code == 3
    expect result.stdout == """
      stray table: clinic read back [9000, 9000, 9000], and should be on old
      margin at risk: south feeds clinic: 8400 ms short at 12000 A

      """
  })
}

// A breaker at a site that a crew has visited, and what the report should make of it.
data Visited {
  saved: SavedBreaker,
  tables: List<List<Millis>>,  // The ones to compare with its neighbors'.
  reason: Text?,               // Why its table can't be adopted.
}

// Makes up a breaker as a run and then a crew might have left it.
fn visit(edit rng: random.Rng, breaker: Breaker, state: State, is_stray: Bool) -> Visited {
  given = [state.confirmed, state.latest()].map(at => copy breaker.settings[at].times)
  var entry = JournalEntry { confirmed_ms: given[0] }, times = copy given[0]
  if state.unconfirmed is not none {
    entry.unconfirmed = SentWrite { times_ms: given[1], revision: 0 }
  }

  while is_stray and given.has(times) {
    times = match rng.below(8) {
      0 => List.filled([0, 1, 3][rng.below(3)], Millis(1))
      1 => List.filled_by(2, _ => [0, Int.max_value()][rng.below(2)])
      2 | 3 => List.filled_by(2, _ => rng.below(9))
      else => breaker.settings[rng.below(breaker.settings.size)].times
    }
  }

  (is_silent, revision) = (rng.chance(0.3), if is_stray { rng.below(2) } else { 0 })
  if is_stray and is_silent { entry.stray_ms = times }

  // It takes no write, so one that's in doubt stays in doubt.
  fault = if is_silent { "unreachable" } else { "delays_writes" }
  file = BreakerFile { revision, times_ms: times, fault }

  reason: Text? = if not is_stray {
    none
  } else if not breaker.settings.any(setting => setting.times == times) {
    "not one of its own tables"
  } else if is_silent {
    "no answer"
  } else if state.unconfirmed is not none and revision == 0 {
    "a write could still arrive"
  } else {
    none
  }

  Visited {
    saved: SavedBreaker { id: breaker.id, entry, file },
    tables: if is_stray { [times] } else { given },
    reason,
  }
}

// Tries every pair of tables at every current.
fn expected_risks(net: Network, visited: [Visited]) -> List<Text> {
  var lines = List<Text>()
  for lower, breaker in net.breakers {
    upper = breaker.feeder else continue
    var worst = i128(0), line: Text? = none
    for current, amps in net.currents {
      for above in visited[upper].tables {
        for below in visited[lower].tables {
          if above.size != net.currents.size or below.size != net.currents.size { continue }
          short = i128(below[current]) + net.margin - above[current]
          if short <= worst { continue }
          worst = short
          pair = "{net.breakers[upper].id} feeds {breaker.id}"
          line = "margin at risk: {pair}: {short} ms short at {amps} A"
        }
      }
    }

    if line is some(text) { lines.push(text) }
  }

  lines
}

test "whatever a crew has set, a stop ends with each margin at risk, and each reason not to adopt"
    with scenarios {
  var rng = random.new(each(0..300))
  file = samples.file_of(samples.random_entries(edit rng, 5, 2))
  net = file.to_network()
  states = samples.random_grid(edit rng, net).states
  with_network(json.encode(file), () => {
    var visited = List<Visited>()
    surely_stray = rng.below(5)
    for at, breaker in net.breakers {
      visited.push(visit(edit rng, breaker, states[at], at == surely_stray or rng.chance(0.3)))
    }

    write_site(net.currents.map(amps => Int(amps)), visited.map(breaker => copy breaker.saved))
    risks = expected_risks(net, visited)
    var reasons = List<Text>()
    for at, breaker in net.breakers {
      if visited[at].reason is some(reason) { reasons.push("not adopted: {breaker.id}: {reason}") }
    }

    for (option, ending) in [("", risks), ("--adopt", risks + reasons)] {
      result = run_command("apply net.json site {option}")
      is_stopped = option == "" or not ending.is_empty()
      expect (result.exit_code == 3) == is_stopped
      if not is_stopped { continue }

      lines = result.stdout.lines().map(line => copy line)
      last_trouble = lines.find_last_where(
        line => line.starts_with("stray table: ") or line.contains(", taken to be on ")
      )
      expect last_trouble is some(at) and lines[at + 1..] == ending
    }
  })
}

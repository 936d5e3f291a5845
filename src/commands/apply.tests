// Tests of what `apply` and `rollback` write, and which changes they report.
import random
import server/scenarios { CommandResult, run_command, write_file }
import ../main { give_fault, refused, with_site }
import ../samples { example, example_json }
import ./networks { example_waves, fork_json, held, is_at, pair_json }

test "apply follows the plan, and rollback undoes it" with scenarios {
  with_site(example_json, () => {
    expect run_command("apply net.json site") == CommandResult {
      stdout: example_waves + """
        changed: intake: old -> new
        changed: north: old -> new
        changed: mill: old -> new
        changed: school: old -> new
        changed: south: old -> new
        changed: docks: old -> new
        6 changed, 0 remaining

        """,
    }

    expect is_at(:retune)
    expect run_command("apply net.json site")
      == CommandResult { stdout: "0 changed, 0 remaining\n" }
    expect run_command("rollback net.json site").exit_code == 0 and is_at(:rollback)
  })
}

test "a temporary table can be approved between runs" with scenarios {
  with_site(example_json, () => {
    write_file("draft.json", example_json.replace("[1400, 700, 500]", "[1400, 700, 499]"))
    expect run_command("apply draft.json site").stdout.ends_with("4 changed, 2 remaining\n")
    expect run_command("apply net.json site").stdout.ends_with("2 changed, 0 remaining\n")
  })
}

test "a network that leaves out a table that's in use is refused" with scenarios {
  with_site(fork_json, () => {
    give_fault("mill", "dies-after-write")
    expect run_command("apply net.json site") == CommandResult {
      exit_code: 1,
      stdout: """
        wave 1: north -> temporary slow
        wave 1: school -> new
        wave 2: mill -> new (not confirmed)
        changed: north: old -> temporary slow
        changed: school: old -> new
        unreachable: mill, taken to be on old or new
        remaining: north, on temporary slow: held up by mill
        remaining: mill, on old or new: held up by mill
        2 changed, 2 remaining

        """,
    }

    write_file("edited.json", fork_json.replace(`"slow": [1400, 500]`, ""))
    expect run_command("rollback edited.json site")
      == refused("north may hold [1400, 500], which the network doesn't list for it")
  })
}

test "a site without a journal is refused" with scenarios {
  with_site(example_json, () => {
    expect run_command("apply net.json .").exit_code == 2
    write_file("site/journal.json", "")
    expect run_command("apply net.json site").exit_code == 2 and is_at(:rollback)
  })
}

test "a write that's held back isn't confirmed, and holds up its feeder" with scenarios {
  with_site(pair_json, () => {
    give_fault("docks", "delays-writes")
    expect run_command("apply net.json site") == CommandResult {
      exit_code: 1,
      stdout: """
        wave 1: docks -> new (not confirmed)
        not taking writes: docks, taken to be on old or new
        remaining: south, on old: held up by docks
        remaining: docks, on old or new: held up by docks
        0 changed, 2 remaining

        """,
    }
  })
}

test "a write that arrives after its run has ended is picked up by the next" with scenarios {
  with_site(example_json, () => {
    give_fault("docks", "delays-writes")
    for _ in 0..2 {
      stalled = run_command("apply net.json site")
      expect stalled.exit_code == 1
      expect stalled.stdout.contains("not taking writes: docks, taken to be on old or new\n")
      expect stalled.stdout.contains("remaining: south, on old: held up by docks\n")
    }

    give_fault("docks", "healthy")
    expect run_command("apply net.json site").stdout.contains("changed: docks: old -> new\n")
    expect is_at(:retune)
  })
}

test "a rollback reports undoing a write that had arrived without being confirmed" with scenarios {
  with_site(example_json, () => {
    give_fault("school", "dies-after-write")
    expect run_command("apply net.json site").exit_code == 1
    expect run_command("rollback net.json site").exit_code == 1

    give_fault("school", "healthy")
    expect run_command("rollback net.json site") == CommandResult {
      stdout: "wave 1: school -> old\nchanged: school: new -> old\n1 changed, 0 remaining\n",
    }
  })
}

// What the report calls each table that the simulated breakers really hold.
fn held_names() -> List<Text> {
  (net, tables) = (example(), held())
  List.filled_by(tables.size, at => {
    setting = net.breakers[at].settings.first_where(listed => listed.times == tables[at])
    copy (setting else panic("a breaker holds a table that isn't listed")).name
  })
}

test "over many runs and faults, a report has every change that the breakers show" with scenarios {
  var rng = random.new(each(0..40))
  with_site(example_json, () => {
    var reported = held_names()
    for _ in 0..5 {
      for breaker in example().breakers {
        fault = ["unreachable", "dies-after-write", "delays-writes"][rng.below(3)]
        give_fault(breaker.id, if rng.chance(0.3) { fault } else { "healthy" })
      }

      before = held_names()
      stdout = run_command("{["apply", "rollback"][rng.below(2)]} net.json site").stdout
      after = held_names()
      for at, breaker in example().breakers {
        // A breaker that was lost may not have shown its table.
        line = stdout.lines().first_where(text => text.starts_with("changed: {breaker.id}: "))
        if not stdout.contains("{breaker.id}, taken to be on") {
          // If this run didn't change it, an earlier one may have, without being able to say so.
          from = if before[at] != after[at] { before[at] } else { reported[at] }
          expect (line is none) == (from == after[at])
          expect line is none or line == "changed: {breaker.id}: {from} -> {after[at]}"
        }

        if line?.cut_text(" -> ") is some((_, some(to))) { reported[at] = to }
      }
    }
  })
}

// Tests of `plan`, and of how far each command searches.
import json
import server/scenarios { CommandResult, run_command, write_file }
import ../main { give_fault, with_network, with_site }
import ../network { Millis }
import ../network_file { Entry, NetworkFile }
import ../samples { example_json }
import ./networks { example_waves, fork_json }

test "plan prints the waves" with scenarios {
  with_network(example_json, () => {
    expect run_command("plan net.json") == CommandResult { stdout: example_waves }
  })
}

test "plan names the tables that cross with no way past" with scenarios {
  with_network(example_json.replace("[1400, 700, 500]", "[1400, 700, 499]"), () => {
    result = run_command("plan net.json")
    expect result.exit_code == 1
    expect result.stdout.ends_with("""
      wave 3: intake -> new
      remaining: north, on old: no safe order was found past mill
      remaining: mill, on old: no safe order was found past north
      Run propose to find temporary tables that would get past, or search further with --lookahead.

      """)
  })
}

test "a temporary table takes two writes, so a lookahead of one can't use it" with scenarios {
  with_network(fork_json, () => {
    expect run_command("plan net.json") == CommandResult {
      stdout: """
        wave 1: north -> temporary slow
        wave 1: school -> new
        wave 2: mill -> new
        wave 3: north -> new

        """,
    }

    expect run_command("plan net.json --lookahead 1") == CommandResult {
      exit_code: 1,
      stdout: """
        wave 1: school -> new
        remaining: north, on old: no safe order was found past mill
        remaining: mill, on old: no safe order was found past north

        """
        + search_further,
    }
  })
}

// Each breaker below `top` can only change while `top` is on the temporary table of the same name.
// So `top` needs this many writes, in either direction.
fn needing_writes(count: Size) -> Text {
  below = count - 1
  times = List.filled(2 * below, Millis(0))
  var top = Entry { id: "top", old_ms: [], new_ms: [] }, entries = List<Entry>()
  for _ in 0..below {
    top.old_ms.extend([2, 1])
    top.new_ms.extend([1, 2])
  }

  for at in 0..below {
    var entry = Entry { id: "b{at}", fed_by: "top", old_ms: times, new_ms: times }
    entry.old_ms[2 * at] = 1
    entry.new_ms[2 * at + 1] = 1
    entries.push(entry)
    top.temporary_ms["b{at}"] = top.new_ms[..2 * at] + [2, 2] + top.old_ms[2 * at + 2..]
  }

  json.encode(NetworkFile {
    margin_ms: 1,
    fault_currents_amps: List.filled_by(times.size, at => at + 1),
    breakers: [top] + entries,
  })
}

const search_further =
  "Run propose to find temporary tables that would get past, or search further with --lookahead.\n"

test "plan searches four writes deep, unless --lookahead says otherwise" with scenarios {
  with_network(example_json, () => {
    (writes, option, is_enough) = each(
      (4, "", true),
      (5, "", false),
      (4, "--lookahead 3", false),
      (5, "--lookahead 5", true),
      (5, "--lookahead {Int.max_value()}", true),
    )
    write_file("deep.json", needing_writes(writes))
    result = run_command("plan deep.json {option}")
    expect result.exit_code == if is_enough { 0 } else { 1 }
    expect result.stdout.count(": top -> ") == if is_enough { writes } else { 0 }
    expect result.stdout.ends_with(search_further) == not is_enough
  })
}

test "propose searches four writes deep, unless --lookahead says otherwise" with scenarios {
  with_network(example_json, () => {
    (writes, option, summary) = each(
      (5, "", "1 proposed, 0 remaining\n"),
      (5, "--lookahead 5", "0 proposed, 0 remaining\n"),
      (4, "", "0 proposed, 0 remaining\n"),
      (4, "--lookahead 1", "0 proposed, 4 remaining\n"),
      (5, "--lookahead {Int.max_value()}", "0 proposed, 0 remaining\n"),
    )
    write_file("deep.json", needing_writes(writes))
    expect run_command("propose deep.json {option}").stdout.ends_with(summary)
  })
}

test "apply, rollback and their reports all follow --lookahead" with scenarios {
  with_network(example_json, () => {
    write_file("deep.json", needing_writes(5))
    expect run_command("setup deep.json site") == CommandResult {}
    for command in ["apply", "rollback"] {
      shallow = run_command("{command} deep.json site")
      expect shallow.exit_code == 1
      expect shallow.stdout.ends_with(search_further + "0 changed, 5 remaining\n")

      give_fault("b0", "unreachable")
      held_up = run_command("{command} deep.json site --lookahead 5")
      expect held_up.exit_code == 1 and held_up.stdout.count(": held up by b0\n") == 5

      give_fault("b0", "healthy")
      deep = run_command("{command} deep.json site --lookahead 5")
      expect deep.exit_code == 0 and deep.stdout.ends_with("5 changed, 0 remaining\n")
    }
  })
}

test "a long lookahead ends at once when no order could do more" with scenarios {
  with_site(example_json, () => {
    write_file("draft.json", example_json.replace("[1400, 700, 500]", "[1400, 700, 499]"))
    expect run_command("plan draft.json --lookahead 30") == run_command("plan draft.json")

    give_fault("docks", "unreachable")
    held_up = run_command("apply net.json site --lookahead 30")
    expect held_up.stdout.ends_with("3 changed, 3 remaining\n")

    give_fault("south", "unreachable")
    expect run_command("apply net.json site --lookahead {Int.max_value()}").stdout
      .contains("remaining: intake, on old: held up by south, docks\n")
  })
}

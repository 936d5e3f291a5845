// Tests of `propose`, and of the copy of the network that it writes.
import json
import random
import server/scenarios { CommandResult, read_file, read_file_bytes, run_command, write_file }
import ../main { give_fault, refused, with_network, with_site }
import ../samples { example_json, random_file }
import ./site_files { all_files, held_by }

// North and mill cross, and no temporary table has been approved.
const crossed_json: [u8] = embed "../../example/crossed.json"

const crossed_proposal = """
  crossing: north feeds mill: north first is 400 ms short at 1000 A, mill first is 200 ms short at 12000 A
  propose: mill: faster [800, 400, 100]
  1 proposed, 0 remaining

  """

test "propose gets a retune that's part-way past a crossing, by way of its copy" with scenarios {
  with_site(crossed_json, () => {
    expect run_command("apply net.json site").stdout.ends_with("2 changed, 2 remaining\n")

    var before = all_files()
    expect run_command("propose net.json") == CommandResult { stdout: crossed_proposal }
    expect all_files() == before

    expect run_command("propose net.json --out approved.json")
      == CommandResult { stdout: crossed_proposal }
    before["approved.json"] = read_file_bytes("approved.json") else panic("the copy is missing")
    expect all_files() == before

    expect run_command("apply approved.json site") == CommandResult {
      stdout: """
        wave 1: mill -> temporary faster
        wave 2: north -> new
        wave 3: mill -> new
        changed: north: old -> new
        changed: mill: old -> new
        2 changed, 0 remaining

        """,
    }
  })
}

test "one proposed table can serve two crossings, under a name that's free" with scenarios {
  source = """
    \{"margin_ms": 100, "fault_currents_amps": [8000, 2000, 500], "breakers": [
      \{"id": "pump", "fed_by": "bus", "old_ms": [200, 400, 700], "new_ms": [300, 500, 600]},
      \{"id": "yard", "old_ms": [300, 600, 900], "new_ms": [400, 600, 800],
        "temporary_ms": \{"slow": [400, 600, 900]}},
      \{"id": "bus", "old_ms": [300, 500, 800], "new_ms": [400, 600, 700],
        "temporary_ms": \{"slower": [300, 500, 900]}},
      \{"id": "crane", "fed_by": "yard", "old_ms": [200, 400, 800], "new_ms": [300, 400, 700]},
      \{"id": "kiln", "fed_by": "bus", "old_ms": [150, 300, 650], "new_ms": [220, 450, 500]}]}
    """
  with_network(source, () => {
    expect run_command("propose net.json") == CommandResult {
      stdout: """
        crossing: bus feeds pump: bus first is 100 ms short at 500 A, pump first is 100 ms short at 8000 A
        crossing: bus feeds kiln: bus first is 50 ms short at 500 A, kiln first is 50 ms short at 2000 A
        propose: bus: slower-2 [400, 600, 800]
        1 proposed, 0 remaining

        """,
    }
  })
}

test "may_propose limits the candidates, and not the approved tables" with scenarios {
  source = """
    \{"margin_ms": 100, "fault_currents_amps": [1000, 4000], "breakers": [
      \{"id": "top", "old_ms": [600, 400], "new_ms": [500, 500]},
      \{"id": "middle", "fed_by": "top", "old_ms": [500, 300], "new_ms": [400, 400]},
      \{"id": "low", "fed_by": "middle", "old_ms": [400, 200], "new_ms": [300, 300],
        "may_propose": ["slower"]},
      \{"id": "spur", "fed_by": "top", "old_ms": [500, 250], "new_ms": [350, 380],
        "may_propose": [], "temporary_ms": \{"quick": [350, 250]}}]}
    """
  with_network(source, () => {
    expect run_command("propose net.json") == CommandResult {
      stdout: """
        crossing: top feeds middle: top first is 100 ms short at 1000 A, middle first is 100 ms short at 4000 A
        crossing: middle feeds low: middle first is 100 ms short at 1000 A, low first is 100 ms short at 4000 A
        crossing: top feeds spur: top first is 100 ms short at 1000 A, spur first is 80 ms short at 4000 A
        propose: top: slower [600, 500]
        propose: middle: slower [500, 400]
        2 proposed, 0 remaining

        """,
    }
  })
}

const partly_stuck_json = """
  \{"margin_ms": 100, "fault_currents_amps": [1000, 4000], "breakers": [
    \{"id": "grid", "old_ms": [1000, 800], "new_ms": [900, 900],
      "may_propose": ["faster"]},
    \{"id": "ring", "fed_by": "grid", "old_ms": [900, 700], "new_ms": [800, 800],
      "may_propose": []},
    \{"id": "east", "fed_by": "ring", "old_ms": [700, 500], "new_ms": [650, 700]},
    \{"id": "farm", "fed_by": "east", "old_ms": [600, 400], "new_ms": [500, 600]},
    \{"id": "west", "fed_by": "ring", "old_ms": [500, 300], "new_ms": [400, 400]},
    \{"id": "quarry", "fed_by": "west", "old_ms": [400, 200], "new_ms": [300, 300],
      "may_propose": ["slower"]}]}
  """

test "propose lists what would remain, and no table that wouldn't help" with scenarios {
  with_network(partly_stuck_json, () => {
    expect run_command("propose net.json") == CommandResult {
      exit_code: 1,
      stdout: """
        crossing: grid feeds ring: grid first is 100 ms short at 1000 A, ring first is 100 ms short at 4000 A
        crossing: east feeds farm: east first is 50 ms short at 1000 A, farm first is 200 ms short at 4000 A
        crossing: west feeds quarry: west first is 100 ms short at 1000 A, quarry first is 100 ms short at 4000 A
        propose: west: slower [500, 400]
        remaining: grid, on old: no safe order was found past ring
        remaining: ring, on old: no safe order was found past grid
        remaining: east, on old: no safe order was found past ring, farm
        remaining: farm, on old: no safe order was found past east
        1 proposed, 4 remaining

        """,
    }

    expect run_command("propose net.json --lookahead 30") == run_command("propose net.json")
    expect run_command("plan net.json") == CommandResult {
      exit_code: 1,
      stdout: """
        remaining: grid, on old: no safe order was found past ring
        remaining: ring, on old: no safe order was found past grid
        remaining: east, on old: no safe order was found past ring, farm
        remaining: farm, on old: no safe order was found past east
        remaining: west, on old: no safe order was found past quarry
        remaining: quarry, on old: no safe order was found past west
        Run propose to find temporary tables that would get past, or search further with --lookahead.

        """,
    }
  })
}

test "propose refuses a bad network, and writes no copy" with scenarios {
  with_network(example_json, () => {
    expect run_command("propose x --out y") == refused(`"x": no such file or folder`)
    write_file("x", example_json.replace(`"mill"`, `"docks"`))
    expect run_command("propose x --out y") == refused("x: docks is listed twice")
    expect read_file("y") is none
  })
}

test "propose refuses a file that exists or can't be written, and prints nothing" with scenarios {
  with_site(crossed_json, () => {
    write_file("empty", "")
    out = each("net.json", "empty", "site", "site/journal.json", "nowhere/x.json", "net.json/x")
    before = all_files()
    result = run_command("propose net.json --out {out}")
    expect result.exit_code == 2 and result.stdout == "" and result.stderr.contains(out)
    expect all_files() == before
  })
}

test "propose writes its copy even if that adds nothing, or changes remain" with scenarios {
  with_network(example_json, () => {
    expect run_command("propose net.json --out same.json")
      == CommandResult { stdout: "0 proposed, 0 remaining\n" }
    expect json.equals(read_file_bytes("same.json") else [], example_json)

    write_file("stuck.json", partly_stuck_json)
    expect run_command("propose stuck.json --out better.json").exit_code == 1
    expect run_command("propose better.json").stdout.ends_with("0 proposed, 4 remaining\n")
  })
}

fn remaining_lines(result: CommandResult) -> List<Text> {
  result.stdout.lines().filter(line => line.starts_with("remaining: ")).map(line => copy line)
}

test "with propose's copy, a retune finishes each change that isn't listed as remaining"
    with scenarios {
  var rng = random.new(each(0..150))
  file = random_file(edit rng, rng.between(2, 7))
  option = "--lookahead {rng.between(1, 4)}"
  with_network(json.encode(file), () => {
    proposed = run_command("propose net.json --out approved.json {option}")
    expect run_command("propose net.json {option}") == proposed
    expect proposed.exit_code == if remaining_lines(proposed).is_empty() { 0 } else { 1 }

    expect run_command("setup net.json site") == CommandResult {}
    applied = run_command("apply approved.json site {option}")
    expect applied.exit_code == proposed.exit_code
    expect remaining_lines(applied) == remaining_lines(proposed)
    for entry in file.breakers {
      is_listed = proposed.stdout.contains("remaining: {entry.id},")
      expect held_by(entry.id) == if is_listed { entry.old_ms } else { entry.new_ms }
    }
  })
}

test "a site takes propose's copy while one breaker is on a temporary table and one is in doubt"
    with scenarios {
  // Docks now crosses south.
  source = example_json
    .replace("[1200, 600, 350]", "[1200, 600, 650]")
    .replace("[1500, 900, 600]", "[1500, 900, 850]")
    .replace("[2600, 1500, 900]", "[2600, 1500, 1100]")
  with_site(source, () => {
    give_fault("mill", "dies-after-write")
    expect run_command("apply net.json site").stdout.contains("north, on temporary slow")
    expect run_command("propose net.json --out copy.json").stdout.contains("propose: docks: faster")

    expect run_command("apply copy.json site").stdout.ends_with("2 changed, 2 remaining\n")
    give_fault("mill", "healthy")
    expect run_command("{each("apply", "rollback")} copy.json site").exit_code == 0
  })
}

test "after a kill, a power cut or a bad disk, propose's copy is whole or isn't there"
    with scenarios {
  with_network(crossed_json, () => {
    expect run_command("propose net.json --out whole.json").exit_code == 0
    result = simulate(() => run_command("propose net.json --out copy.json"))
    expect read_file_bytes("net.json") == crossed_json
    expect result.exit_code != 2 or result.stdout == ""
    if read_file("copy.json") is none {
      expect result.exit_code != 0 and result.stdout == ""
      expect run_command("propose net.json --out copy.json").exit_code == 0
    }

    expect read_file("copy.json") == read_file("whole.json")
  })
}

test "of two runs of propose that write the same file at once, one is refused" with scenarios {
  with_network(crossed_json, () => {
    write_file("other.json", example_json)
    scenarios.check_concurrent("propose net.json --out x.json", "propose other.json --out x.json")
  })
}

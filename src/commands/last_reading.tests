// Tests of what a run finds when it reads the breakers again, after its last write.
import tasks
import server/scenarios { CommandResult, run_command }
import ../main { give_fault, stopped_by_strays, with_site }
import ./networks { pair_json }
import ./site_files { BreakerFile, read_journal, set_by_hand, write_breaker }

// Retunes the pair, and interferes once docks is confirmed and south's write is about to be sent.
fn apply_to_pair(option: Str, interfere: concurrent fn()) -> CommandResult {
  (result, _) = tasks.all(
    () => run_command("apply net.json site {option}"),
    () => {
      while read_journal().breakers["south"].unconfirmed is none { _ = tasks.sleep(1ms) }
      interfere()
    },
  )

  result
}

test "a table that's set by hand after its breaker's write stops the run" with scenarios {
  with_site(pair_json, () => {
    result = apply_to_pair(each("", "--adopt"), () => set_by_hand("docks", [1500, 800]))
    expect result == stopped_by_strays("""
      wave 1: docks -> new
      wave 2: south -> new
      changed: south: old -> new
      changed: docks: old -> new
      stray table: docks read back [1500, 800], and should be on new
      margin at risk: south feeds docks: 200 ms short at 1000 A

      """)

    give_fault("docks", "unreachable")
    expect run_command("rollback net.json site").exit_code == 3
  })
}

test "a breaker that stops answering after its write is reported as unreachable" with scenarios {
  with_site(pair_json, () => {
    dead = BreakerFile { revision: 1, times_ms: [1200, 600], fault: "unreachable" }
    result = apply_to_pair("", () => write_breaker("docks", dead))
    expect result.exit_code == 0
    expect result.stdout.ends_with(
      "unreachable: docks, taken to be on new\n2 changed, 0 remaining\n"
    )
  })
}

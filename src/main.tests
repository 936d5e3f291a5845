// These tests run the real main on a simulated machine.
import server/scenarios { CommandResult, run_command, write_file }

import ./samples { example_json }

fn with_example(scene: fn()) {
  scenarios.run(main, autostart: false, files: [("net.json", example_json)], scene)
}

fn refused(message: Str) -> CommandResult {
  CommandResult { exit_code: 2, stderr: "retune: {message}\n" }
}

test "a missing or invalid network is refused" with scenarios {
  with_example(() => {
    expect run_command("plan x") == refused(`"x": no such file or folder`)
    write_file("x", example_json.replace(`"mill"`, `"docks"`))
    expect run_command("plan x") == refused("x: docks is listed twice")
  })
}

const example_waves = """
  wave 1: north -> temporary slow
  wave 1: school -> new
  wave 1: docks -> new
  wave 2: mill -> new
  wave 2: south -> new
  wave 3: intake -> new
  wave 3: north -> new

  """

test "plan prints the waves" with scenarios {
  with_example(() => {
    expect run_command("plan net.json") == CommandResult { stdout: example_waves }
  })
}

test "plan names the tables that cross with no way past" with scenarios {
  with_example(() => {
    write_file("net.json", example_json.replace("[1400, 700, 500]", "[1400, 700, 499]"))
    result = run_command("plan net.json")
    expect result.exit_code == 1
    expect result.stdout.ends_with("""
      wave 3: intake -> new
      remaining: north: no safe order was found past mill
      remaining: mill: no safe order was found past north
      Approve another temporary table, or search further with --lookahead.

      """)
  })
}

fn with_site(scene: fn()) {
  with_example(() => {
    expect run_command("setup net.json site") == CommandResult {}
    scene()
  })
}

test "a site is set up once, and its breakers can be given faults" with scenarios {
  with_site(() => {
    expect run_command("setup net.json site") == refused("site is already set up")
    expect run_command("fault site mill dies-after-write") == CommandResult {}
    expect run_command("fault site dam healthy") == refused("there's no simulated breaker dam")
    expect run_command("fault site mill tired").exit_code == 2
  })
}

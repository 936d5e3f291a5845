// The tests here and in commands/ run the real main on a simulated machine. This file has the ways
// to start one, and the tests of the command line. Each file in commands/ has one subject.
import server/scenarios { CommandResult, run_command, write_file }
import ./commands/networks { is_at }
import ./samples { example_json }

// Runs a scene on a machine that has this network in net.json.
pub fn with_network(source: [u8], scene: fn()) {
  scenarios.run(main, autostart: false, files: [("net.json", source)], scene)
}

// The machine also has a site for the network, which has just been set up in the folder `site`.
pub fn with_site(source: [u8], scene: fn()) {
  with_network(source, () => {
    expect run_command("setup net.json site") == CommandResult {}
    scene()
  })
}

pub fn give_fault(id: Str, fault: Str) {
  expect run_command("fault site {id} {fault}").exit_code == 0
}

pub fn refused(message: Str) -> CommandResult {
  CommandResult { exit_code: 2, stderr: "retune: {message}\n" }
}

pub fn stopped_by_strays(stdout: Str) -> CommandResult {
  CommandResult {
    exit_code: 3,
    stdout,
    stderr: "retune: stopped, as a breaker has a table that it wasn't given\n",
  }
}

test "a missing or invalid network is refused" with scenarios {
  with_network(example_json, () => {
    expect run_command("plan x") == refused(`"x": no such file or folder`)
    write_file("x", example_json.replace(`"mill"`, `"docks"`))
    expect run_command("plan x") == refused("x: docks is listed twice")
  })
}

test "each command that reads a network refuses another word in may_propose" with scenarios {
  with_site(example_json, () => {
    write_file(
      "x",
      example_json.replace(`"mill",`, `"mill", "may_propose": ["faster", "quicker"],`),
    )
    result =
      run_command(each("plan x", "propose x", "setup x other", "apply x site", "rollback x site"))
    expect result.exit_code == 2 and result.stdout == "" and result.stderr.contains("may_propose")
  })
}

test "a lookahead that isn't a whole number from 1 up is refused" with scenarios {
  with_site(example_json, () => {
    command =
      each("plan net.json", "propose net.json", "apply net.json site", "rollback net.json site")
    result = run_command("{command} --lookahead {each("0", "-1", "1.5", "deep", "")}")
    expect result.exit_code == 2 and result.stdout == "" and result.stderr.contains("--lookahead")
    expect is_at(:rollback)
  })
}

test "only apply and rollback take --adopt" with scenarios {
  with_network(example_json, () => {
    result = run_command("{each("plan net.json", "propose net.json", "setup net.json x")} --adopt")
    expect result.exit_code == 2 and result.stdout == "" and result.stderr.contains("--adopt")
  })
}

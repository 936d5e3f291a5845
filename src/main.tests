// These tests run the real main on a simulated machine.
import server/scenarios { CommandResult, run_command, write_file }

const example: [u8] = embed "../example/network.json"

fn with_example(scene: fn()) {
  scenarios.run(main, autostart: false, files: [("net.json", example)], scene)
}

fn refused(message: Str) -> CommandResult {
  CommandResult { exit_code: 2, stderr: "retune: {message}\n" }
}

test "a missing or invalid network is refused" with scenarios {
  with_example(() => {
    expect run_command("plan x") == refused(`"x": no such file or folder`)
    write_file("x", example.replace(`"mill"`, `"docks"`))
    expect run_command("plan x") == refused("x: docks is listed twice")
  })
}

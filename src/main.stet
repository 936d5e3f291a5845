import cli
import io
import system
import ./network { Network }
import ./network_file

// Installs new trip settings in an order that keeps each breaker slower than those it feeds.
type Command is cli.Cli =
  | plan(network: cli.File)  // print the order of the writes, and write nothing

// The command couldn't start, so no breaker was written.
type Refused { message: Text }

fn read_network(path: Path) -> Network {
  source = io.read(path) catch e { fail Refused { message: "{e}" } }
  network_file.parse(source) catch e { fail Refused { message: "{path}: {e.message}" } }
}

fn run(command: Command) -> u8 {
  match command {
    :plan(file) => {
      changes = read_network(file.path()).breakers.count(breaker => breaker.new_setting != 0)
      Console.print("{changes} to change")
      0
    }
  }
}

fn main() -> u8 {
  command = cli.read<Command>("retune") catch e { return cli.report(e) }
  run(command) catch e { io.report(2, "retune: {system.unquoted_line(e.message)}") }
}

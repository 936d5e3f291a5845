import cli
import io
import system
import ./grid { Grid }
import ./holdups
import ./network { Network }
import ./network_file
import ./report
import ./routes { Lookahead }
import ./waves

// Installs new trip settings in an order that keeps each breaker slower than those it feeds.
type Command is cli.Cli =
  | plan(network: cli.File, Search)  // print the order of the writes, and write nothing

data Search is cli.Cli {
  lookahead: Lookahead = 4,  // search orders that write one breaker up to N times
}

// The command couldn't start, so no breaker was written.
type Refused { message: Text }

fn read_network(path: Path) -> Network {
  source = io.read(path) catch e { fail Refused { message: "{e}" } }
  network_file.parse(source) catch e { fail Refused { message: "{path}: {e.message}" } }
}

fn print_plan(net: Network, lookahead: Lookahead) -> u8 {
  start = Grid.on_old_settings(net)
  plan = routes.plan(start, :retune, Set(), lookahead)
  for index, wave in waves.schedule(net, plan) {
    for step in wave { Console.print(report.step_line(net, index + 1, step)) }
  }

  remaining = holdups.explain(plan.outcome(start), :retune, Set(), lookahead)
  if remaining.is_empty() { return 0 }
  for holdup in remaining {
    id = net.breakers[holdup.breaker].id
    Console.print("remaining: {id}: {report.cause_text(net, holdup.cause)}")
  }

  Console.print(report.no_order_advice)
  1
}

fn run(command: Command) -> u8 {
  match command {
    :plan(file, search) => print_plan(read_network(file.path()), search.lookahead)
  }
}

fn main() -> u8 {
  command = cli.read<Command>("retune") catch e { return cli.report(e) }
  run(command) catch e { io.report(2, "retune: {system.unquoted_line(e.message)}") }
}

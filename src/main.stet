import cli
import io
import system
import ./grid { Grid }
import ./holdups
import ./journal
import ./network { Network }
import ./network_file
import ./report
import ./routes { Lookahead }
import ./simulator { Fault }
import ./waves

// Installs new trip settings in an order that keeps each breaker slower than those it feeds.
type Command is cli.Cli =
  | plan(network: cli.File, Search)  // print the order of the writes, and write nothing
  | setup(network: cli.File, site: cli.File)  // make simulated breakers, on their old tables
  | fault(site: cli.File, breaker: Text, fault: Fault)  // make a simulated breaker fail or recover

data Search is cli.Cli {
  lookahead: Lookahead = 4,  // search orders that write one breaker up to N times
}

// The command couldn't start, so no breaker was written.
type Refused { message: Text }

fn read_network(path: Path) -> Network {
  source = io.read(path)
  network_file.parse(source) catch e { fail Refused { message: "{path}: {e.message}" } }
}

fn print_plan(net: Network, lookahead: Lookahead) -> u8 {
  start = Grid.on_old_settings(net)
  plan = routes.plan(start, :retune, Set(), lookahead)
  for index, wave in waves.schedule(net, plan) {
    for step in wave { Console.print(report.step_line(net, index + 1, step)) }
  }

  remaining = holdups.explain(plan.outcome(start), :retune, Set(), lookahead)
  if remaining.is_empty() { return 0 }
  for holdup in remaining {
    id = net.breakers[holdup.breaker].id
    Console.print("remaining: {id}: {report.cause_text(net, holdup.cause)}")
  }

  Console.print(report.no_order_advice)
  1
}

// Two runs at once could each make a change that's only safe without the other's.
fn lock_site(site: Path) -> io.Lock {
  io.lock("{site}/", wait: 0s) catch e {
    if e.reason is :busy { fail Refused { message: "{site} is in use by another run" } }
    fail e
  }
}

fn set_up(net: Network, site: Path) {
  io.make_folders(site)
  _lock = lock_site(site)
  if journal.exists(site) { fail Refused { message: "{site} is already set up" } }
  simulator.create(site, net)
  journal.save(site, Grid.on_old_settings(net))  // This is last, as it marks the site as whole.
}

fn run(command: Command) -> u8 {
  match command {
    :plan(file, search) => print_plan(read_network(file.path()), search.lookahead)
    :setup(file, site) => {
      set_up(read_network(file.path()), site.path())
      0
    }
    :fault(site, id, fault) => {
      simulator.set_fault(site.path(), id, fault)
      0
    }
  }
}

fn main() -> u8 {
  command = cli.read<Command>("retune") catch e { return cli.report(e) }
  run(command) catch e {
    message = match e {
      Refused(refusal) => refusal.message
      simulator.Unusable(problem) => problem.message
      io.Error(problem) => "{problem}"
    }

    io.report(2, "retune: {system.unquoted_line(message)}")
  }
}

import cli
import io
import system
import ./breakers { Breakers }
import ./candidates
import ./crossings
import ./evidence
import ./grid { Grid }
import ./holdups
import ./journal
import ./network { Goal, Network }
import ./network_file
import ./proposal
import ./report
import ./rollout { Rollout }
import ./routes { Lookahead }
import ./simulator { Fault, Simulator }
import ./waves

// Installs new trip settings in an order that keeps each breaker slower than those it feeds.
type Command is cli.Cli =
  | plan(network: cli.File, Search)  // print the order of the writes, and write nothing
  | propose(network: cli.File, Proposing)  // find temporary tables that would finish more changes
  | setup(network: cli.File, site: cli.File)  // make simulated breakers, on their old tables
  | apply(network: cli.File, site: cli.File, Moving)  // install the new tables
  | rollback(network: cli.File, site: cli.File, Moving)  // put the old tables back
  // simulate a fault: unreachable, dies-after-write, delays-writes or healthy
  | fault(site: cli.File, breaker: Text, fault: Fault)

const default_lookahead = 4

data Search is cli.Cli {
  lookahead: Lookahead = default_lookahead,  // search orders that write one breaker up to N times
}

data Proposing is cli.Cli {
  lookahead: Lookahead = default_lookahead,  // search orders that write one breaker up to N times
  out: cli.File?,  // also write a copy of the network that has those tables, to a new file
}

data Moving is cli.Cli {
  lookahead: Lookahead = default_lookahead,  // search orders that write one breaker up to N times
  adopt: Bool,  // carry on from a breaker's own table that was set by hand, if that's safe
}

// No write is ever sent until the journal has been saved from a grid that allows for it.
claim before Breakers.write(id, revision, times) {
  last journal.save(_, saved) returned _ and evidence.allows_for(saved, id, revision, times)
}

// A run reads the journal of the site that it has locked, and whose breakers it calls.
claim before journal.load(site, _) {
  last lock_site(site) returned _ and last Simulator.new(site) returned _
}

// A command only opens its site once.
claim before open_site(_) {
  open_site never called and io.Folder.open_or_create never called
}

claim before io.Folder.open_or_create(_) {
  not open_site returned _ and io.Folder.open_or_create never called
}

claim never uses io.Folder.open_to_edit except [open_site, io.Folder.open_or_create]

// Nothing goes round the claims on the functions that write and save.
claim never uses Breakers.write except [carry_out]
claim never uses Breakers.write except [Rollout.send]
claim never uses Breakers.write except [breakers.write_and_read_back]
claim never uses journal.save except [fill_site, carry_out]
claim never uses io.save_new except [propose]

// The next two lists begin alike: a command may read files, open and lock its site, and save
// propose's copy. After the gap, each puts its own limit on every other change to a file.
//
// The first says how: through an open folder, and never by a path that could lead to another site.
claim never uses files except [
  files.read,
  io.Folder.open_to_edit,
  io.Folder.open_or_create,
  io.Folder.lock,
  io.sync_parent,
  io.save_new,

  io.Folder.make_folders,
  io.Folder.save,
  io.Folder.sync,
  simulator.update,
]

// The second says who: only the journal and the simulator, so that their own rules always apply.
claim never uses files except [
  files.read,
  io.Folder.open_to_edit,
  io.Folder.open_or_create,
  io.Folder.lock,
  io.sync_parent,
  io.save_new,

  journal.save,
  simulator.create,
  simulator.set_fault,
  Breakers,
]

// Exit codes.
const changes_remain = 1
const could_not_start = 2
const stopped = 3

// The command couldn't start, so no breaker was written.
type Refused { message: Text }

fn read_network(path: Path) -> Network {
  source = io.read(path)
  network_file.parse(source) catch e { fail bad_network(path, e) }
}

fn bad_network(path: Path, problem: network_file.Invalid) -> Refused {
  Refused { message: "{path}: {problem.message}" }
}

fn print_lines(lines: [Text]) {
  for line in lines { Console.print(line) }
}

fn print_plan(net: Network, lookahead: Lookahead) -> u8 {
  start = Grid.on_old_settings(net)
  plan = routes.plan(start, :retune, Set(), lookahead)
  for index, wave in waves.schedule(net, plan) {
    for step in wave { Console.print(report.step_line(net, index + 1, step)) }
  }

  end = plan.outcome(start)
  remaining = holdups.explain(end, :retune, Set(), lookahead)
  print_lines(report.remaining(end, remaining) + report.advice(remaining))
  if remaining.is_empty() { 0 } else { changes_remain }
}

// Where a retune of healthy breakers ends, from their old tables.
fn planned_end(net: Network, lookahead: Lookahead) -> Grid {
  start = Grid.on_old_settings(net)
  routes.plan(start, :retune, Set(), lookahead).outcome(start)
}

fn propose(path: Path, out: Path?, lookahead: Lookahead) -> u8 {
  // It approves nothing. All that it can write is the new file that was asked for.
  claim never uses Breakers
  claim never uses files except [files.read, io.save_new]
  claim before io.save_new(to, _, _) { out == to }

  // If the network is bad or the copy can't be written, it prints nothing.
  claim if fails { Console.print never called }

  // Each table that's printed or put in the copy is one that its breaker allows.
  claim before report.proposal_line(offer) {
    last io.read(path, _) returned original
      and last network_file.decode(original) returned file
      and candidates.is_offered(file, offer)
  }

  claim before candidates.add_to_copy(original, offers) {
    last io.read(path, _) returned loaded
      and loaded == original
      and last network_file.decode(original) returned file
      and every offer in offers { candidates.is_offered(file, offer) }
  }

  source = io.read(path)
  file = network_file.decode(source)
  stuck = planned_end(file.to_network(), lookahead)
  offers = proposal.choose(file, stuck, lookahead)

  // What remains is planned from the copy itself, just as a retune that uses it will be.
  copied = candidates.add_to_copy(source, offers)
  approved = network_file.parse(copied) catch _ { panic("a copy only adds valid tables") }
  end = planned_end(approved, lookahead)
  remaining = holdups.explain(end, :retune, Set(), lookahead)
  if out is some(to) { io.save_new(to, copied) }

  print_lines(crossings.unfinished(stuck).map(pair => report.crossing_line(stuck.net, pair)))
  for offer in offers { Console.print(report.proposal_line(offer)) }
  print_lines(report.remaining(end, remaining))
  Console.print("{offers.size} proposed, {remaining.size} remaining")
  if remaining.is_empty() { 0 } else { changes_remain }
}

// A command does this before anything else. The open folder stays the same one if it's renamed, or
// if its path comes to lead elsewhere.
fn open_site(site: cli.File) -> io.Folder { io.Folder.open_to_edit(site.path()) }

// Two runs at once could each make a change that's only safe without the other's.
fn lock_site(site: io.Folder) -> io.Lock {
  site.lock(wait: 0s) catch e {
    if e.reason is :busy {
      fail Refused { message: "{site.name} is in use by another run" }
    }

    fail e
  }
}

fn set_up(network_path: Path, site: cli.File) {
  existing = some(open_site(site)) catch io.Error { reason: :missing, .. } { none }

  // A missing folder is only made for a network that's valid.
  net = read_network(network_path)

  // A setup that was cut short may have left the folder's name unsynced.
  if existing is not none { io.sync_parent(site.path()) }
  fill_site(net, existing else io.Folder.open_or_create(site.path()))
}

fn fill_site(net: Network, site: io.Folder) {
  // A site that has a journal is never reset.
  claim before simulator.create(made, _) {
    made == site and last journal.exists(site) returned false
  }

  claim before journal.save(saved, _) { saved == site and simulator.create returned _ }

  _lock = lock_site(site)
  if journal.exists(site) { fail Refused { message: "{site.name} is already set up" } }
  simulator.create(site, net) catch simulator.Used(used) {
    fail Refused {
      message: "the journal of {site.name} is missing, and {used.file} {used.sign}. "
        + "Set up a new site in a fresh folder.",
    }
  }

  journal.save(site, Grid.on_old_settings(net))  // This is last, as it marks the site as whole.
}

fn move_toward(goal: Goal, network_path: Path, site: io.Folder, options: Moving) -> u8 {
  net = read_network(network_path)
  _lock = lock_site(site)
  with Breakers = Simulator.new(site) { carry_out(goal, net, site, options) }
}

spec fn is_finished(end: Grid, goal: Goal) -> Bool {
  every at, state in end.states {
    wanted = if goal is :retune { end.net.breakers[at].new_setting } else { network.old_setting }
    state.confirmed == wanted and state.unconfirmed is none and state.stray is none
  }
}

fn carry_out(goal: Goal, net: Network, site: io.Folder, options: Moving) -> u8 {
  // No save forgets an earlier run's unconfirmed write. `Rollout.run` says the same of its own.
  claim before journal.save(to, saved) {
    last journal.load(from, _) returned loaded and from == to and evidence.follows(loaded, saved)
  }

  claim Rollout.run.calls.size <= 1
  claim never uses Breakers.write except [Rollout.run, Rollout.adopt]
  claim never uses journal.save except [Rollout.run, Rollout.adopt]

  // Tables are only adopted if that was asked for, and before the run has begun a write of its own.
  claim before Rollout.adopt(_, _) { options.adopt and Rollout.run never called }

  // Without --adopt, nothing is written if the journal or the survey has a stray table that hasn't
  // been put right.
  claim before Rollout.send(_, _, _, _) {
    last journal.load returned loaded
      and (options.adopt
        or (evidence.strays_are_put_right(loaded) and evidence.survey_found_no_stray(loaded)))
  }

  // Even with it, each of those breakers has read back one of its own tables.
  claim before Rollout.send(_, _, _, _) {
    last journal.load returned loaded
      and evidence.strays_are_read_again(loaded)
      and evidence.survey_found_own_tables(loaded.net)
  }

  // Nothing is sent once a write, even one for an adoption, has been answered with a stray table.
  claim before Rollout.send(_, _, _, _) { evidence.no_write_found_a_stray() }

  // A table is only reported as adopted once its breaker has read it back in this run, and the
  // journal has been saved with every stray table adopted.
  claim before report.adoption_line(breaker, _, to) {
    breakers.has_shown(breaker.id, breaker.settings[to].times)
      and last journal.save(_, saved) returned _
      and not saved.has_stray()
      and any at, listed in saved.net.breakers {
        listed == breaker and saved.states[at].is_settled_on(to)
      }
  }

  // A change is only reported once its breaker has read that table back, in this run.
  claim before report.write_line(named, _, step, is_confirmed) {
    if is_confirmed { evidence.has_read_back_step(named, step) }
  }

  claim before report.change_line(breaker, _, to) {
    breakers.has_shown(breaker.id, breaker.settings[to].times)
  }

  // It only exits with 0 if the journal has every breaker confirmed on its goal.
  claim if succeeds and result == 0 {
    last journal.save(_, saved) returned _ and is_finished(saved, goal)
  }

  var job = Rollout.survey(journal.load(site, net))
  if options.adopt {
    adopted = job.adopt(site) catch e { return print_unsaved(job, e) }
    print_lines(report.adoptions(net, adopted))
  }

  job.run(site, goal, options.lookahead, (wave_number, step, is_confirmed) => {
    Console.print(report.write_line(net, wave_number, step, is_confirmed))
  }) catch e {
    return print_unsaved(job, e)
  }

  print_outcome(job, goal, options.lookahead)
}

fn print_unsaved(job: Rollout, problem: io.Error) -> u8 {
  print_lines(report.summary(job))
  io.report(stopped, "retune: stopped, as the journal can't be saved: {problem}")
}

fn print_outcome(job: Rollout, goal: Goal, lookahead: Lookahead) -> u8 {
  claim if result == 0 { is_finished(job.now, goal) }

  print_lines(report.summary(job))
  if job.now.has_stray() {
    return io.report(stopped, "retune: stopped, as a breaker has a table that it wasn't given")
  }

  remaining = holdups.explain(job.now, goal, job.frozen(), lookahead)
  print_lines(report.remaining(job.now, remaining) + report.advice(remaining))
  Console.print("{job.changes().size} changed, {remaining.size} remaining")
  if remaining.is_empty() { 0 } else { changes_remain }
}

fn run(command: Command) -> u8 {
  match command {
    :plan(file, search) => print_plan(read_network(file.path()), search.lookahead)
    :propose(file, options) => propose(
      file.path(),
      options.out?.path(),
      options.lookahead,
    ) catch network_file.Invalid(e) {
      fail bad_network(file.path(), e)
    }
    :setup(file, site) => {
      set_up(file.path(), site)
      0
    }
    :apply(file, site, options) => move_toward(:retune, file.path(), open_site(site), options)
    :rollback(file, site, options) => move_toward(:rollback, file.path(), open_site(site), options)
    :fault(site, id, fault) => {
      simulator.set_fault(open_site(site), id, fault)
      0
    }
  }
}

fn main() -> u8 {
  command = cli.read<Command>("retune") catch e { return cli.report(e) }
  run(command) catch e {
    message = match e {
      Refused(refusal) => refusal.message
      journal.Unusable(problem) => problem.message
      simulator.Unusable(problem) => problem.message
      io.Error(problem) => "{problem}"
    }

    io.report(could_not_start, "retune: {system.unquoted_line(message)}")
  }
}

import random
import sim
import system { FakeDisk }
import ./holdups
import ./network { Millis }
import ./network_file { Entry }
import ./samples {
  docks, example, is_safe_in_any_mix, keeps_margins, mill, network_of, north, random_network, south,
  times_of,
}

// Breakers that check the rules themselves, on the tables that they really hold, at every write.
shared type Field {
  net: Network = Network.new(1, []),
  held: List<List<Millis>> = [],
  revisions: List<Revision> = [],
  writes: Int = 0,
  write_time: Duration = 0s,
  garbles: Bool = false,
  silent: Set<Text> = Set(),

  // A crew is setting tables that a run can't see, so the run can't be held to the margins.
  is_tampered_with: Bool = false,

  // Writes to these breakers are kept in `delayed`, for the test to deliver.
  slow: Set<Text> = Set(),
  delayed: List<(Text, Revision, List<Millis>)> = [],

  // A delayed write arrives by itself, just as its breaker comes to the revision that it's aimed
  // at.
  delivers_when_due: Bool = false,
}

fn Field.position(self, id: Str) -> Size {
  @net.breakers.find_where(breaker => breaker.id == id) else panic("no such breaker")
}

fn Field.deliver(edit self, id: Str, revision: Revision, times: [Millis]) {
  at = @position(id)
  if revision != @revisions[at] { return }
  expect @net.breakers[at].settings.any(setting => setting.times == times)
  @held[at] = times
  @revisions[at] += 1
  @writes += 1
  expect @is_tampered_with or keeps_margins(@net, @held)
  if @garbles and id == "docks" { @held[at][0] += 1 }
  if @delivers_when_due {
    due = @delayed.first_where(((to, aim, _)) => to == id and aim == @revisions[at]) else return
    @deliver(id, due.1, due.2)
  }
}

Field is Breakers {
  fn read(self, id: Str) -> Breakers.read {
    if @silent.has(id) { return :no_answer }
    :reading(Reading { revision: @revisions[@position(id)], times: @held[@position(id)] })
  }

  fn write(edit self, id: Str, revision: Revision, times: [Millis]) -> Breakers.write {
    Sim.delay(@write_time.ms())
    if @silent.has(id) { return :no_answer }
    if @slow.has(id) { @delayed.push((id, revision, times)) } else { @deliver(id, revision, times) }
    :sent
  }
}

with Breakers = Field {}, Fs, Disk, FileInfo, FileControl = FakeDisk.new()

fn site() -> io.Folder { io.Folder.open_to_edit(".") }

fn set_up(net: Network) {
  Breakers.net = net
  Breakers.held = times_of(net, List.filled(net.breakers.size, Size(0)))
  Breakers.revisions = List.filled(net.breakers.size, Revision(0))
  journal.save(site(), Grid.on_old_settings(net))
}

// Each run starts from the journal, as a command does.
fn run_toward(goal: Goal, adopts: Bool = false) -> Rollout {
  var rollout = Rollout.survey(journal.load(site(), Breakers.net))
  if adopts { _ = rollout.adopt(site()) }
  rollout.run(site(), goal, 4, (_, step, is_confirmed) => {
    if is_confirmed {
      expect Breakers.held[step.breaker] == Breakers.net.times(step.breaker, step.setting)
    }
  })

  rollout
}

fn is_at(goal: Goal) -> Bool {
  net = copy Breakers.net
  Breakers.held == times_of(net, net.breakers.map(breaker => breaker.target(goal)))
}

fn deliver_delayed() {
  for (id, revision, times) in copy Breakers.delayed { Breakers.deliver(id, revision, times) }
}

test "a retune and a rollback write no more than they need to" {
  set_up(example())
  _ = run_toward(:retune)
  expect is_at(:retune) and Breakers.writes == 7
  _ = run_toward(:retune)
  expect Breakers.writes == 7
  _ = run_toward(:rollback)
  expect is_at(:rollback) and Breakers.writes == 14
}

test "whatever is lost, late or killed, the margins hold, and the next run finishes" {
  set_up(example())
  (first, second) = (each(Goal.all), each(Goal.all))
  if first is :rollback { _ = run_toward(:retune) }
  simulate(() => sim.with_crashes(() => {
    _ = run_toward(first) catch _ { return }
    _ = run_toward(second) catch _ { return }
  }))

  _ = run_toward(second)
  expect is_at(second)
}

test "a write that's still on its way can't undo a rollback" {
  set_up(example())
  Breakers.slow.add("docks")
  stalled = run_toward(:retune)
  expect stalled.contacts[docks] == :lost(:ignores_writes)
  expect stalled.now.states[south].is_settled_on(0)

  Breakers.slow.clear()
  _ = run_toward(:rollback)
  deliver_delayed()
  expect is_at(:rollback)
}

test "an unconfirmed write is remembered while its breaker is unreachable" {
  set_up(example())
  Breakers.slow.add("mill")
  _ = run_toward(:retune)
  Breakers.silent.add("mill")
  expect run_toward(each(Goal.all)).now.states[north].is_settled_on(2)
  deliver_delayed()
  expect Breakers.held[mill] == [800, 400, 300]
}

test "a table that reads back wrong stops all writes, even once its breaker is unreachable" {
  set_up(example())
  Breakers.garbles = true
  expect run_toward(:retune).now.states[docks].stray == [1201, 600, 350]
  expect Breakers.writes == 3

  if each(true, false) { Breakers.silent.add("docks") }
  expect run_toward(each(Goal.all)).now.has_stray() and Breakers.writes == 3

  Breakers.silent.clear()
  Breakers.held[docks][0] -= 1
  _ = run_toward(:retune)
  expect is_at(:retune)
}

// Docks comes first, and the others all change in the same wave as it does.
fn wide_network(size: Size) -> Network {
  network_of(List.filled_by(size, at => Entry {
    id: if at == 0 { "docks" } else { "b{at}" },
    old_ms: [1],
    new_ms: [2],
  }))
}

test "a table that reads back wrong stops the rest of its own wave" {
  sim.set_max_delay(0ms)
  set_up(wide_network(200))
  Breakers.write_time = 100ms
  Breakers.garbles = true
  stopped = run_toward(:retune)
  expect stopped.now.has_stray() and Breakers.writes == 64
  expect stopped.frozen().is_empty()

  Breakers.garbles = false
  Breakers.held[0] = [2]
  _ = run_toward(:retune)
  expect is_at(:retune)
}

test "a write isn't sent again once any breaker has read back a wrong table" {
  sim.set_max_delay(0ms)
  set_up(wide_network(2))
  Breakers.slow = Set.of(["docks", "b1"])
  if each(true, false) { _ = run_toward(:retune) }  // Then the writes below settle that run's.
  Breakers.delayed.clear()

  var rollout = Rollout.survey(journal.load(site(), Breakers.net))
  Breakers.write_time = 100ms
  Breakers.held[0] = [9]
  rollout.run(site(), :retune, 4, (_, _, is_confirmed) => expect not is_confirmed)
  expect rollout.now.states[0].stray == [9] and Breakers.delayed.size == 2
  expect rollout.frozen().is_empty()
}

test "the margins hold over many runs, as breakers fail and old writes arrive at any wave" {
  var rng = random.new(each(0..150))
  net = random_network(edit rng, 7)
  set_up(net)
  for _ in 0..5 {
    var rollout = Rollout.survey(journal.load(site(), net))
    rollout.run(site(), Goal.all[rng.below(2)], 4, (_, _, _) => {
      id = "b{rng.below(7)}"
      match rng.below(6) {
        0 => _ = Breakers.silent.add(id)
        1 | 2 => _ = Breakers.slow.add(id)
        3 => if rng.choice(Breakers.delayed) is some((late, revision, times)) {
          Breakers.deliver(late, revision, times)
        }
        else => {}
      }
    })

    for at, state in rollout.now.states {
      expect [state.confirmed, state.latest()].any(
        setting => net.times(at, setting) == Breakers.held[at]
      )
    }

    Breakers.silent.retain(_ => rng.chance(0.5))
    Breakers.slow.retain(_ => rng.chance(0.5))
  }

  Breakers.silent.clear()
  Breakers.slow.clear()
  _ = run_toward(:rollback)
  deliver_delayed()
  expect is_at(:rollback)
}

test "the breakers in a wave are written at the same time" {
  sim.set_max_delay(0ms)
  set_up(network_of(List.filled_by(40, at => Entry { id: "b{at}", old_ms: [1], new_ms: [2] })))
  Breakers.write_time = 1s
  began = Clock.monotonic()
  _ = run_toward(:retune)
  expect is_at(:retune) and 1s <= Clock.monotonic() - began < 2s
}

test "a call is tried three times, and its breaker is then left alone" {
  set_up(example())
  Breakers.silent.add("docks")
  Breakers.slow.add("school")
  _ = run_toward(:retune)
  expect Breakers.read.calls.count(call => call.args.id == "docks") == 3
  expect Breakers.write.calls.count(call => call.args.id == "docks") == 0
  expect Breakers.write.calls.count(call => call.args.id == "school") == 3
}

test "a write that arrives with no answer is confirmed by a reading, after 2 s" {
  sim.set_max_delay(0ms)
  set_up(wide_network(1))
  Breakers.write_time = 1m
  began = Clock.monotonic()
  expect run_toward(:retune).now.states[0].is_settled_on(1)
  expect Breakers.write.calls.size == 1 and Clock.monotonic() - began == 2s
}

test "a run settles an earlier run's write by sending the confirmed table to its revision" {
  set_up(wide_network(1))
  Breakers.slow.add("docks")
  _ = run_toward(:retune)
  Breakers.delayed.clear()
  _ = run_toward(each(Goal.all))
  expect Breakers.delayed == List.filled(3, ("docks", Revision(0), [1]))
}

// A crew gives a breaker one of its own tables, at the panel.
fn Field.set_by_hand(edit self, at: Size, setting: Size) {
  @held[at] = @net.times(at, setting)
  @revisions[at] += 1
}

test "an adoption is saved before any write, and the next run carries on from it" {
  set_up(example())
  Breakers.set_by_hand(docks, 1)
  var rollout = Rollout.survey(journal.load(site(), Breakers.net))
  _ = rollout.adopt(site())
  expect rollout.now.states[docks].is_settled_on(1) and Breakers.writes == 0

  _ = run_toward(:retune)
  expect is_at(:retune) and Breakers.writes == 6
}

test "a table that turns up after an adoption stops the run, and the adoption stays" {
  set_up(example())
  Breakers.set_by_hand(north, 2)
  Breakers.garbles = true
  expect run_toward(:retune, adopts: true).now.states[docks].stray == [1201, 600, 350]
  expect journal.load(site(), Breakers.net).states[north].is_settled_on(2)
  expect Breakers.held[south] == Breakers.net.times(south, 0)
}

test "a breaker's own table isn't adopted if it only shows up later in the run" {
  set_up(example())
  Breakers.set_by_hand(docks, 1)
  var rollout = Rollout.survey(journal.load(site(), Breakers.net))
  _ = rollout.adopt(site())
  Breakers.set_by_hand(north, 1)
  Breakers.set_by_hand(mill, 1)
  rollout.run(site(), :retune, 4, (wave_number, _, _) => expect wave_number == 1)
  expect rollout.now.states[north].stray == [1000, 700, 500]
}

test "a table isn't adopted while a write, or the one that settles it, could land on top of it" {
  set_up(example())
  Breakers.slow.add("north")
  for _ in 0..2 { _ = run_toward(:retune) }
  writes = Breakers.writes

  // These panels leave the revision alone.
  for at in [north, mill] { Breakers.held[at] = Breakers.net.times(at, 1) }
  expect run_toward(each(Goal.all), adopts: true).now.has_stray() and Breakers.writes == writes

  // Once it has moved on, they can't.
  Breakers.set_by_hand(north, 1)
  _ = run_toward(:retune, adopts: true)
  deliver_delayed()
  expect is_at(:retune)
}

test "whatever is lost, late or killed while adopting, the next run that adopts finishes" {
  set_up(example())
  for at in [north, mill] { Breakers.set_by_hand(at, 1) }
  (first, second) = (each(Goal.all), each(Goal.all))
  simulate(() => sim.with_crashes(() => {
    _ = run_toward(first, adopts: true) catch _ { return }
  }))

  _ = run_toward(second, adopts: true)
  expect is_at(second)
}

// What --adopt should leave of the states that a survey found, and which breakers it should write,
// by README.md's rules and the rule on margins. Every table here is its breaker's own, and setting
// one moves the revision on.
fn expected_after_adopting(net: Network, found: [State]) -> (List<State>, Set<Text>) {
  var states = copy found
  for at, breaker in net.breakers {
    if found[at].stray is none { continue }
    if Breakers.silent.has(breaker.id) { return (found, Set()) }
    setting = breaker.settings.find_where(listed => listed.times == Breakers.held[at])
    states[at] = State { confirmed: setting else panic("the crew only sets listed tables") }
  }

  without_writes = states.map(state => State { confirmed: state.confirmed })
  if not is_safe_in_any_mix(net, without_writes) { return (found, Set()) }

  var refused = copy found, written = Set<Text>()
  for at, breaker in net.breakers {
    var with_this_write = copy without_writes
    with_this_write[at] = states[at]
    if is_safe_in_any_mix(net, with_this_write) { continue }

    is_on_confirmed = Breakers.held[at] == net.times(at, found[at].confirmed)
    if Breakers.silent.has(breaker.id) or not is_on_confirmed { return (found, Set()) }
    written.add(breaker.id)
    if not Breakers.slow.has(breaker.id) {
      states[at] = without_writes[at]
      refused[at] = without_writes[at]
    }
  }

  (if is_safe_in_any_mix(net, states) { states } else { refused }, written)
}

fn adopt_as_expected() -> Rollout {
  var rollout = Rollout.survey(journal.load(site(), Breakers.net))
  (states, written) = expected_after_adopting(Breakers.net, rollout.now.states)
  (held, earlier_calls) = (copy Breakers.held, Breakers.write.calls.size)
  _ = rollout.adopt(site())
  expect rollout.now.states == states and Breakers.held == held
  expect Set.of(Breakers.write.calls[earlier_calls..].map(call => copy call.args.id)) == written
  rollout
}

test "from any state, --adopt settles just the writes in its way, and only if that's enough" {
  var rng = random.new(each(0..1500))
  net = random_network(edit rng, 4)
  set_up(net)
  var start = samples.random_grid(edit rng, net)
  for at, breaker in net.breakers {
    setting = rng.below(breaker.settings.size)
    if setting != start.states[at].confirmed { _ = start.begin(at, Write { setting, revision: 2 }) }
  }

  journal.save(site(), start)
  for at, state in start.states {
    Breakers.held[at] =
      net.times(at, if rng.chance(0.8) { state.confirmed } else { state.latest() })
    if rng.chance(0.1) { Breakers.silent.add(net.breakers[at].id) }
    if rng.chance(0.1) { Breakers.slow.add(net.breakers[at].id) }
    if rng.chance(0.3) {
      Breakers.revisions[at] = 2
      Breakers.set_by_hand(at, rng.below(net.breakers[at].settings.size))
    }
  }

  // The crew may have broken a margin at a breaker that can't be read. No table may change, though.
  Breakers.is_tampered_with = not keeps_margins(net, Breakers.held)
  _ = adopt_as_expected()
}

test "over many runs, a crew's tables are adopted just when that's safe, and the margins hold" {
  var rng = random.new(each(0..200))
  net = random_network(edit rng, 6)
  set_up(net)
  for _ in 0..6 {
    untouched = copy Breakers.held
    for at, breaker in net.breakers {
      if rng.chance(0.2) and not Breakers.silent.has(breaker.id) {
        Breakers.set_by_hand(at, rng.below(breaker.settings.size))
      }
    }

    var rollout = adopt_as_expected()
    (is_stopped, writes) = (rollout.now.has_stray(), Breakers.writes)
    rollout.run(site(), Goal.all[rng.below(2)], 4, (_, _, _) => {
      id = "b{rng.below(6)}"
      _ = if rng.chance(0.3) { Breakers.silent.add(id) } else { Breakers.slow.add(id) }
    })

    if is_stopped {
      // The crew goes back to undo it.
      expect Breakers.writes == writes
      Breakers.held = untouched
      _ = run_toward(:rollback)
    } else if rng.chance(0.5) {
      deliver_delayed()
    }

    expect keeps_margins(net, Breakers.held)
    Breakers.silent.retain(_ => rng.chance(0.5))
    Breakers.slow.retain(_ => rng.chance(0.5))
  }
}

test "whatever a crew does before the last wave ends, the run knows of it or has lost the breaker" {
  var rng = random.new(each(0..200))
  net = random_network(edit rng, 6)
  set_up(net)
  Breakers.is_tampered_with = true
  var rollout = Rollout.survey(journal.load(site(), net))
  rollout.run(site(), :retune, 4, (_, _, _) => {
    at = rng.below(6)
    match rng.below(6) {
      0 => _ = Breakers.silent.add(net.breakers[at].id)
      1 => _ = Breakers.slow.add(net.breakers[at].id)
      2 | 3 => Breakers.set_by_hand(at, rng.below(net.breakers[at].settings.size))
      else => {}
    }
  })

  expect journal.load(site(), net).states == rollout.now.states
  if not rollout.now.has_stray() {
    // A breaker that's only lost at the last reading leaves no change without a cause.
    _ = holdups.explain(rollout.now, :retune, rollout.frozen(), 4)
  }

  for at, state in rollout.now.states {
    if rollout.frozen().has(at) { continue }
    expect not Breakers.silent.has(net.breakers[at].id)

    // A stray table still counts if the crew has put it right since.
    is_expected =
      [state.confirmed, state.latest()].any(setting => net.times(at, setting) == Breakers.held[at])
    expect is_expected or state.stray == Breakers.held[at]
  }
}

test "a run stays stopped if its stray table is put right before the last reading" {
  set_up(wide_network(1))
  Breakers.garbles = true
  var rollout = Rollout.survey(journal.load(site(), Breakers.net))
  rollout.run(site(), :retune, 4, (_, _, _) => Breakers.set_by_hand(0, 0))
  expect rollout.now.states[0].stray == [3]
}

// A crew puts in a new breaker. A write that the original could still have taken may reach it.
fn Field.replace(edit self, at: Size, times: [Millis]) {
  @delayed.retain(((id, aim, _)) => id != @net.breakers[at].id or aim >= @revisions[at])
  @held[at] = times
  @revisions[at] = 0
}

test "over many runs, replaced breakers hold up nothing, and old writes to them break no margin" {
  var rng = random.new(each(0..200))
  net = random_network(edit rng, 5)
  set_up(net)
  Breakers.revisions = List.filled_by(5, _ => rng.below(6))
  for _ in 0..6 {
    Breakers.delivers_when_due = rng.chance(0.5)
    var rollout = Rollout.survey(journal.load(site(), net))
    rollout.run(site(), Goal.all[rng.below(2)], 4, (_, _, _) => {
      at = rng.below(5)
      match rng.below(3) {
        0 => _ = Breakers.slow.add(net.breakers[at].id)
        1 => Breakers.replace(at, Breakers.held[at])
        else => {}
      }
    })

    for at, state in rollout.now.states {
      expect not rollout.frozen().has(at) or Breakers.slow.has(net.breakers[at].id)
      if rng.chance(0.5) {
        Breakers.replace(at, net.times(at, [state.confirmed, state.latest()][rng.below(2)]))
      }
    }

    Breakers.slow.retain(_ => rng.chance(0.5))
  }

  Breakers.slow.clear()
  _ = run_toward(:rollback)
  deliver_delayed()
  expect is_at(:rollback)
}

test "the limit on resends is for the whole run, however often a breaker is replaced" {
  set_up(example())
  Breakers.revisions[north] = 70
  var rollout = Rollout.survey(journal.load(site(), Breakers.net))
  Breakers.replace(north, Breakers.held[north])
  rollout.run(site(), :retune, 4, (_, step, _) => {
    if step.breaker == north { Breakers.replace(north, Breakers.held[north]) }
  })

  // Beside the resends, its first write is sent twice, and its second once.
  expect Breakers.write.calls.count(call => call.args.id == "north") == 100 + 3
  expect rollout.contacts[north] == :lost(:ignores_writes)
}

test "the resends that --adopt uses count toward the run's limit" {
  set_up(example())
  var start = Grid.new(example(), [0, 0, 0, 0, 0, 1, 0].map(at => State { confirmed: Size(at) }))
  expect start.begin(south, Write { setting: 1, revision: 69 })

  // Docks is back on old, so the write to south's replacement is in the way.
  var rollout = Rollout.survey(start)
  _ = rollout.adopt(site())
  expect not rollout.now.has_stray() and Breakers.write.calls.size == 70

  Breakers.replace(south, Breakers.held[south])
  rollout.run(site(), :retune, 4, (_, _, _) => {})
  expect Breakers.write.calls.count(call => call.args.id == "south") == 100 + 1
  expect rollout.contacts[south] == :lost(:ignores_writes)
}

test "whatever is lost, late or killed, a replacement keeps the margins, and the next run finishes" {
  set_up(example())
  Breakers.revisions[docks] = 2
  Breakers.slow.add("docks")
  _ = run_toward(:retune)
  Breakers.slow.clear()
  Breakers.replace(docks, Breakers.net.times(docks, each(0, 1)))
  Breakers.delivers_when_due = each(true, false)
  goal = each(Goal.all)
  simulate(() => sim.with_crashes(() => {
    _ = run_toward(goal) catch _ { return }
  }))

  _ = run_toward(goal)
  deliver_delayed()
  expect is_at(goal)
}

test "a table that turns up while --adopt settles a write isn't adopted" {
  set_up(example())
  var start = Grid.new(example(), [0, 2, 1, 0, 0, 0, 0].map(at => State { confirmed: Size(at) }))
  expect start.begin(north, Write { setting: 1, revision: 1 })
  Breakers.set_by_hand(north, 2)

  // Mill is back on old. North then goes back too, which would be safe to adopt.
  var rollout = Rollout.survey(start)
  Breakers.set_by_hand(north, 0)
  _ = rollout.adopt(site())
  expect rollout.now.has_stray() and Breakers.write.calls.size == 1
}

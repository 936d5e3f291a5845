// Carries out a retune or a rollback, one wave at a time, and plans again when a breaker fails.
part rollout/adoption, rollout/reading

import io
import tasks
import ./breakers { Alarm, Breakers, Delivery, ResendCounts, Resends, has_read_back }
import ./evidence {
  allows_for, expects, follows, has_read_back_step, has_shown_own_table, is_expected,
  no_write_found_a_stray, remembers_every_write, strays_are_put_right, survey_found_no_stray,
}
import ./grid { Grid, Reading, Revision, State, Write, is_own, may_show }
import ./journal
import ./network { Breaker, Goal, Network }
import ./routes { Lookahead }
import ./waves { Step, Wave }

// The most breakers that are called at once.
const max_calls = 64

pub table Trouble | text: Str {
  unreachable     | "unreachable"
  ignores_writes  | "not taking writes"
}

// A breaker's latest reading, or its trouble. One in trouble isn't written again until the next
// run.
pub type Contact = ready(Reading) | lost(Trouble)

fn Contact.revision(self) -> Revision? {
  match self {
    :ready(reading) => reading.revision
    :lost(_) => none
  }
}

pub type Rollout {
  pub readonly now: Grid,
  pub readonly contacts: List<Contact>,
  is_adoption_refused: Bool = false,
  has_written: Bool = false,
  resends: ResendCounts,
  recorded: List<State>,  // What the journal had when the run began.
  origins: List<Origin> = [],
}

fn Rollout.has_stray_at(self, positions: [Size]) -> Bool {
  positions.any(at => @now.states[at].stray is not none)
}

// The setting that a run carries on from. It's the last confirmed one, unless the breaker has been
// replaced by one that's on the table of its unconfirmed write.
fn Rollout.found_on(self, at: Size) -> Size {
  state = @now.states[at]
  write = state.unconfirmed else return state.confirmed
  is_on_write = @contacts[at] is :ready(reading)
    and reading.revision < write.revision
    and reading.times == @now.net.times(at, write.setting)
  if is_on_write { write.setting } else { state.confirmed }
}

// A breaker has gone from one of its settings to another.
pub data Change { breaker: Size, from: Size, to: Size }

// A breaker as the survey left it, or the adoption if there was one, and the setting that it had.
data Origin { found: State, found_on: Size }
  where found.unconfirmed is not none or found_on == found.confirmed

// What a crew has set, or a replacement came with, isn't the run's change.
fn Rollout.measure_changes_from_here(edit self) {
  @origins = List.filled_by(@now.states.size, at => {
    Origin { found: @now.states[at], found_on: @found_on(at) }
  })
}

// Each origin has its breaker as it is now.
spec fn Rollout.is_at_origins(self) -> Bool {
  @origins.size == @now.states.size
    and every at, origin in @origins { origin.found == @now.states[at] }
}

// The setting that the breaker has changed from, if it has changed.
fn Origin.changed_from(self, recorded: State, now: State) -> Size? {
  // Until an earlier run's write is settled, there's no telling which table the breaker will keep.
  if @found.unconfirmed is some(write) and now.unconfirmed == write { return none }
  if now.confirmed != @found_on { return @found_on }

  // This run hasn't moved it. But if an earlier run's write did, that run couldn't confirm it and
  // didn't report it, so this one does.
  is_on_earlier_write = @found_on == recorded.latest() and @found_on != recorded.confirmed
  if is_on_earlier_write { recorded.confirmed } else { none }
}

// Lists the changes that the run has confirmed so far.
pub fn Rollout.changes(self) -> List<Change> {
  claim every change in result {
    at = change.breaker
    at < min(@now.states.size, min(@recorded.size, @origins.size))
      and change.to == @now.states[at].confirmed
      and (change.to != @origins[at].found.confirmed
        or change.to != @recorded[at].confirmed
        or (@origins[at].found.unconfirmed is some(write) and @now.states[at].unconfirmed != write))
  }

  var changes = List<Change>()
  for at, state in @now.states {
    from = @origins[at].changed_from(@recorded[at], state) else continue
    changes.push(Change { breaker: at, from, to: state.confirmed })
  }

  changes
}

pub fn Rollout.frozen(self) -> Set<Size> {
  var frozen = Set<Size>()
  for at, contact in @contacts {
    if contact is :lost(_) { frozen.add(at) }
  }

  frozen
}

// Makes every change that it safely can, and then reads the breakers again. After each write,
// `on_step` is given the number of its wave, and whether it was confirmed. Fails if the journal
// can't be saved.
pub fn Rollout.run(
  edit self,
  site: io.Folder,
  goal: Goal,
  lookahead: Lookahead,
  on_step: fn(Int, Step, Bool),
) {
  claim follows(old @now, @now)
  claim if succeeds { last journal.save(_, saved) returned _ and saved == @now }

  // No save forgets an unconfirmed write, whether the run began with it or has sent it.
  claim before journal.save(to, saved) { to == site and follows(old @now, saved) }
  claim before journal.save(_, saved) { remembers_every_write(saved) }

  // No wave is started after a stray table, whether the run began with it or has read it back.
  claim before Rollout.send(sender, _, _, _) {
    not (old @now).has_stray() and not sender.now.has_stray() and no_write_found_a_stray()
  }

  if not @now.has_stray() { @settle(site, @reachable_in_doubt()) }

  var wave_number = 0, needs_plan = true
  while needs_plan and not @now.has_stray() {
    invariant follows(old @now, @now)
    invariant remembers_every_write(@now)
    invariant @now.has_stray() or (not (old @now).has_stray() and no_write_found_a_stray())

    needs_plan = false
    for wave in waves.schedule(@now.net, routes.plan(@now, goal, @frozen(), lookahead)) {
      invariant follows(old @now, @now)
      invariant remembers_every_write(@now)
      invariant not @now.has_stray() and not (old @now).has_stray() and no_write_found_a_stray()

      wave_number += 1
      @write_wave(site, wave)
      var failed = List<Size>()
      for step in wave {
        is_confirmed = @now.states[step.breaker].is_settled_on(step.setting)
        on_step(wave_number, step, is_confirmed)
        if not is_confirmed { failed.push(step.breaker) }
      }

      // Each new plan has one more breaker frozen, so the run ends.
      @give_up_on(failed)
      needs_plan = not failed.is_empty()
      if needs_plan or @now.has_stray() { break }
    }
  }

  if @has_written { @read_again() }
  journal.save(site, @now)
}

// Lists the breakers that have an unconfirmed write, and are answering.
fn Rollout.reachable_in_doubt(self) -> List<Size> {
  claim are_distinct(result)

  var in_doubt = List<Size>()
  for at, state in @now.states {
    invariant are_distinct(in_doubt) and every earlier in in_doubt { earlier < at }

    if state.unconfirmed is not none and @contacts[at] is :ready(_) { in_doubt.push(at) }
  }

  in_doubt
}

// An earlier run's write may still be on its way. Sending the table that its breaker was found on
// to the same revision settles that: whichever arrives first is taken, and the other never can be.
fn Rollout.settle(edit self, site: io.Folder, in_doubt: [Size]) {
  proved require are_distinct(in_doubt)
  claim follows(old @now, @now) and @leaves_alone(old self, in_doubt)

  if in_doubt.is_empty() { return }
  @send_and_hear(site, in_doubt, :settle)
  @give_up_on(in_doubt.filter(at => @now.states[at].unconfirmed is not none))
}

// These breakers didn't take their writes. If one read back a stray table, those may never have
// been sent.
fn Rollout.give_up_on(edit self, failed: [Size]) {
  claim @now == old @now and @leaves_alone(old self, failed)

  if @has_stray_at(failed) { return }
  for at in failed {
    if @contacts[at] is :ready(_) { @contacts[at] = :lost(:ignores_writes) }
  }
}

fn Rollout.write_wave(edit self, site: io.Folder, wave: Wave) {
  claim follows(old @now, @now)
  claim if succeeds {
    every step in wave {
      if @now.states[step.breaker].is_settled_on(step.setting) {
        has_read_back_step(@now.net, step)
      }
    }
  }

  for index, step in wave {
    invariant follows(old @now, @now)
    invariant @now.has_stray() == (old @now).has_stray()
    invariant every done in 0..index {
      wave[done].breaker < @now.states.size
        and @now.states[wave[done].breaker].unconfirmed is not none
        and every other in 0..done { wave[other].breaker != wave[done].breaker }
    }

    revision = @contacts[step.breaker].revision() else panic("a plan leaves frozen breakers alone")
    is_safe = @now.begin(step.breaker, Write { setting: step.setting, revision })
    if not is_safe {
      panic("the planner proposed a write that could break a margin")
    }
  }

  @send_and_hear(site, wave.map(step => step.breaker), :install)
}

// Writes to these breakers, which all have unconfirmed writes, and takes in what they read back.
fn Rollout.send_and_hear(edit self, site: io.Folder, targets: [Size], intent: Intent) {
  proved require are_distinct(targets)
  claim if succeeds {
    no_write_found_a_stray()
      or any at in targets { at < @now.states.size and @now.states[at].stray is not none }
  }

  claim follows(old @now, @now) and @leaves_alone(old self, targets)
  claim every Breakers.write(id, revision, times) returned _ {
    allows_for(old @now, id, revision, times)
  }

  answers = @send(site, targets, intent)
  for index, answer in answers {
    invariant follows(old @now, @now) and @leaves_alone(old self, targets)
    invariant every later in index..targets.size {
      if targets[later] < @now.states.size {
        @now.states[targets[later]] == (old @now).states[targets[later]]
      }
    }

    invariant every done in 0..index {
      targets[done] < @now.states.size
        and (@now.states[targets[done]].stray is not none
          or is_expected(old @now, targets[done], answers[done]))
    }

    @hear(targets[index], answer)
  }
}

// Nothing has changed for any breaker but these.
spec fn Rollout.leaves_alone(self, earlier: Rollout, targets: [Size]) -> Bool {
  @contacts.size == earlier.contacts.size and every at in 0..@now.states.size {
    targets.has(at)
      or (@now.states.get(at) == earlier.now.states.get(at)
        and @contacts.get(at) == earlier.contacts.get(at))
  }
}

spec fn are_distinct(targets: [Size]) -> Bool {
  every index in 0..targets.size {
    every other in 0..index { targets[other] != targets[index] }
  }
}

type Intent =
  | install  // Send the table of the write that has just been begun.
  | settle   // Send the table that the breaker was found on, in place of an earlier run's write.

// Saves the journal, and then writes to these breakers, all at once.
fn Rollout.send(edit self, site: io.Folder, targets: [Size], intent: Intent) -> List<Reading?> {
  require every at in targets { at < @now.states.size }
  claim @now == old @now and @contacts == old @contacts
  claim before Breakers.write(id, revision, times) {
    last journal.save(_, saved) returned _ and allows_for(saved, id, revision, times)
  }

  claim every Breakers.write(id, revision, times) returned _ {
    allows_for(old @now, id, revision, times)
  }

  claim if succeeds {
    result.size == targets.size and every index, answer in result {
      if answer is some(reading) { has_read_back(@now.net.breakers[targets[index]].id, reading) }
    }
  }

  claim before breakers.write_and_read_back(delivery, _) {
    every times in delivery.expected { expects(old @now, delivery.id, times) }
  }

  claim if succeeds
      and every index, answer in result { is_expected(@now, targets[index], answer) } {
    no_write_found_a_stray()
  }

  journal.save(site, @now)
  @has_written = true
  deliveries = targets.map(at => @delivery(at, intent))
  with Alarm = breakers.Flag.new(), Resends = edit @resends {
    tasks.map_index(targets.size, max_tasks: max_calls, index => {
      :ready(shown) = @contacts[targets[index]] else panic("a lost breaker isn't written")
      breakers.write_and_read_back(deliveries[index], shown)
    })
  }
}

fn Rollout.delivery(self, at: Size, intent: Intent) -> Delivery {
  claim at < @now.states.size and result.id == @now.net.breakers[at].id
  claim @now.states[at].unconfirmed?.revision == result.revision
  claim may_show(@now.net.breakers[at], @now.states[at], result.times)
  claim every times in result.expected { may_show(@now.net.breakers[at], @now.states[at], times) }

  write = @now.states[at].unconfirmed else panic("a write is begun before it's sent")
  setting = match intent {
    :install => write.setting
    :settle => @found_on(at)
  }

  Delivery {
    id: @now.net.breakers[at].id,
    revision: write.revision,
    times: @now.net.times(at, setting),
    expected: @now.expected_tables(at).map(times => copy times),
  }
}

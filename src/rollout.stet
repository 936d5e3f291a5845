// Carries out a retune or a rollback, one wave at a time, and plans again when a breaker fails.
import tasks
import ./breakers { Alarm, Breakers, has_moved_past, has_read_back, has_shown }
import ./grid { Grid, Reading, Revision, Write }
import ./journal
import ./network { Goal, Millis }
import ./routes { Lookahead }
import ./waves { Step, Wave }

// The most breakers that are called at once.
const max_calls = 64

pub table Trouble | text: Str {
  unreachable     | "unreachable"
  ignores_writes  | "not taking writes"
}

// A breaker that's in trouble isn't written again until the next run.
pub type Contact = ready(Revision) | lost(Trouble)

pub type Rollout { site: Path, pub readonly now: Grid, pub readonly contacts: List<Contact> }

// The later grid has all of the earlier one's unconfirmed writes and confirmed tables, except where
// a breaker has read back otherwise.
pub spec fn follows(earlier: Grid, later: Grid) -> Bool {
  later.net == earlier.net and every at, breaker in earlier.net.breakers {
    (was, now) = (earlier.states[at], later.states[at])
    is_same_table = now.confirmed == was.confirmed
    (is_same_table or has_shown(breaker.id, breaker.settings[now.confirmed].times))
      and if was.unconfirmed is some(write) {
        (now.unconfirmed == write and is_same_table) or has_moved_past(breaker.id, write.revision)
      }
  }
}

// Reads every breaker. One that doesn't answer is taken to be as the journal has it.
pub fn Rollout.survey(site: Path, take now: Grid) -> Rollout {
  claim result.site == site and follows(old now, result.now)

  readings = tasks.map(now.net.breakers, max_tasks: max_calls, breaker => breakers.read(breaker.id))
  prove every at, answer in readings {
    if answer is some(reading) { has_read_back(now.net.breakers[at].id, reading) }
  }

  var rollout = Rollout { site, now, contacts: List.filled(readings.size, :lost(:unreachable)) }
  for at, reading in readings {
    invariant rollout.site == site and follows(old now, rollout.now)

    rollout.hear(at, reading)
  }

  rollout
}

pub fn Rollout.frozen(self) -> Set<Size> {
  var frozen = Set<Size>()
  for at, contact in @contacts {
    if contact is :lost(_) { frozen.add(at) }
  }

  frozen
}

// Makes every change that it safely can. After each write, `on_step` is given the number of its
// wave, and whether it was confirmed. Fails if the journal can't be saved.
pub fn Rollout.run(edit self, goal: Goal, lookahead: Lookahead, on_step: fn(Int, Step, Bool)) {
  claim follows(old @now, @now)
  claim before journal.save(site, saved) { site == old @site and follows(old @now, saved) }
  claim before journal.save(_, saved) { remembers_every_write(saved) }

  @cancel_unconfirmed_writes()

  var wave_number = 0, needs_plan = true
  while needs_plan and not @now.has_stray() {
    invariant @site == old @site and follows(old @now, @now) and remembers_every_write(@now)

    needs_plan = false
    for wave in waves.schedule(@now.net, routes.plan(@now, goal, @frozen(), lookahead)) {
      invariant @site == old @site and follows(old @now, @now) and remembers_every_write(@now)

      wave_number += 1
      @write_wave(wave)
      var failed = List<Size>()
      for step in wave {
        is_confirmed = @now.states[step.breaker].is_settled_on(step.setting)
        on_step(wave_number, step, is_confirmed)
        if not is_confirmed { failed.push(step.breaker) }
      }

      // Each new plan has one more breaker frozen, so the run ends.
      @give_up_on(failed)
      needs_plan = not failed.is_empty()
      if needs_plan { break }
    }
  }

  journal.save(@site, @now)
}

// An earlier run's write may still be on its way. Sending the confirmed table to the same revision
// settles that: whichever of the two arrives first is taken, and the other never can be.
fn Rollout.cancel_unconfirmed_writes(edit self) {
  var in_doubt = List<Size>()
  for at, state in @now.states {
    if state.unconfirmed is not none and @contacts[at] is :ready(_) { in_doubt.push(at) }
  }

  if in_doubt.is_empty() or @now.has_stray() { return }
  @settle(in_doubt, :cancel)
  @give_up_on(in_doubt.filter(at => @now.states[at].unconfirmed is not none))
}

// These breakers didn't take their writes. After a stray table, those may never have been sent.
fn Rollout.give_up_on(edit self, failed: [Size]) {
  if failed.is_empty() or @now.has_stray() { return }
  for at in failed {
    if @contacts[at] is :ready(_) { @contacts[at] = :lost(:ignores_writes) }
  }
}

fn Rollout.write_wave(edit self, wave: Wave) {
  for step in wave {
    invariant @site == old @site and follows(old @now, @now)

    :ready(revision) = @contacts[step.breaker] else panic("a plan leaves frozen breakers alone")
    is_safe = @now.begin(step.breaker, Write { setting: step.setting, revision })
    if not is_safe {
      panic("the planner proposed a write that could break a margin")
    }
  }

  @settle(wave.map(step => step.breaker), :install)
}

// Sends these breakers' unconfirmed writes, and takes in what they read back.
fn Rollout.settle(edit self, targets: [Size], intent: Intent) {
  claim @site == old @site and follows(old @now, @now)
  claim every Breakers.write(id, revision, times) returned _ {
    allows_for(old @now, id, revision, times)
  }

  for index, answer in send(@site, @now, targets, intent) {
    invariant @site == old @site and follows(old @now, @now)

    @hear(targets[index], answer)
  }
}

fn Rollout.hear(edit self, at: Size, answer: Reading?) {
  match answer {
    some(reading) => {
      @now.observe(at, reading)
      @contacts[at] = :ready(reading.revision)
    }
    none => @contacts[at] = :lost(:unreachable)
  }
}

type Intent = install | cancel

// This grid keeps the margins whether or not the write arrives, and is waiting for it.
pub spec fn allows_for(saved: Grid, id: Str, revision: Revision, times: [Millis]) -> Bool {
  any at, state in saved.states {
    settings = saved.net.breakers[at].settings
    saved.net.breakers[at].id == id
      and state.unconfirmed is some(write)
      and write.revision == revision
      and (times == settings[write.setting].times or times == settings[state.confirmed].times)
  }
}

// Each write that has been sent is still waited for, or can no longer arrive.
pub spec fn remembers_every_write(now: Grid) -> Bool {
  every Breakers.write(id, revision, times) returned _ {
    allows_for(now, id, revision, times) or has_moved_past(id, revision)
  }
}

// Saves the journal, and then tries to settle these breakers' unconfirmed writes, all at once.
fn send(site: Path, now: Grid, targets: [Size], intent: Intent) -> List<Reading?> {
  claim before Breakers.write(id, revision, times) {
    last journal.save(_, saved) returned _ and allows_for(saved, id, revision, times)
  }

  claim every Breakers.write(id, revision, times) returned _ {
    allows_for(now, id, revision, times)
  }

  claim if succeeds {
    result.size == targets.size and every index, answer in result {
      if answer is some(reading) { has_read_back(now.net.breakers[targets[index]].id, reading) }
    }
  }

  journal.save(site, now)
  with Alarm = breakers.Flag.new() {
    tasks.map(targets, max_tasks: max_calls, at => {
      state = now.states[at]
      write = state.unconfirmed else panic("a write is begun before it's sent")
      (confirmed, latest) = (now.net.times(at, state.confirmed), now.net.times(at, write.setting))
      times = match intent {
        :install => latest
        :cancel => confirmed
      }

      id = now.net.breakers[at].id
      breakers.write_and_read_back(id, write.revision, times, [copy confirmed, copy latest])
    })
  }
}

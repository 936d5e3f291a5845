// Carries out a retune or a rollback, one wave at a time, and plans again when a breaker fails.
//
// A run is `survey`, then `adopt` if that was asked for, and then `run`. That settles any earlier
// writes, sends the waves, and reads the breakers a last time. The waves are in this file, and each
// of the other jobs has a part.
part rollout/reading, rollout/adoption, rollout/settling, rollout/sending, rollout/changes

import io
import tasks
import ./breakers { Alarm, Breakers, Delivery, ResendCounts, Resends, has_read_back }
import ./evidence {
  allows_for, expects, follows, has_read_back_step, has_shown_own_table, is_expected,
  no_write_found_a_stray, remembers_every_write, strays_are_put_right, survey_found_no_stray,
}
import ./grid { Grid, Reading, Revision, State, Write, is_own, may_show }
import ./journal
import ./network { Breaker, Goal, Network }
import ./routes { Lookahead }
import ./waves { Step, Wave }

// The most breakers that are called at once.
const max_calls = 64

pub table Trouble | text: Str {
  unreachable     | "unreachable"
  ignores_writes  | "not taking writes"
}

// A breaker's latest reading, or its trouble. One in trouble isn't written again until the next
// run.
pub type Contact = ready(Reading) | lost(Trouble)

fn Contact.revision(self) -> Revision? {
  match self {
    :ready(reading) => reading.revision
    :lost(_) => none
  }
}

pub type Rollout {
  pub readonly now: Grid,
  pub readonly contacts: List<Contact>,
  is_adoption_refused: Bool = false,
  has_written: Bool = false,
  resends: ResendCounts,
  recorded: List<State>,  // What the journal had when the run began.
  origins: List<Origin> = [],
}

// The breakers that a plan has to leave where they are.
pub fn Rollout.frozen(self) -> Set<Size> {
  var frozen = Set<Size>()
  for at, contact in @contacts {
    if contact is :lost(_) { frozen.add(at) }
  }

  frozen
}

// Makes every change that it safely can, and then reads the breakers again. After each write,
// `on_step` is given the number of its wave, and whether it was confirmed. Fails if the journal
// can't be saved.
pub fn Rollout.run(
  edit self,
  site: io.Folder,
  goal: Goal,
  lookahead: Lookahead,
  on_step: fn(Int, Step, Bool),
) {
  claim follows(old @now, @now)
  claim if succeeds { last journal.save(_, saved) returned _ and saved == @now }

  // No save forgets an unconfirmed write, whether the run began with it or has sent it.
  claim before journal.save(to, saved) { to == site and follows(old @now, saved) }
  claim before journal.save(_, saved) { remembers_every_write(saved) }

  // No wave is started after a stray table, whether the run began with it or has read it back.
  claim before Rollout.send(sender, _, _, _) {
    not (old @now).has_stray() and not sender.now.has_stray() and no_write_found_a_stray()
  }

  if not @now.has_stray() { @settle(site, @reachable_in_doubt()) }

  var wave_number = 0, needs_plan = true
  while needs_plan and not @now.has_stray() {
    invariant follows(old @now, @now)
    invariant remembers_every_write(@now)
    invariant @now.has_stray() or (not (old @now).has_stray() and no_write_found_a_stray())

    needs_plan = false
    for wave in waves.schedule(@now.net, routes.plan(@now, goal, @frozen(), lookahead)) {
      invariant follows(old @now, @now)
      invariant remembers_every_write(@now)
      invariant not @now.has_stray() and not (old @now).has_stray() and no_write_found_a_stray()

      wave_number += 1
      @write_wave(site, wave)
      var failed = List<Size>()
      for step in wave {
        is_confirmed = @now.states[step.breaker].is_settled_on(step.setting)
        on_step(wave_number, step, is_confirmed)
        if not is_confirmed { failed.push(step.breaker) }
      }

      // Each new plan has one more breaker frozen, so the run ends.
      @give_up_on(failed)
      needs_plan = not failed.is_empty()
      if needs_plan or @now.has_stray() { break }
    }
  }

  if @has_written { @read_again() }
  journal.save(site, @now)
}

// Records each write in the grid, which checks the margins, before it sends any.
fn Rollout.write_wave(edit self, site: io.Folder, wave: Wave) {
  claim follows(old @now, @now)
  claim if succeeds {
    every step in wave {
      if @now.states[step.breaker].is_settled_on(step.setting) {
        has_read_back_step(@now.net, step)
      }
    }
  }

  for index, step in wave {
    invariant follows(old @now, @now)
    invariant @now.has_stray() == (old @now).has_stray()
    invariant every done in 0..index {
      wave[done].breaker < @now.states.size
        and @now.states[wave[done].breaker].unconfirmed is not none
        and every other in 0..done { wave[other].breaker != wave[done].breaker }
    }

    revision = @contacts[step.breaker].revision() else panic("a plan leaves frozen breakers alone")
    is_safe = @now.begin(step.breaker, Write { setting: step.setting, revision })
    if not is_safe {
      panic("the planner proposed a write that could break a margin")
    }
  }

  @send_and_hear(site, wave.map(step => step.breaker), :install)
}

// These breakers didn't take their writes. If one read back a stray table, those may never have
// been sent.
fn Rollout.give_up_on(edit self, failed: [Size]) {
  claim @now == old @now and @leaves_alone(old self, failed)

  if @has_stray_at(failed) { return }
  for at in failed {
    if @contacts[at] is :ready(_) { @contacts[at] = :lost(:ignores_writes) }
  }
}

fn Rollout.has_stray_at(self, positions: [Size]) -> Bool {
  positions.any(at => @now.states[at].stray is not none)
}

// The lines that the commands print.
import ./candidates { Table }
import ./crossings { Crossing }
import ./grid { Grid }
import ./holdups { Holdup }
import ./network { Breaker, Network, Shortfall }
import ./risks
import ./rollout { Change, Refusal, Rollout }
import ./waves { Step }

pub fn step_line(net: Network, wave_number: Int, step: Step) -> Text {
  breaker = net.breakers[step.breaker]
  "wave {wave_number}: {breaker.id} -> {breaker.settings[step.setting].name}"
}

// The line for a write that has been tried.
pub fn write_line(net: Network, wave_number: Int, step: Step, is_confirmed: Bool) -> Text {
  line = step_line(net, wave_number, step)
  if is_confirmed { line } else { "{line} (not confirmed)" }
}

pub fn adoptions(net: Network, adopted: [Change]) -> List<Text> {
  adopted.map(change => adoption_line(net.breakers[change.breaker], change.from, change.to))
}

fn adoption_line(breaker: Breaker, from: Size, to: Size) -> Text {
  "adopted: {breaker.id}: {breaker.settings[from].name} -> {breaker.settings[to].name}"
}

// What a run has done and found, which is printed however it ends.
pub fn summary(job: Rollout) -> List<Text> {
  changes(job) + troubles(job) + margins_at_risk(job.now) + refusals(job)
}

fn changes(job: Rollout) -> List<Text> {
  job.changes()
    .map(change => change_line(job.now.net.breakers[change.breaker], change.from, change.to))
}

fn change_line(breaker: Breaker, from: Size, to: Size) -> Text {
  "changed: {breaker.id}: {breaker.settings[from].name} -> {breaker.settings[to].name}"
}

// Names the stray tables and the lost breakers.
fn troubles(job: Rollout) -> List<Text> {
  var lines = List<Text>()
  for at, breaker in job.now.net.breakers {
    setting = setting_text(job.now, at)
    if job.now.states[at].stray is some(times) {
      lines.push("stray table: {breaker.id} read back {times}, and should be on {setting}")
    } else if job.contacts[at] is :lost(trouble) {
      lines.push("{trouble.text}: {breaker.id}, taken to be on {setting}")
    }
  }

  lines
}

fn margins_at_risk(now: Grid) -> List<Text> {
  risks.find(now).map(risk => {
    (upper, lower) = (now.net.breakers[risk.upper].id, now.net.breakers[risk.lower].id)
    "margin at risk: {upper} feeds {lower}: {shortfall_text(now.net, risk.shortfall)}"
  })
}

fn refusals(job: Rollout) -> List<Text> {
  job.refusals()
    .map(((at, reason)) => "not adopted: {job.now.net.breakers[at].id}: {refusal_text(reason)}")
}

table refusal_text(reason: Refusal) -> Str {
  :not_own        => "not one of its own tables"
  :no_answer      => "no answer"
  :write_may_come => "a write could still arrive"
}

pub fn remaining(end: Grid, holdups: [Holdup]) -> List<Text> {
  holdups.map(holdup => {
    cause = match holdup.cause {
      :waits_for(blockers) => "held up by {names(end.net, blockers)}"
      :no_order(neighbors) => "no safe order was found past {names(end.net, neighbors)}"
    }

    id = end.net.breakers[holdup.breaker].id
    "remaining: {id}, on {setting_text(end, holdup.breaker)}: {cause}"
  })
}

pub fn advice(holdups: [Holdup]) -> List<Text> {
  if not holdups.any(holdup => holdup.cause is :no_order(_)) { return [] }
  ["Run propose to find temporary tables that would get past, or search further with --lookahead."]
}

pub fn proposal_line(offer: Table) -> Text { "propose: {offer.id}: {offer.name} {offer.times}" }

pub fn crossing_line(net: Network, crossing: Crossing) -> Text {
  (upper, lower) = (net.breakers[crossing.upper].id, net.breakers[crossing.lower].id)
  "crossing: {upper} feeds {lower}: {upper} first is {shortfall_text(net, crossing.upper_first)}, "
    + "{lower} first is {shortfall_text(net, crossing.lower_first)}"
}

fn shortfall_text(net: Network, shortfall: Shortfall) -> Text {
  "{shortfall.ms} ms short at {net.currents[shortfall.current]} A"
}

fn setting_text(now: Grid, at: Size) -> Text {
  settings = now.net.breakers[at].settings
  confirmed = settings[now.states[at].confirmed].name
  write = now.states[at].unconfirmed else return confirmed
  "{confirmed} or {settings[write.setting].name}"
}

fn names(net: Network, breakers: [Size]) -> Text {
  breakers.map(at => copy net.breakers[at].id).join(", ")
}

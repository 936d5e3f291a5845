// The lines that the commands print.
import ./candidates { Table }
import ./crossings { Crossing }
import ./grid { Grid }
import ./holdups { Holdup }
import ./network { Breaker, Network, Shortfall }
import ./risks
import ./rollout { Rollout }
import ./waves { Step }

pub fn step_line(net: Network, wave_number: Int, step: Step) -> Text {
  breaker = net.breakers[step.breaker]
  "wave {wave_number}: {breaker.id} -> {breaker.settings[step.setting].name}"
}

// The line for a write that has been tried.
pub fn write_line(net: Network, wave_number: Int, step: Step, is_confirmed: Bool) -> Text {
  line = step_line(net, wave_number, step)
  if is_confirmed { line } else { "{line} (not confirmed)" }
}

// Has a line for each breaker that's now confirmed on the stray table that it was surveyed with.
pub fn adoptions(surveyed: Grid, adopted: Grid) -> List<Text> {
  var lines = List<Text>()
  for at, breaker in adopted.net.breakers {
    (from, to) = (surveyed.states[at].confirmed, adopted.states[at].confirmed)
    if surveyed.states[at].stray is not none and from != to {
      lines.push(adoption_line(breaker, from, to))
    }
  }

  lines
}

fn adoption_line(breaker: Breaker, from: Size, to: Size) -> Text {
  "adopted: {breaker.id}: {breaker.settings[from].name} -> {breaker.settings[to].name}"
}

// Has a line for each breaker that has confirmed a setting other than the one that the run `found`
// it on, or else the one of a write that's unconfirmed in the journal that it `loaded`. A breaker
// counts as found on a table that was adopted.
pub fn changes(loaded: Grid, found: Rollout, end: Grid) -> List<Text> {
  claim before change_line(breaker, _, to) {
    any at in 0..end.states.size {
      breaker == end.net.breakers[at]
        and to == end.states[at].confirmed
        and at < min(loaded.states.size, found.now.states.size)
        and (to != found.now.states[at].confirmed
          or to != loaded.states[at].confirmed
          or (found.now.states[at].unconfirmed is some(write)
            and end.states[at].unconfirmed != write))
    }
  }

  var lines = List<Text>()
  for at, breaker in end.net.breakers {
    is_still_in_doubt =
      found.now.states[at].unconfirmed is some(write) and end.states[at].unconfirmed == write
    if is_still_in_doubt { continue }

    (recorded, found_on) = (loaded.states[at], found.found_on(at))
    to = end.states[at].confirmed
    from = if found_on == to and to == recorded.latest() { recorded.confirmed } else { found_on }
    if from != to { lines.push(change_line(breaker, from, to)) }
  }

  lines
}

fn change_line(breaker: Breaker, from: Size, to: Size) -> Text {
  "changed: {breaker.id}: {breaker.settings[from].name} -> {breaker.settings[to].name}"
}

// Names the stray tables and lost breakers, and then says what follows from the stray tables.
pub fn troubles(rollout: Rollout) -> List<Text> {
  var lines = List<Text>()
  for at, breaker in rollout.now.net.breakers {
    setting = setting_text(rollout.now, at)
    if rollout.now.states[at].stray is some(times) {
      lines.push("stray table: {breaker.id} read back {times}, and should be on {setting}")
    } else if rollout.contacts[at] is :lost(trouble) {
      lines.push("{trouble.text}: {breaker.id}, taken to be on {setting}")
    }
  }

  if rollout.now.has_stray() { lines.append(margins_at_risk(rollout.now)) }
  if rollout.is_adoption_refused { lines.append(refusals(rollout)) }
  lines
}

fn margins_at_risk(now: Grid) -> List<Text> {
  risks.find(now).map(risk => {
    (upper, lower) = (now.net.breakers[risk.upper].id, now.net.breakers[risk.lower].id)
    "margin at risk: {upper} feeds {lower}: {shortfall_text(now.net, risk.shortfall)}"
  })
}

fn refusals(rollout: Rollout) -> List<Text> {
  var lines = List<Text>()
  for at, breaker in rollout.now.net.breakers {
    refusal = rollout.now.states[at].refusal(breaker, rollout.contacts[at].revision()) else continue
    lines.push("not adopted: {breaker.id}: {refusal.text}")
  }

  lines
}

pub fn remaining(end: Grid, holdups: [Holdup]) -> List<Text> {
  holdups.map(holdup => {
    cause = match holdup.cause {
      :waits_for(blockers) => "held up by {names(end.net, blockers)}"
      :no_order(neighbors) => "no safe order was found past {names(end.net, neighbors)}"
    }

    id = end.net.breakers[holdup.breaker].id
    "remaining: {id}, on {setting_text(end, holdup.breaker)}: {cause}"
  })
}

pub fn advice(holdups: [Holdup]) -> List<Text> {
  if not holdups.any(holdup => holdup.cause is :no_order(_)) { return [] }
  ["Run propose to find temporary tables that would get past, or search further with --lookahead."]
}

pub fn proposal_line(offer: Table) -> Text { "propose: {offer.id}: {offer.name} {offer.times}" }

pub fn crossing_line(net: Network, crossing: Crossing) -> Text {
  (upper, lower) = (net.breakers[crossing.upper].id, net.breakers[crossing.lower].id)
  "crossing: {upper} feeds {lower}: {upper} first is {shortfall_text(net, crossing.upper_first)}, "
    + "{lower} first is {shortfall_text(net, crossing.lower_first)}"
}

fn shortfall_text(net: Network, shortfall: Shortfall) -> Text {
  "{shortfall.ms} ms short at {net.currents[shortfall.current]} A"
}

fn setting_text(now: Grid, at: Size) -> Text {
  settings = now.net.breakers[at].settings
  confirmed = settings[now.states[at].confirmed].name
  write = now.states[at].unconfirmed else return confirmed
  "{confirmed} or {settings[write.setting].name}"
}

fn names(net: Network, breakers: [Size]) -> Text {
  breakers.map(at => copy net.breakers[at].id).join(", ")
}

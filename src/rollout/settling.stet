// Settles the writes that earlier runs left unconfirmed, so that they can no longer arrive.
part of rollout

// Lists the breakers that have an unconfirmed write, and are answering.
fn Rollout.reachable_in_doubt(self) -> List<Size> {
  claim are_distinct(result)

  var in_doubt = List<Size>()
  for at, state in @now.states {
    invariant are_distinct(in_doubt) and every earlier in in_doubt { earlier < at }

    if state.unconfirmed is not none and @contacts[at] is :ready(_) { in_doubt.push(at) }
  }

  in_doubt
}

// An earlier run's write may still be on its way. Sending the table that its breaker was found on
// to the same revision settles that: whichever arrives first is taken, and the other never can be.
fn Rollout.settle(edit self, site: io.Folder, in_doubt: [Size]) {
  proved require are_distinct(in_doubt)
  claim follows(old @now, @now) and @leaves_alone(old self, in_doubt)

  if in_doubt.is_empty() { return }
  @send_and_hear(site, in_doubt, :settle)
  @give_up_on(in_doubt.filter(at => @now.states[at].unconfirmed is not none))
}

// The setting that a run carries on from. It's the last confirmed one, unless the breaker has been
// replaced by one that's on the table of its unconfirmed write.
fn Rollout.found_on(self, at: Size) -> Size {
  state = @now.states[at]
  write = state.unconfirmed else return state.confirmed
  is_on_write = @contacts[at] is :ready(reading)
    and reading.revision < write.revision
    and reading.times == @now.net.times(at, write.setting)
  if is_on_write { write.setting } else { state.confirmed }
}

// What each breaker may be holding. A Grid can't describe a network whose margins may be broken.
import ./network { Breaker, Millis, Network, old_setting }

// A breaker counts the writes that it has taken, and only takes one that's aimed at the present
// count. So once the count has moved on, a write that's still on its way can do nothing.
pub type Revision = Int where it >= 0

pub data Reading { revision: Revision, times: List<Millis> }
pub data Write { setting: Size, revision: Revision }

pub data State {
  confirmed: Size,
  unconfirmed: Write? = none,

  // What the breaker last read back, if that was something that it wasn't given.
  stray: List<Millis>? = none,
}

// The setting that the breaker has if its unconfirmed write arrived.
pub fn State.latest(self) -> Size { @unconfirmed?.setting else @confirmed }

pub fn State.is_settled_on(self, setting: Size) -> Bool {
  @confirmed == setting and @unconfirmed is none and @stray is none
}

pub spec fn may_hold(state: State, setting: Int) -> Bool {
  setting == state.confirmed or (state.unconfirmed is some(write) and setting == write.setting)
}

// These are the times of a setting that the breaker may be holding.
pub spec fn may_show(breaker: Breaker, state: State, times: [Millis]) -> Bool {
  times == breaker.settings[state.confirmed].times
    or (state.unconfirmed is some(write) and times == breaker.settings[write.setting].times)
}

// These are the times of the breaker's old table, its new one or an approved temporary one.
pub spec fn is_own(breaker: Breaker, times: [Millis]) -> Bool {
  any setting in breaker.settings { setting.times == times }
}

spec fn is_approved(net: Network, at: Int, state: State) -> Bool {
  count = net.breakers[at].settings.size
  state.confirmed < count and state.latest() < count
}

// At every fault current, `upper` with one setting is slower by the margin than `lower` with
// another.
spec fn is_slower(net: Network, upper: Int, one: Int, lower: Int, another: Int) -> Bool {
  every current in 0..net.currents.size {
    net.breakers[upper].settings[one].times[current]
      >= net.breakers[lower].settings[another].times[current] + net.margin
  }
}

spec fn keeps_margin(net: Network, upper: Int, above: State, lower: Int, below: State) -> Bool {
  is_slower(net, upper, above.confirmed, lower, below.confirmed)
    and is_slower(net, upper, above.confirmed, lower, below.latest())
    and is_slower(net, upper, above.latest(), lower, below.confirmed)
    and is_slower(net, upper, above.latest(), lower, below.latest())
}

spec fn is_safe(net: Network, states: [State]) -> Bool {
  states.size == net.breakers.size
    and every at in 0..states.size { is_approved(net, at, states[at]) }
    and every at in 0..states.size {
      if net.breakers[at].feeder is some(feeder) {
        keeps_margin(net, feeder, states[feeder], at, states[at])
      }
    }
}

// Says whether a feeder and a breaker below it keep the margin, whichever of their writes arrive.
pub fn are_coordinated(net: Network, upper: Size, above: State, lower: Size, below: State) -> Bool {
  claim result == keeps_margin(net, upper, above, lower, below)

  has_margin(net, upper, above.confirmed, lower, below.confirmed)
    and has_margin(net, upper, above.confirmed, lower, below.latest())
    and has_margin(net, upper, above.latest(), lower, below.confirmed)
    and has_margin(net, upper, above.latest(), lower, below.latest())
}

fn has_margin(net: Network, upper: Size, one: Size, lower: Size, another: Size) -> Bool {
  claim result == is_slower(net, upper, one, lower, another)

  net.find_clash(net.times(upper, one), net.times(lower, another)) is none
}

pub type Grid { pub readonly net: Network, pub readonly states: List<State> }
  claim is_safe(@net, @states)

// A breaker may not be slow enough for one that it feeds.
pub data Clash { upper: Size, lower: Size }

pub fn Grid.new(take net: Network, take states: List<State>) -> Grid {
  require states.size == net.breakers.size
  require every at, state in states {
    max(state.confirmed, state.latest()) < net.breakers[at].settings.size
  }

  claim succeeds == is_safe(old net, old states)
  claim if succeeds { result.net == old net and result.states == old states }

  for lower, breaker in net.breakers {
    upper = breaker.feeder else continue
    if not are_coordinated(net, upper, states[upper], lower, states[lower]) {
      fail Clash { upper, lower }
    }
  }

  Grid { net, states }
}

pub fn Grid.on_old_settings(take net: Network) -> Grid {
  states = List.filled(net.breakers.size, State { confirmed: old_setting })
  Grid.new(net, states) catch _ { panic("a network's old tables are checked as it's read") }
}

// With a stray table somewhere, the margins can't be vouched for.
pub fn Grid.has_stray(self) -> Bool {
  claim result == any state in @states { state.stray is not none }

  @states.any(state => state.stray is not none)
}

// The two tables that the breaker may be holding: its confirmed one, and that of its unconfirmed
// write. With no such write, they're the same.
pub fn Grid.expected_tables(self, at: Size) -> [[Millis]; 2] {
  state = @states[at]
  [@net.times(at, state.confirmed), @net.times(at, state.latest())]
}

pub fn Grid.expects(self, at: Size, times: [Millis]) -> Bool { @expected_tables(at).has(times) }

// The breaker would keep the margin with its feeder, and with all that it feeds, in this state.
spec fn suits_neighbors(grid: Grid, at: Int, state: State) -> Bool {
  every lower, breaker in grid.net.breakers {
    if breaker.feeder is some(upper) {
      (lower != at or keeps_margin(grid.net, upper, grid.states[upper], at, state))
        and (upper != at or keeps_margin(grid.net, at, state, lower, grid.states[lower]))
    }
  }
}

pub fn Grid.fits(self, at: Size, state: State) -> Bool {
  require at < @states.size
  require max(state.confirmed, state.latest()) < @net.breakers[at].settings.size
  claim result == suits_neighbors(self, at, state)

  if @net.breakers[at].feeder is some(upper) {
    if not are_coordinated(@net, upper, @states[upper], at, state) { return false }
  }

  for lower in @net.feeds[at] {
    if not are_coordinated(@net, at, state, lower, @states[lower]) { return false }
  }

  true
}

// Records a write that's about to be sent. Returns false, and changes nothing, if the breaker
// already has an unconfirmed write, or if this one could break a margin.
pub fn Grid.begin(edit self, at: Size, write: Write) -> Bool {
  require at < @states.size and write.setting < @net.breakers[at].settings.size
  claim @net == old @net and @states.size == old @states.size
  claim every other in 0..@states.size {
    @states[other]
      == if result and other == at {
        State { ..(old @states)[at], unconfirmed: write }
      } else {
        (old @states)[other]
      }
  }

  // No write is refused without a reason.
  claim result
    == ((old @states)[at].unconfirmed is none
      and suits_neighbors(old self, at, State { ..(old @states)[at], unconfirmed: write }))

  if @states[at].unconfirmed is not none { return false }
  next = State { ..@states[at], unconfirmed: write }
  if not @fits(at, next) { return false }
  @states[at] = next
  true
}

// Takes in what a breaker has read back.
pub fn Grid.observe(edit self, at: Size, reading: Reading) {
  require at < @states.size
  claim @net == old @net and @states.size == old @states.size
  claim every other in 0..@states.size { other == at or @states[other] == (old @states)[other] }

  // A write stays unconfirmed for as long as it could still arrive.
  claim if (old @states)[at].unconfirmed is some(write) and reading.revision <= write.revision {
    @states[at].unconfirmed == write and @states[at].confirmed == (old @states)[at].confirmed
  }

  // A breaker only counts as settled on the table that it read back. Until then, it's as it was.
  claim if @states[at].is_settled_on(@states[at].confirmed) {
    @net.breakers[at].settings[@states[at].confirmed].times == reading.times
  } else {
    @states[at].confirmed == (old @states)[at].confirmed
      and @states[at].unconfirmed == (old @states)[at].unconfirmed
  }

  // A table is stray if the breaker wasn't given it, and that's then all that changes.
  claim if may_show(@net.breakers[at], (old @states)[at], reading.times) {
    @states[at].stray is none
  } else {
    @states[at].stray == reading.times
      and @states[at].confirmed == (old @states)[at].confirmed
      and @states[at].unconfirmed == (old @states)[at].unconfirmed
  }

  // A write that has arrived is confirmed.
  claim if (old @states)[at].unconfirmed is some(write)
      and reading.revision > write.revision
      and reading.times == @net.breakers[at].settings[write.setting].times {
    @states[at].is_settled_on(write.setting)
  }

  state = @states[at]
  shows_latest = reading.times == @net.times(at, state.latest())
  @states[at] = if not @expects(at, reading.times) {
    State { ..state, stray: reading.times }
  } else if state.unconfirmed is some(write) and reading.revision <= write.revision {
    State { ..state, stray: none }
  } else {
    State { confirmed: if shows_latest { state.latest() } else { state.confirmed } }
  }
}

// `upper` is on the way from the source to `lower`, however far back.
spec fn is_behind(net: Network, upper: Int, lower: Int) -> Bool {
  decreases max(lower, 0)

  if not 0 <= lower < net.breakers.size { return false }
  feeder = net.breakers[lower].feeder else return false
  feeder < lower and (feeder == upper or is_behind(net, upper, feeder))
}

// No fault darkens more than it has to. Whichever writes have really arrived, the breaker nearest
// a fault opens before every breaker behind it, with the margin to spare.
pub proof fn nearest_opens_first(grid: Grid, real: [Size], nearest: Size, behind: Size) {
  require real.size == grid.states.size and nearest < real.size and behind < real.size
  require every at in 0..real.size { may_hold(grid.states[at], real[at]) }
  require is_behind(grid.net, behind, nearest)
  decreases nearest
  claim every current in 0..grid.net.currents.size {
    grid.net.breakers[nearest].settings[real[nearest]].times[current] + grid.net.margin
      <= grid.net.breakers[behind].settings[real[behind]].times[current]
  }

  if grid.net.breakers[nearest].feeder is some(feeder) and feeder != behind {
    nearest_opens_first(grid, real, feeder, behind)
  }
}

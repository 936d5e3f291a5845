// The breakers, which one feeds which, and the tables that each one may be given.

pub type Millis = Int where it >= 0
pub type Margin = Int where it >= 1
pub type Amps = Int where it >= 1

// A table that a breaker may be given. It has an opening time for each of the fault currents.
pub data Setting {
  name: Text,
  times: List<Millis>,

  // Only `propose` sets this, on a table that it's weighing and that hasn't been approved.
  candidate: Candidate? = none,
}

// A table with the longer of a breaker's old and new times at each current, or with the shorter.
pub type Candidate = slower | faster

// A retune heads for the new tables, and a rollback for the old ones.
pub type Goal = retune | rollback

// No two of a breaker's settings have the same times, so a setting is known by its position. The
// old one comes first, and is also the new one if the breaker doesn't change.
pub data Breaker { id: Text, feeder: Size?, settings: List<Setting>, new_setting: Size }
  where new_setting < settings.size

pub const old_setting = 0

pub fn Breaker.target(self, goal: Goal) -> Size {
  match goal {
    :retune => @new_setting
    :rollback => old_setting
  }
}

pub fn Breaker.is_temporary(self, setting: Size) -> Bool {
  setting != old_setting and setting != @new_setting
}

pub fn Breaker.find_setting(self, times: [Millis]) -> Size? {
  @settings.find_where(setting => setting.times == times)
}

fn Breaker.covers(self, current_count: Size) -> Bool {
  @settings.all(setting => setting.times.size == current_count)
}

// A breaker is known by its position, and `feeds` lists the ones directly below each.
pub type Network {
  pub readonly margin: Margin,
  pub readonly currents: List<Amps>,
  pub readonly breakers: List<Breaker> = [],
  pub readonly feeds: List<List<Size>> = [],
}
  claim @feeds.size == @breakers.size
  claim every breaker in @breakers { breaker.covers(@currents.size) }

  // A breaker comes after its feeder, so there are no loops, and its feeder lists it.
  claim every at, breaker in @breakers {
    if breaker.feeder is some(feeder) { feeder < at and @feeds[feeder].has(at) }
  }

  // A breaker lists no others.
  claim every upper in 0..@feeds.size {
    every lower in @feeds[upper] { lower < @breakers.size and @breakers[lower].feeder == upper }
  }

  // The journal and the link to the breakers go by ids, so no two are the same.
  claim every at in 0..@breakers.size {
    every other in 0..at { @breakers[other].id != @breakers[at].id }
  }

pub fn Network.new(margin: Margin, take currents: List<Amps>) -> Network {
  Network { margin, currents }
}

pub fn Network.add(edit self, take breaker: Breaker) {
  require if breaker.feeder is some(feeder) { feeder < @breakers.size }
  require breaker.covers(@currents.size)
  proved require every other in @breakers { other.id != breaker.id }

  if breaker.feeder is some(feeder) { @feeds[feeder].push(@breakers.size) }
  @feeds.push([])
  @breakers.push(breaker)
}

// Does nothing if the breaker already has a setting with these times.
pub fn Network.add_setting(edit self, at: Size, take setting: Setting) {
  require at < @breakers.size and setting.times.size == @currents.size

  if @breakers[at].find_setting(setting.times) is none { @breakers[at].settings.push(setting) }
}

pub fn Network.times(self, at: Size, setting: Size) -> [Millis] {
  @breakers[at].settings[setting].times
}

// The breaker's feeder, and the breakers that it feeds directly.
pub fn Network.neighbors(self, at: Size) -> List<Size> {
  var found = copy @feeds[at]
  if @breakers[at].feeder is some(feeder) { found.insert(0, feeder) }
  found
}

// Finds the first fault current at which a feeder with the times `upper` isn't slower, by the
// margin, than a breaker with the times `lower`.
pub fn Network.find_clash(self, upper: [Millis], lower: [Millis]) -> Size? {
  require upper.size == @currents.size and lower.size == @currents.size
  claim (result is none) == every at in 0..@currents.size { upper[at] >= lower[at] + @margin }

  for at in 0..@currents.size {
    if upper[at] - lower[at] < @margin { return at }
  }

  none
}

// How far two tables are from keeping the margin, at one of the fault currents. A stray table can
// have any times, so that may be more than an Int holds.
pub data Shortfall { ms: i128, current: Size }

// Gives the first current that has it, or none if the two tables keep the margin.
pub fn Network.largest_shortfall(self, upper: [Millis], lower: [Millis]) -> Shortfall? {
  require upper.size == @currents.size and lower.size == @currents.size
  claim (result is none) == every at in 0..upper.size { upper[at] >= lower[at] + @margin }
  claim if result is some(Shortfall { ms, current }) {
    current < upper.size
      and upper[current] + ms == lower[current] + @margin
      and every at in 0..upper.size { upper[at] + ms >= lower[at] + @margin }
      and every at in 0..current { upper[at] + ms > lower[at] + @margin }
  }

  var largest = Shortfall { ms: 0, current: 0 }
  for current in 0..upper.size {
    ms = i128(lower[current]) + @margin - upper[current]
    if ms > largest.ms { largest = Shortfall { ms, current } }
  }

  if largest.ms > 0 { largest } else { none }
}

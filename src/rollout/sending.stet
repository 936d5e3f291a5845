// The one way in which a run writes to breakers, whether for a wave or to settle earlier writes.
part of rollout

type Intent =
  | install  // Send the table of the write that has just been begun.
  | settle   // Send the table that the breaker was found on, in place of an earlier run's write.

// Writes to these breakers, which all have unconfirmed writes, and takes in what they read back.
fn Rollout.send_and_hear(edit self, site: io.Folder, targets: [Size], intent: Intent) {
  proved require are_distinct(targets)
  claim if succeeds {
    no_write_found_a_stray()
      or any at in targets { at < @now.states.size and @now.states[at].stray is not none }
  }

  claim follows(old @now, @now) and @leaves_alone(old self, targets)
  claim every Breakers.write(id, revision, times) returned _ {
    allows_for(old @now, id, revision, times)
  }

  answers = @send(site, targets, intent)
  for index, answer in answers {
    invariant follows(old @now, @now) and @leaves_alone(old self, targets)
    invariant every later in index..targets.size {
      if targets[later] < @now.states.size {
        @now.states[targets[later]] == (old @now).states[targets[later]]
      }
    }

    invariant every done in 0..index {
      targets[done] < @now.states.size
        and (@now.states[targets[done]].stray is not none
          or is_expected(old @now, targets[done], answers[done]))
    }

    @hear(targets[index], answer)
  }
}

// Saves the journal, and then writes to these breakers, all at once.
fn Rollout.send(edit self, site: io.Folder, targets: [Size], intent: Intent) -> List<Reading?> {
  require every at in targets { at < @now.states.size }
  claim @now == old @now and @contacts == old @contacts
  claim before Breakers.write(id, revision, times) {
    last journal.save(_, saved) returned _ and allows_for(saved, id, revision, times)
  }

  claim every Breakers.write(id, revision, times) returned _ {
    allows_for(old @now, id, revision, times)
  }

  claim if succeeds {
    result.size == targets.size and every index, answer in result {
      if answer is some(reading) { has_read_back(@now.net.breakers[targets[index]].id, reading) }
    }
  }

  claim before breakers.write_and_read_back(delivery, _) {
    every times in delivery.expected { expects(old @now, delivery.id, times) }
  }

  claim if succeeds
      and every index, answer in result { is_expected(@now, targets[index], answer) } {
    no_write_found_a_stray()
  }

  journal.save(site, @now)
  @has_written = true
  deliveries = targets.map(at => @delivery(at, intent))
  with Alarm = breakers.Flag.new(), Resends = edit @resends {
    tasks.map_index(targets.size, max_tasks: max_calls, index => {
      :ready(shown) = @contacts[targets[index]] else panic("a lost breaker isn't written")
      breakers.write_and_read_back(deliveries[index], shown)
    })
  }
}

fn Rollout.delivery(self, at: Size, intent: Intent) -> Delivery {
  claim at < @now.states.size and result.id == @now.net.breakers[at].id
  claim @now.states[at].unconfirmed?.revision == result.revision
  claim may_show(@now.net.breakers[at], @now.states[at], result.times)
  claim every times in result.expected { may_show(@now.net.breakers[at], @now.states[at], times) }

  write = @now.states[at].unconfirmed else panic("a write is begun before it's sent")
  setting = match intent {
    :install => write.setting
    :settle => @found_on(at)
  }

  Delivery {
    id: @now.net.breakers[at].id,
    revision: write.revision,
    times: @now.net.times(at, setting),
    expected: @now.expected_tables(at).map(times => copy times),
  }
}

// Nothing has changed for any breaker but these.
spec fn Rollout.leaves_alone(self, earlier: Rollout, targets: [Size]) -> Bool {
  @contacts.size == earlier.contacts.size and every at in 0..@now.states.size {
    targets.has(at)
      or (@now.states.get(at) == earlier.now.states.get(at)
        and @contacts.get(at) == earlier.contacts.get(at))
  }
}

spec fn are_distinct(targets: [Size]) -> Bool {
  every index in 0..targets.size {
    every other in 0..index { targets[other] != targets[index] }
  }
}

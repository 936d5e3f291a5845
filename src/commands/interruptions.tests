// Tests of runs that meet a kill, a power cut, a bad disk or another run.
import sim
import tasks
import server/scenarios { run_command, start_command }
import ../main { give_fault, refused, with_site }
import ../network { Goal }
import ../samples { example, example_json, keeps_margins }
import ./networks { example_waves, held, is_at }
import ./site_files { set_by_hand }

test "nothing is written if the journal can't be saved" with scenarios {
  with_site(example_json, () => {
    scenarios.main_host().edit_disk(disk => disk.free_bytes = 0)
    result = run_command("apply net.json site")
    expect result.exit_code == 3 and result.stdout == "" and is_at(:rollback)
    expect result.stderr.starts_with("retune: stopped, as the journal can't be saved: ")
  })
}

test "wherever the disk fails, a run that has started names each breaker in trouble"
    with scenarios {
  with_site(example_json, () => {
    give_fault("docks", "unreachable")
    is_stray = each(true, false)
    if is_stray { set_by_hand("clinic", [1, 2, 3]) }

    command = each("apply", "rollback")
    result = simulate(() => run_command("{command} net.json site"))

    // Any other code is from a run that was killed, or refused before it called a breaker.
    if result.exit_code is 0 | 1 | 3 {
      expect result.stdout.contains("unreachable: docks, taken to be on old\n")
      expect not is_stray or result.stdout.contains(": clinic")
    }
  })
}

test "after a kill, a power cut or a bad disk, the margins hold and either goal can be reached"
    with scenarios {
  with_site(example_json, () => {
    result = simulate(() => run_command("apply net.json site"))
    expect keeps_margins(example(), held())
    expect result.exit_code != 0 or is_at(:retune)

    (command, goal) = each(("apply", Goal.retune), ("rollback", Goal.rollback))
    expect run_command("{command} net.json site").exit_code == 0 and is_at(goal)
  })
}

test "a retune and a rollback never overlap" with scenarios {
  // A breaker that's held up past all of its calls' time limits rightly counts as having failed.
  sim.set_max_delay(20ms)
  with_site(example_json, () => {
    (forward, back) = simulate(only: [], () => {
      tasks.all(
        () => run_command("apply net.json site"),
        () => run_command("rollback net.json site"),
      )
    })

    busy = refused("site is in use by another run")
    if forward != busy {
      expect forward.exit_code == 0 and forward.stdout.starts_with(example_waves)
    }

    if back != busy { expect back.exit_code == 0 }

    // If neither was refused, one ran wholly after the other.
    was_undone = back.stdout.ends_with("6 changed, 0 remaining\n")
    expect was_undone or back == busy or back.stdout == "0 changed, 0 remaining\n"
    expect is_at(if forward == busy or was_undone { :rollback } else { :retune })
  })
}

test "a site is refused while a run has it" with scenarios {
  with_site(example_json, () => {
    first = start_command("apply net.json site")
    _ = tasks.sleep(30ms)
    expect run_command("rollback net.json site") == refused("site is in use by another run")
    expect first.wait_for_exit(1m) == 0 and is_at(:retune)
  })
}

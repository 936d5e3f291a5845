// Tests of commands whose site's path comes to lead to another site.
import file_details
import io
import sim
import tasks
import server/scenarios { CommandResult, run_command, start_command, write_file }
import ../main { with_network, with_site }
import ../samples { example_json }
import ./networks { is_at, pair_json }
import ./site_files { files_in }

fn point_link(to: Path) {
  scenarios.main_host().run_function(() => {
    file_details.make_symlink(to, "next")
    io.rename("next", "current")
  })
}

test "a run finishes at its own site if the link to it is pointed at another" with scenarios {
  with_site(example_json, () => {
    expect run_command("setup net.json other") == CommandResult {}
    untouched = files_in("other")
    point_link("site")
    retune = start_command("apply net.json current")
    _ = tasks.sleep(40ms)
    point_link("other")
    expect retune.wait_for_exit(1m) == 0
    expect files_in("other") == untouched and is_at(:retune)
  })
}

type Swap = by_link | by_rename

// Makes `current` lead to what was `other`. Returns where the first site and the other are now.
fn swap_site(how: Swap) -> (Text, Text) {
  if how is :by_link {
    point_link("other")
    return ("site", "other")
  }

  scenarios.main_host().run_function(() => {
    io.rename("current", "moved")
    io.rename("other", "current")
  })

  ("moved", "current")
}

// More than any of the commands below makes.
const max_file_operations = 300

test "wherever its site is swapped, a command ends as it would have, and leaves the other alone"
    with scenarios {
  set_time_limit(120s)
  how = each(Swap.all)
  (earlier, command) = each<(List<Text>, Text)>(
    (["setup net.json SITE"], "apply net.json SITE"),
    (["setup net.json SITE", "apply net.json SITE"], "rollback net.json SITE --adopt"),
    (["setup net.json SITE"], "fault SITE docks unreachable"),
    ([], "setup net.json SITE"),
  )

  // Until its first operation, a command hasn't begun anywhere.
  operation = each(2..=max_file_operations)
  with_network(pair_json, () => {
    first = if how is :by_link { "site" } else { "current" }
    for site in [first, "undisturbed"] {
      write_file("{site}/notes.txt", "")
      for line in earlier {
        expect run_command(line.replace("SITE", site)).exit_code == 0
      }
    }

    expected = run_command(command.replace("SITE", "undisturbed"))
    if how is :by_link { point_link("site") }

    // The other site has been used, and is part-way through a retune.
    expect run_command("setup net.json other").exit_code == 0
    expect run_command("fault other south unreachable").exit_code == 0
    expect run_command("apply net.json other").exit_code == 1
    untouched = files_in("other")

    (result, places) = sim.pause_at_file_operation(
      operation,
      1m,
      () => run_command(command.replace("SITE", "current")),
      _ => swap_site(how),
    )

    (began, other) = places else return
    expect operation < max_file_operations
    expect files_in(other) == untouched
    expect result == expected and files_in(began) == files_in("undisturbed")
  })
}

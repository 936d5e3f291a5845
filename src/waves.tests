import random
import ./grid { Grid, State }
import ./samples { keeps_margins, random_network, times_of }

// Carries out the waves, and tries each set of a wave's writes that might have arrived.
fn follow(net: Network, waves: [Wave], edit settings: List<Size>) {
  for wave in waves {
    for arrived in 0..1 << wave.size {
      var held = copy settings
      for bit, step in wave {
        if ((arrived >> bit) & 1) == 1 { held[step.breaker] = step.setting }
      }

      expect keeps_margins(net, times_of(net, held))
    }

    for step in wave { settings[step.breaker] = step.setting }
  }
}

test "a wave is safe whichever of its writes arrive, and a rollback can follow any wave" {
  var rng = random.new(each(0..300))
  net = random_network(edit rng, 8)
  forward = routes.plan(Grid.on_old_settings(net), :retune, Set(), 4)
  waves = schedule(net, forward)

  var settings = List.filled(8, Size(0))
  follow(net, waves, edit settings)
  for at, setting in settings { expect setting == forward.end(at) }

  settings = List.filled(8, Size(0))
  follow(net, waves[..rng.below(waves.size + 1)], edit settings)
  partway = Grid.new(net, settings.map(confirmed => State { confirmed }))
  follow(net, schedule(net, routes.plan(partway, :rollback, Set(), 4)), edit settings)
  expect settings.all(setting => setting == 0)
}

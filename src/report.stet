// The lines that the commands print.
import ./network { Network }
import ./waves { Step }

pub fn step_line(net: Network, wave_number: Int, step: Step) -> Text {
  breaker = net.breakers[step.breaker]
  "wave {wave_number}: {breaker.id} -> {breaker.settings[step.setting].name}"
}

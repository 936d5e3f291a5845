// The lines that the commands print.
import ./holdups { Cause }
import ./network { Network }
import ./waves { Step }

pub fn step_line(net: Network, wave_number: Int, step: Step) -> Text {
  breaker = net.breakers[step.breaker]
  "wave {wave_number}: {breaker.id} -> {breaker.settings[step.setting].name}"
}

fn names(net: Network, breakers: [Size]) -> Text {
  breakers.map(at => copy net.breakers[at].id).join(", ")
}

pub fn cause_text(net: Network, cause: Cause) -> Text {
  match cause {
    :waits_for(blockers) => "held up by {names(net, blockers)}"
    :no_order(neighbors) => "no safe order was found past {names(net, neighbors)}"
  }
}

pub const no_order_advice = "Approve another temporary table, or search further with --lookahead."

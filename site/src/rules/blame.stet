// Shares a night's lost rest among its interruptions.
import ./night { Night }
import ./rest { Sleep, measure }
import ./span { Span }

// Gives the minutes of rest that each of the night's interruptions cost, in the same order.
pub fn costs(night: Night) -> List<Int> {
  claim result.size == night.interruptions.size
  claim every cost in result { cost >= 0 }

  // Each lost minute is charged to exactly one of them, however they overlap.
  claim result.sum() == night.assess().rest.lost

  share_out(night.sleep(), night.incidents())
}

fn share_out(sleep: Sleep, incidents: [Span]) -> List<Int> {
  claim result.size == incidents.size
  claim every cost in result { cost >= 0 }
  claim result.sum() == measure(sleep, incidents).lost

  if incidents.is_empty() { return [] }

  stretches = measure(sleep, incidents).stretches
  var charged = List.filled(incidents.size, 0)
  for minute in sleep.hours.from..sleep.hours.to {
    invariant charged.sum()
        + range_list(sleep.hours.from, minute).count(m => stretches.any(span => span.has(m)))
      == minute - sleep.hours.from

    if not stretches.any(stretch => stretch.has(minute)) {
      charged[culprit(sleep, incidents, minute)] += 1
    }
  }

  charged
}

fn culprit(sleep: Sleep, incidents: [Span], minute: Int) -> Size {
  require not incidents.is_empty()

  var found: Size = 0
  for i, incident in incidents {
    if suspicion(sleep, incident, minute) > suspicion(sleep, incidents[found], minute) { found = i }
  }

  found
}

// A minute goes to the earliest incident that the sleeper hasn't yet settled from. So an overlap
// goes to the one that woke them, and a gap too short for sleep goes to the one that cut it short.
// After the last incident, the rest of the night goes to that one.
fn suspicion(sleep: Sleep, incident: Span, minute: Int) -> (Int, Int, Int) {
  if not sleep.is_touched_by(incident) { return (0, 0, 0) }
  if incident.to + sleep.settling > minute {
    (2, -incident.from, incident.to)
  } else {
    (1, incident.to, -incident.from)
  }
}

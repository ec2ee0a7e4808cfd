// Shares a night's lost rest among its interruptions.
import ./night { Night }
import ./rest { Sleep, measure }
import ./span { Span }

spec fn keeps_awake(sleep: Sleep, incident: Span, minute: Int) -> Bool {
  incident.from <= minute < incident.to + sleep.settling
}

spec fn is_still_to_come(sleep: Sleep, incident: Span, minute: Int) -> Bool {
  minute < incident.from < sleep.hours.to
}

// Of two that began together the longer comes first, and after that the one that was logged first.
spec fn comes_first(incidents: [Span], i: Int, j: Int) -> Bool {
  (a, b) = (incidents[i], incidents[j])
  if a.from != b.from { a.from < b.from } else if a.to != b.to { a.to > b.to } else { i <= j }
}

// This is README.md's rule for which incident a lost minute is charged to.
spec fn is_to_blame(sleep: Sleep, incidents: [Span], i: Int, minute: Int) -> Bool {
  if any it in incidents { keeps_awake(sleep, it, minute) } {
    // An overlap goes to the one that came first.
    keeps_awake(sleep, incidents[i], minute) and every j, it in incidents {
      if keeps_awake(sleep, it, minute) { comes_first(incidents, i, j) }
    }
  } else if any it in incidents { is_still_to_come(sleep, it, minute) } {
    // A gap that's too short for sleep goes to the one that cut it short.
    is_still_to_come(sleep, incidents[i], minute) and every j, it in incidents {
      if is_still_to_come(sleep, it, minute) { comes_first(incidents, i, j) }
    }
  } else {
    // A scrap at the end of the night goes to the one that ended last.
    incidents[i].from < minute and every j, it in incidents {
      if it.from < minute {
        it.to < incidents[i].to or (it.to == incidents[i].to and comes_first(incidents, i, j))
      }
    }
  }
}

spec fn is_lost(sleep: Sleep, incidents: [Span], minute: Int) -> Bool {
  not measure(sleep, incidents).stretches.any(stretch => stretch.has(minute))
}

// Counts the lost minutes that the rule charges to the incident at `i`.
pub spec fn due_from(sleep: Sleep, incidents: [Span], i: Int) -> Int {
  range_list(sleep.hours.from, sleep.hours.to)
    .count(m => is_lost(sleep, incidents, m) and is_to_blame(sleep, incidents, i, m))
}

// Gives the minutes of rest that each of the night's interruptions cost, in the same order.
pub fn costs(night: Night) -> List<Int> {
  claim result.size == night.interruptions.size
  claim every cost in result { cost >= 0 }

  // Each lost minute is charged to exactly one of them, however they overlap.
  claim result.sum() == night.assess().rest.lost
  claim every i, cost in result { cost == due_from(night.sleep(), night.incidents(), i) }

  // One that's over before bedtime, or begins after getting up, is never blamed.
  claim every i, incident in night.incidents() {
    if incident.to + night.policy.settling <= night.sleep().hours.from
        or incident.from >= night.sleep().hours.to {
      result[i] == 0
    }
  }

  share_out(night.sleep(), night.incidents())
}

fn share_out(sleep: Sleep, incidents: [Span]) -> List<Int> {
  claim result.size == incidents.size
  claim every cost in result { cost >= 0 }
  claim result.sum() == measure(sleep, incidents).lost
  claim every i, cost in result { cost == due_from(sleep, incidents, i) }
  claim every i, incident in incidents { sleep.is_touched_by(incident) or result[i] == 0 }

  if incidents.is_empty() { return [] }

  stretches = measure(sleep, incidents).stretches
  var charged = List.filled(incidents.size, 0)
  for minute in sleep.hours.from..sleep.hours.to {
    invariant charged.sum()
        + range_list(sleep.hours.from, minute).count(m => stretches.any(span => span.has(m)))
      == minute - sleep.hours.from
    invariant every i, cost in charged {
      cost == range_list(sleep.hours.from, minute)
        .count(m => is_lost(sleep, incidents, m) and is_to_blame(sleep, incidents, i, m))
    }

    if not stretches.any(stretch => stretch.has(minute)) {
      charged[culprit(sleep, incidents, minute)] += 1
    }
  }

  charged
}

fn culprit(sleep: Sleep, incidents: [Span], minute: Int) -> Size {
  proved require sleep.hours.has(minute), incidents.any(incident => sleep.is_touched_by(incident))
  claim result < incidents.size and sleep.is_touched_by(incidents[result])
  claim every i in 0..incidents.size { is_to_blame(sleep, incidents, i, minute) == (i == result) }

  var found: Size = 0
  for i, incident in incidents {
    // So far none is more suspect than the one that's been found, and no earlier one is as much so.
    invariant every j in 0..i {
      suspicion(sleep, incidents[j], minute) <= suspicion(sleep, incidents[found], minute)
    }

    invariant every j in 0..found {
      suspicion(sleep, incidents[j], minute) < suspicion(sleep, incidents[found], minute)
    }

    if suspicion(sleep, incident, minute) > suspicion(sleep, incidents[found], minute) { found = i }
  }

  found
}

// A minute goes to the earliest incident that the sleeper hasn't yet settled from. So an overlap
// goes to the one that woke them, and a gap too short for sleep goes to the one that cut it short.
// After the last incident, the rest of the night goes to that one.
fn suspicion(sleep: Sleep, incident: Span, minute: Int) -> (Int, Int, Int) {
  if not sleep.is_touched_by(incident) { return (0, 0, 0) }
  if incident.to + sleep.settling > minute {
    (2, -incident.from, incident.to)
  } else {
    (1, incident.to, -incident.from)
  }
}

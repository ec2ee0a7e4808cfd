// Finds the rest that's left between a night's incidents.
import ./span { Minute, Span }

pub type Settling = Int where 0 <= it <= 120, "must be from 0 to 120 minutes"
pub type ShortestSleep = Int where 1 <= it <= 120, "must be from 1 to 120 minutes"

// What counts as rest on one night. `settling` is how long it takes to fall asleep again after an
// incident, and a gap that leaves less than `shortest` isn't sleep at all.
pub data Sleep { hours: Span, settling: Settling, shortest: ShortestSleep }
  where shortest <= hours.length()

pub data Rest {
  stretches: List<Span>,  // The stretches of unbroken rest, in order.
  longest: Minute,
  lost: Minute,          // All of the sleeping hours that weren't rest.
  on_incidents: Minute,  // The part of that which was spent on an incident.
}

// This is the definition of rest, which the claims hold the code to.
pub spec fn is_rest(sleep: Sleep, incidents: [Span], stretch: Span) -> Bool {
  sleep.hours.contains(stretch)
    and stretch.length() >= sleep.shortest
    and every incident in incidents {
      stretch.to <= incident.from or incident.to + sleep.settling <= stretch.from
    }
}

pub fn Sleep.is_awake(self, incidents: [Span], minute: Int) -> Bool {
  incidents.any(incident => incident.from <= minute < incident.to + @settling)
}

pub fn Sleep.is_touched_by(self, incident: Span) -> Bool {
  incident.from < @hours.to and incident.to + @settling > @hours.from
}

// Interruptions that come too close together for sleep have no stretch between them, which is how
// they're merged.
fn find_stretches(sleep: Sleep, incidents: [Span]) -> List<Span> {
  claim every stretch in result { is_rest(sleep, incidents, stretch) }
  claim every rest: Span {
    if is_rest(sleep, incidents, rest) { result.any(stretch => stretch.contains(rest)) }
  }

  claim every i in 1..result.size { result[i - 1].to < result[i].from }

  var stretches = List<Span>(), asleep_since = sleep.hours.from
  for minute in sleep.hours.from..sleep.hours.to {
    invariant sleep.hours.from <= asleep_since <= minute
    invariant every incident in incidents {
      asleep_since == minute
        or minute <= incident.from
        or incident.to + sleep.settling <= asleep_since
    }

    invariant every rest: Span {
      if is_rest(sleep, incidents, rest) and rest.from < asleep_since {
        stretches.any(stretch => stretch.contains(rest))
      }
    }

    if not sleep.is_awake(incidents, minute) { continue }
    if minute - asleep_since >= sleep.shortest {
      stretches.push(Span { from: asleep_since, to: minute })
    }

    asleep_since = minute + 1
  }

  if sleep.hours.to - asleep_since >= sleep.shortest {
    stretches.push(Span { from: asleep_since, to: sleep.hours.to })
  }

  stretches
}

pub fn measure(sleep: Sleep, incidents: [Span]) -> Rest {
  // The stretches are rest, and no rest is left out of them.
  claim every stretch in result.stretches { is_rest(sleep, incidents, stretch) }
  claim every rest: Span {
    if is_rest(sleep, incidents, rest) { result.stretches.any(stretch => stretch.contains(rest)) }
  }

  // The longest rest is one that really was unbroken, and there was none longer.
  claim every stretch in result.stretches { stretch.length() <= result.longest }
  claim result.longest == 0 or result.stretches.any(stretch => stretch.length() == result.longest)

  // Each minute is counted once, however many incidents it's in.
  spec minutes = range_list(sleep.hours.from, sleep.hours.to)
  claim result.lost == minutes.size - minutes.count(m => result.stretches.any(span => span.has(m)))
  claim result.on_incidents == minutes.count(m => incidents.any(span => span.has(m)))

  stretches = find_stretches(sleep, incidents)
  Rest {
    longest: stretches.map(stretch => stretch.length()).max() else 0,
    lost: sleep.hours.length() - sleep.hours.minutes_in(stretches),
    on_incidents: sleep.hours.minutes_in(incidents),
    stretches,
  }
}

// What more incidents, or repeated ones, do to the rest that's measured.
import ../rest { Sleep, is_rest, measure }
import ../span { Span }

// Whether all the time that's spent on `incidents` is also spent on `others`.
pub spec fn is_covered_by(incidents: [Span], others: [Span]) -> Bool {
  every incident in incidents { others.any(other => other.contains(incident)) }
}

// Adding an incident, or lengthening one, never leaves more rest.
pub proof fn more_incidents_never_add_rest(sleep: Sleep, fewer: [Span], more: [Span]) {
  require is_covered_by(fewer, more)

  spec before = measure(sleep, fewer)
  spec after = measure(sleep, more)
  claim after.longest <= before.longest
  claim after.lost >= before.lost
  claim after.on_incidents >= before.on_incidents

  // Whatever is still rest afterwards was rest before, so it lies within an earlier stretch.
  prove every stretch in after.stretches { is_rest(sleep, fewer, stretch) }
  covering_more_counts_more(sleep.hours, after.stretches, before.stretches)
  covering_more_counts_more(sleep.hours, fewer, more)
}

// An incident that repeats one that's already logged, or falls within it, changes no figure.
pub proof fn overlap_counts_once(sleep: Sleep, logged: [Span], more: [Span]) {
  require is_covered_by(logged, more), is_covered_by(more, logged)

  spec before = measure(sleep, logged)
  spec after = measure(sleep, more)
  claim after.longest == before.longest
  claim after.lost == before.lost
  claim after.on_incidents == before.on_incidents

  more_incidents_never_add_rest(sleep, logged, more)
  more_incidents_never_add_rest(sleep, more, logged)
}

pub proof fn quiet_night_is_whole(sleep: Sleep, incidents: [Span]) {
  require every incident in incidents {
    sleep.hours.to <= incident.from or incident.to + sleep.settling <= sleep.hours.from
  }

  claim measure(sleep, incidents).longest == sleep.hours.length()
  claim measure(sleep, incidents).lost == 0
}

pub proof fn covering_more_counts_more(whole: Span, fewer: [Span], more: [Span]) {
  require every span in fewer { more.any(other => other.contains(span)) }
  claim whole.minutes_in(fewer) <= whole.minutes_in(more)
}

// Finds which interruptions came too close together for sleep.
import ./rest { Rest, Sleep }
import ./span { Span }

spec fn are_merged(sleep: Sleep, rest: Rest, earlier: Span, later: Span) -> Bool {
  sleep.is_touched_by(earlier) and sleep.is_touched_by(later) and every stretch in rest.stretches {
    stretch.from <= earlier.from or stretch.from >= later.from
  }
}

// Gives the place of an earlier incident that this one is merged with, if there's any.
pub fn merged_with(sleep: Sleep, rest: Rest, earlier: [Span], incident: Span) -> Size? {
  claim match result {
    some(i) => i < earlier.size and are_merged(sleep, rest, earlier[i], incident)
    none => every other in earlier { not are_merged(sleep, rest, other, incident) }
  }

  if not sleep.is_touched_by(incident) { return none }
  earlier.find_last_where(
    other => sleep.is_touched_by(other)
      and not rest.stretches.any(stretch => other.from < stretch.from < incident.from)
  )
}

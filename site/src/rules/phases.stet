// Divides the sleeping hours into what each part of them went on, for drawing.
import ./night { Night }
import ./rest { Rest, Sleep, measure }
import ./span { Minute, Span }

pub table Phase | label: Str {
  rest          | "Rest"
  incident      | "On an incident"
  settling      | "Falling asleep again"
  too_short     | "Too short to sleep"
}

pub data Band { phase: Phase, span: Span }

pub fn bands(night: Night) -> List<Band> {
  // The time on incidents that's shown counts each minute once, however many incidents it's in.
  spec minutes = range_list(night.sleep().hours.from, night.sleep().hours.to)
  claim minutes_of(:incident, result) == minutes.count(m => night.incidents().any(it => it.has(m)))

  // The four figures under the timeline agree with the rest lost that's above it.
  claim minutes_of(:rest, result) == minutes.size - night.assess().rest.lost
  claim minutes_of(:incident, result)
      + minutes_of(:settling, result)
      + minutes_of(:too_short, result)
    == night.assess().rest.lost

  divide(night.sleep(), night.incidents())
}

fn divide(sleep: Sleep, incidents: [Span]) -> List<Band> {
  claim minutes_of(:incident, result) == measure(sleep, incidents).on_incidents
  claim minutes_of(:rest, result) == sleep.hours.length() - measure(sleep, incidents).lost
  claim minutes_of(:incident, result)
      + minutes_of(:settling, result)
      + minutes_of(:too_short, result)
    == measure(sleep, incidents).lost

  rest = measure(sleep, incidents)
  var found = List<Band>()
  for minute in sleep.hours.from..sleep.hours.to {
    spec done = range_list(sleep.hours.from, minute)

    invariant minutes_of(:incident, found) == done.count(m => incidents.any(span => span.has(m)))
    invariant minutes_of(:rest, found) == done.count(m => rest.stretches.any(span => span.has(m)))
    invariant minutes_of(:rest, found)
        + minutes_of(:incident, found)
        + minutes_of(:settling, found)
        + minutes_of(:too_short, found)
      == minute - sleep.hours.from

    add_minute(edit found, minute, phase_at(minute, sleep, incidents, rest))
  }

  found
}

fn add_minute(edit found: List<Band>, minute: Minute, phase: Phase) {
  proved require found.is_empty() or found[found.size - 1].span.to == minute
  claim not found.is_empty() and found[found.size - 1].span.to == minute + 1
  claim every other: Phase {
    minutes_of(other, found) == minutes_of(other, old found) + Int(other == phase)
  }

  if edit found.last() is some(band) and band.phase == phase {
    band.span.to = minute + 1
  } else {
    found.push(Band { phase, span: Span { from: minute, to: minute + 1 } })
  }
}

fn phase_at(minute: Int, sleep: Sleep, incidents: [Span], rest: Rest) -> Phase {
  if rest.stretches.any(stretch => stretch.has(minute)) { return :rest }
  if incidents.any(incident => incident.has(minute)) { return :incident }
  if sleep.is_awake(incidents, minute) { :settling } else { :too_short }
}

pub fn minutes_of(phase: Phase, bands: [Band]) -> Int {
  bands.sum(band => if band.phase == phase { band.span.length() } else { 0 })
}

test "the bands add up to the figures that are shown beside them" (night: Night) {
  rest = night.assess().rest
  found = bands(night)
  expect found.filter(band => band.phase == :rest).map(band => band.span) == rest.stretches
  expect minutes_of(:incident, found) == rest.on_incidents
  expect rest.on_incidents + minutes_of(:settling, found) + minutes_of(:too_short, found)
    == rest.lost
}

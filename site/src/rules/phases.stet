// Divides the sleeping hours into what each part of them went on, for drawing.
import ./night { Night }
import ./rest { Rest, Sleep }
import ./span { Span }

pub table Phase | label: Str {
  rest          | "Rest"
  incident      | "On an incident"
  settling      | "Falling asleep again"
  too_short     | "Too short to sleep"
}

pub data Band { phase: Phase, span: Span }

pub fn bands(night: Night, rest: Rest) -> List<Band> {
  (sleep, incidents) = (night.sleep(), night.incidents())
  var found = List<Band>()
  for minute in sleep.hours.from..sleep.hours.to {
    phase = phase_at(minute, sleep, incidents, rest)
    if edit found.last() is some(band) and band.phase == phase {
      band.span.to = minute + 1
    } else {
      found.push(Band { phase, span: Span { from: minute, to: minute + 1 } })
    }
  }

  found
}

fn phase_at(minute: Int, sleep: Sleep, incidents: [Span], rest: Rest) -> Phase {
  if rest.stretches.any(stretch => stretch.has(minute)) { return :rest }
  if incidents.any(incident => incident.has(minute)) { return :incident }
  if sleep.is_awake(incidents, minute) { :settling } else { :too_short }
}

pub fn minutes_of(phase: Phase, bands: [Band]) -> Int {
  bands.filter(band => band.phase == phase).sum(band => band.span.length())
}

test "the bands add up to the figures that are shown beside them" (night: Night) {
  rest = night.assess().rest
  found = bands(night, rest)
  expect found.filter(band => band.phase == :rest).map(band => band.span) == rest.stretches
  expect minutes_of(:incident, found) == rest.on_incidents
  expect rest.on_incidents + minutes_of(:settling, found) + minutes_of(:too_short, found)
    == rest.lost
}

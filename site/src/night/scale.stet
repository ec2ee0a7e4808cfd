// Where things go on a night's timeline.
import ../rules/span { Minute, Span }

pub data Scale { shown: Span }

// It shows the sleeping hours with a margin, and stretches to take in every incident.
pub fn Scale.new(hours: Span, incidents: [Span]) -> Scale {
  var from = max(0, hours.from - 30), to = hours.to + 30
  for incident in incidents {
    (from, to) = (min(from, incident.from), max(to, incident.to))
  }

  Scale { shown: Span { from: from / 30 * 30, to: to.ceil_div(30) * 30 } }
}

// Positions and widths are percentages of the timeline's width.
pub fn Scale.left(self, minute: Int) -> F64 { @width(minute - @shown.from) }

pub fn Scale.width(self, minutes: Int) -> F64 { F64(minutes) * 100.0 / F64(@shown.length()) }

pub fn Scale.hour_marks(self) -> List<Minute> {
  every_so_often = 60 * @shown.length().ceil_div(12 * 60)
  var marks = List<Minute>()
  for minute in @shown.from + 1..@shown.to {
    if minute % every_so_often == 0 { marks.push(minute) }
  }

  marks
}

// Gives each incident, in order of their starts, the lowest lane in which its marker is clear of
// the others. A marker has a number on it, so it needs some room however short the incident was.
pub fn Scale.lanes(self, incidents: [Span]) -> List<Int> {
  var lane_ends = List<Int>(), lanes = List<Int>()
  for incident in incidents {
    lane = lane_ends.find_where(end => end <= incident.from) else lane_ends.size
    if lane == lane_ends.size { lane_ends.push(0) }
    lane_ends[lane] = max(incident.to, incident.from + @shown.length() / 15)
    lanes.push(lane)
  }

  lanes
}

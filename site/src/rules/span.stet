// Stretches of one night, in whole minutes.

// How many minutes have really passed since noon on the day that the night begins. Two days leave
// room for an incident that runs on through the next morning.
pub type Minute = Int where 0 <= it <= 2880

// The minutes from `from` up to, but not including, `to`.
pub data Span { from: Minute, to: Minute } where from < to

pub fn Span.length(self) -> Minute { @to - @from }

pub fn Span.has(self, minute: Int) -> Bool { @from <= minute < @to }

pub fn Span.contains(self, other: Span) -> Bool { @from <= other.from and other.to <= @to }

// Spans that overlap or touch count as one, and its two ends aren't inside it.
pub spec fn is_inside(minute: Int, spans: [Span]) -> Bool {
  any first in spans {
    any last in spans { last.from <= first.to and first.from < minute < last.to }
  }
}

pub fn goes_on_through(spans: [Span], minute: Int) -> Bool {
  claim result == is_inside(minute, spans)

  spans.any(span => span.has(minute - 1)) and spans.any(span => span.has(minute))
}

// Counts the minutes of this span that fall in any of `spans`. It goes minute by minute, so one
// that's in several of them still counts once.
pub fn Span.minutes_in(self, spans: [Span]) -> Minute {
  claim result == range_list(@from, @to).count(minute => spans.any(span => span.has(minute)))
  claim result <= @length()

  var count = 0
  for minute in @from..@to {
    if spans.any(span => span.has(minute)) { count += 1 }
  }

  count
}

test "a minute that's in two spans counts once, and one that's outside doesn't count" {
  spans = [Span { from: 5, to: 20 }, Span { from: 15, to: 30 }, Span { from: 95, to: 110 }]
  expect Span { from: 10, to: 100 }.minutes_in(spans) == 25
}

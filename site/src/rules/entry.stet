// An interruption as it's being typed.
import unicode
import ./clock { ClockChange, ClockTime, day }
import ./name { Name, read_name }
import ./night { Interruption, Length }
import ./rest { Sleep }
import ./span { Minute, Span }

pub data Entry {
  at: Text = "",
  length: Text = "",
  cause: Text = "",
  note: Text = "",
  is_second_time: Bool = false,
}

pub table Mistake | field: Str | message: Str {
  no_time         | "at"       | "Give the time that you were woken, such as 02:40."
  skipped_time    | "at"       | "The clocks skipped that time when they went forward."
  future_time     | "at"       | "That time is still to come. Is this the right night?"
  no_length       | "length"   | "Give a length from 1 minute to 12 hours, such as 25 or 1h 10m."
  into_next_night | "length"   | "That runs into the next night's sleep. End it earlier, and log the rest on the next night."
  no_cause        | "cause"    | "Say what woke you, in a few words."
}

pub fn Entry.of(logged: Interruption) -> Entry {
  Entry {
    at: "{logged.at}",
    length: "{logged.minutes}",
    cause: logged.cause,
    note: logged.note,
    is_second_time: logged.is_second_time,
  }
}

pub fn Entry.is_ambiguous(self, clocks: ClockChange) -> Bool {
  ClockTime.read(@at) is some(time) and clocks.repeats(time.in_night())
}

pub fn Entry.span(self, clocks: ClockChange) -> Span? {
  from = clocks.minute_of((try ClockTime.read(@at)).in_night(), is_second_time: @is_second_time)
  Span { from, to: from + try read_length(@length) }
}

// Returns false if the span doesn't begin within the night, which runs from noon to noon. Its time
// would be read as the same one on another day.
pub fn Entry.set_span(edit self, span: Span, clocks: ClockChange) -> Bool {
  if not (0 <= clocks.reading_at(span.from) < day) { return false }
  @at = "{clocks.time_at(span.from)}"
  @length = "{span.length()}"
  @is_second_time = @is_ambiguous(clocks) and span.from >= clocks.at
  true
}

// `next` is what counts as rest on the night after this one.
pub fn Entry.read(self, id: Str, clocks: ClockChange, next: Sleep, causes: [Name]) -> Interruption {
  // An entry counts only on its own night, so it mustn't keep anyone awake in the next.
  claim if succeeds {
    every minute in next.hours.from..next.hours.to {
      not next.is_awake([result.span(clocks)], clocks.minute_of(day) + minute)
    }
  }

  at = ClockTime.read(@at) else fail Mistake.no_time
  if clocks.skips(at.in_night()) { fail Mistake.skipped_time }
  interruption = Interruption {
    id,
    at,
    minutes: read_length(@length) else fail Mistake.no_length,
    cause: read_name(@cause, causes) else fail Mistake.no_cause,
    note: unicode.trim(@note),
    is_second_time: @is_second_time and @is_ambiguous(clocks),
  }

  next_bedtime = clocks.minute_of(day) + next.hours.from
  if interruption.span(clocks).to + next.settling > next_bedtime { fail Mistake.into_next_night }
  interruption
}

fn read_length(typed: Str) -> Length? { Length.of(try read_duration(typed)) }

// Reads minutes, as in "25" or "25 min", or hours and minutes, as in "1h 10m" or "1:10".
pub fn read_duration(typed: Str) -> Int? {
  plain = typed.lower_ascii().replace(":", "h")
  (before, after) = plain.cut('h')
  rest = after else return read_minutes(before)
  hours = try u16.of(try before.trim().parse_digits(10))
  minutes = if rest.is_blank() { 0 } else { try read_minutes(rest) }
  if minutes < 60 { Int(hours) * 60 + minutes } else { none }
}

fn read_minutes(typed: Str) -> Int? {
  (digits, unit) = typed.trim().cut('m')
  if (unit else "") is not ("" | "in" | "ins" | "inutes") { return none }
  digits.trim().parse_digits(10)
}

test "a length can be typed in minutes, or in hours and minutes" {
  for typed in ["70", " 70 min", "70m", "1h10", "1H 10m", "1:10"] {
    expect read_length(typed) == 70
  }

  expect read_length("12h") == 720
}

test "a length that's unclear or out of range is refused" {
  for typed in [
    "", "0", "-5", "721", "1.5h", "1h 60", "1 5", "5 months", "h", "99999999999999999999",
  ] {
    expect read_length(typed) is none
  }
}

test "reading any entry never panics" (entry: Entry, clocks: ClockChange, next: Sleep) {
  _ = entry.read("id", clocks, next, []) catch _ { return }
}

test "a span in the hour that's repeated reads back as the same hour" {
  autumn = ClockChange { at: 14 * 60, shift: -60 }
  for from in [13 * 60 + 30, 14 * 60 + 30] {
    var entry = Entry {}
    expect entry.set_span(Span { from, to: from + 10 }, autumn)
    expect entry.at == "01:30" and entry.span(autumn) == Span { from, to: from + 10 }
  }
}

test "a span that the form takes reads back as the very same minutes" (
  from: Minute,
  length: Length,
  clocks: ClockChange,
) {
  span = Span { from, to: Minute.of(from + length) else return }
  var entry = Entry {}
  if entry.set_span(span, clocks) {
    expect entry.span(clocks) == span
  } else {
    // It's refused only if no typed time could have given that minute.
    expect entry == Entry {}
    for reading in 0..day {
      expect clocks.skips(reading) or clocks.minute_of(reading, is_second_time: true) != from
    }
  }
}

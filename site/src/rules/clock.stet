// Times as a wall clock shows them, and the two nights a year when that clock jumps.
import ./span { Minute }

pub const day = 24 * 60
pub const noon = 12 * 60

pub type MinuteOfDay = Int where 0 <= it < day

pub data ClockTime { since_midnight: MinuteOfDay }

pub fn at(hour: Int, minute: Int = 0) -> ClockTime {
  ClockTime { since_midnight: hour * 60 + minute }
}

// A reading is what the wall clock shows, in minutes after the noon that comes before the night.
pub type Reading = Int where 0 <= it < day + noon

// A night runs from noon to noon, so each time belongs to either its evening or its morning.
pub fn ClockTime.in_night(self) -> MinuteOfDay {
  claim result == @since_midnight + if @since_midnight < 12 * 60 { 12 * 60 } else { -12 * 60 }

  (@since_midnight + noon) % day
}

pub fn ClockTime.next_day(self) -> Reading {
  claim result >= 12 * 60 and ClockTime.from_reading(result) == self

  @since_midnight + noon
}

pub fn ClockTime.from_reading(reading: Int) -> ClockTime {
  ClockTime { since_midnight: (reading + noon).floor_mod(day) }
}

pub ClockTime is Shown {
  fn text(self) -> Text {
    "{(@since_midnight / 60).zero_pad(2)}:{(@since_midnight % 60).zero_pad(2)}"
  }
}

pub ClockTime is FromText {
  misfit = "must be a time, such as 02:40"

  // Whoever types this has had a bad night, so 2:40, 0240, 2.40 and 2:40am all do.
  fn read(text: Str) -> ClockTime? {
    typed = text.trim().lower_ascii()
    if typed.strip_suffix("am") is some(face) { return read_twelve_hour(face, 0) }
    if typed.strip_suffix("pm") is some(face) { return read_twelve_hour(face, 12) }
    (hour, minute) = try read_face(typed)
    if hour < 24 { at(hour, minute) } else { none }
  }
}

fn read_twelve_hour(face: Str, from_hour: Int) -> ClockTime? {
  (hour, minute) = try read_face(face.trim())
  if 1 <= hour <= 12 { at(from_hour + hour % 12, minute) } else { none }
}

fn read_face(face: Str) -> (Int, Int)? {
  (hour, minute) = match face.replace(".", ":").cut(':') {
    (before, some(after)) if after.size == 2 =>
      (try before.parse_digits(10), try after.parse_digits(10))
    (digits, none) => {
      number = try digits.parse_digits(10)
      if digits.size <= 2 { (number, 0) } else { (number / 100, number % 100) }
    }
    else => return none
  }

  if minute < 60 { (hour, minute) } else { none }
}

pub type Shift = Int where -120 <= it <= 120

// When the clocks reach the reading `at`, they jump by `shift`. On most nights that's 0.
pub data ClockChange { at: MinuteOfDay = 0, shift: Shift = 0 }

// The clocks could show a reading at one minute before they jump, and at one after.
spec fn ClockChange.times_shown(self, reading: Int) -> Int {
  Int(reading < @at) + Int(reading - @shift >= @at)
}

pub fn ClockChange.skips(self, reading: Int) -> Bool {
  claim result == (@times_shown(reading) == 0)

  @at <= reading < @at + @shift
}

pub fn ClockChange.repeats(self, reading: Int) -> Bool {
  claim result == (@times_shown(reading) == 2)

  @at + @shift <= reading < @at
}

// Finds the real minute at which the clocks showed a reading. One that they skipped is taken as the
// moment of the jump.
pub fn ClockChange.minute_of(self, reading: Reading, is_second_time: Bool = false) -> Minute {
  claim @skips(reading) or @reading_at(result) == reading
  claim if @repeats(reading) { is_second_time == (result >= @at) }

  is_after_jump = reading >= @at or (is_second_time and @repeats(reading))
  if is_after_jump { max(@at, reading - @shift) } else { reading }
}

pub fn ClockChange.reading_at(self, minute: Minute) -> Int {
  if minute < @at { minute } else { minute + @shift }
}

pub fn ClockChange.time_at(self, minute: Minute) -> ClockTime {
  ClockTime.from_reading(@reading_at(minute))
}

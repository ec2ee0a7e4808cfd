// Short ways for tests to write dates, interruptions and nights.
import time { Date }
import ./clock { ClockChange, ClockTime }
import ./name { Name }
import ./night { Interruption, Length, Night }
import ./policy { Policy, monday_to_friday, standard }
import ./time_off { TimeOff }

pub const weekdays = Policy { ..standard, working_days: monday_to_friday }

pub fn date(text: Str) -> Date { Date.parse(text) else panic("that isn't a date") }

pub fn woken(time: Str, minutes: Length, cause: Name = "Disk full") -> Interruption {
  at = ClockTime.read(time) else panic("that isn't a time")
  Interruption { id: "{time} {minutes} {cause}", at, minutes, cause }
}

pub fn off(on: Str, minutes: Length, person: Name = "Ana") -> TimeOff {
  TimeOff { id: "{on} {minutes} {person}", person, date: date(on), minutes }
}

pub fn night_of(
  interruptions: List<Interruption>,
  person: Name = "Ana",
  on: Str = "2026-03-02",
) -> Night {
  Night {
    date: date(on),
    rostered: person,
    covered_by: person,
    policy: standard,
    clocks: ClockChange {},
    interruptions,
  }
}

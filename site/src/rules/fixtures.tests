// Short ways for tests to write dates, interruptions, nights and diaries.
import time { Date }
import ./clock { ClockChange, ClockTime }
import ./diary { Diary, earliest_date }
import ./name { Name }
import ./night { Interruption, Length, Night }
import ./policy { LapseDays, MostSaved, Policy, monday_to_friday, standard }
import ./rota { Rota }
import ./time_off { TimeOff }

pub const weekdays = Policy { ..standard, working_days: monday_to_friday }

pub fn date(text: Str) -> Date { Date.parse(text) else panic("that isn't a date") }

pub fn woken(time: Str, minutes: Length, cause: Name = "Disk full") -> Interruption {
  at = ClockTime.read(time) else panic("that isn't a time")
  Interruption { id: "{time} {minutes} {cause}", at, minutes, cause }
}

pub fn off(on: Str, minutes: Length, person: Name = "Ana") -> TimeOff {
  TimeOff { id: "{on} {minutes} {person}", person, date: date(on), minutes }
}

// In February, Ana has the 17th, 18th, 23rd and 24th, Ben the 19th, 20th, 25th and 26th, and Cy the
// 21st, 22nd, 27th and 28th, which is last night.
pub fn team(logged: [(Str, Interruption)] = []) -> Diary {
  var diary = Diary("UTC", date("2027-02-17"), Rota { order: ["Ana", "Ben", "Cy"], nights_each: 2 })
  for (night, interruption) in logged { diary.add(date(night), interruption) }
  diary
}

// Ana earns 2h on Thursday, February 18, 2027, and 1h on Wednesday the 24th.
pub fn two_earnings(
  time_off: List<TimeOff>,
  lapses_after: LapseDays? = none,
  most_saved: MostSaved? = none,
) -> Diary {
  var diary = team([("2027-02-17", woken("02:00", 100)), ("2027-02-23", woken("02:00", 45))])
  diary.set_policy(earliest_date, Policy { ..weekdays, lapses_after, most_saved })
  Diary { ..diary, time_off }
}

pub fn night_of(
  interruptions: List<Interruption>,
  person: Name = "Ana",
  on: Str = "2026-03-02",
) -> Night {
  Night {
    date: date(on),
    rostered: person,
    covered_by: person,
    policy: standard,
    clocks: ClockChange {},
    interruptions,
  }
}

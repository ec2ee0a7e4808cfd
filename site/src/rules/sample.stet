// Half a year of a made-up team, so that a first visit has something to explore.
import random
import time { Date }
import ./clock { ClockChange, ClockTime, at }
import ./diary { Diary, earliest_date }
import ./name { Name }
import ./night { Interruption, Length, Night }
import ./policy { Policy, monday_to_friday, standard }
import ./rota { Rota }
import ./time_off { TimeOff }

const team: List<Name> = ["Priya", "Marcus", "Ines", "Tom", "Wen"]

// This puts the last night in the middle of Priya's week.
const days_back = 25 * 7 + 3

// `percent` is the chance of it on any night. It strikes within `spread` minutes after `hour`.
table Trouble | cause: Str              | percent: Int | hour: Int | spread: Int | minutes: Int {
  export      | "Billing export stalls" | 13           | 2         | 80          | 45
  disk        | "Disk full on db-2"     | 9            | 0         | 330         | 25
  flapping    | "Flapping health check" | 13           | 4         | 150         | 4
  queue       | "Queue backlog"         | 6            | 23        | 100         | 35
  certificate | "Expired certificate"   | 2            | 5         | 60          | 50
}

pub fn sample_diary(zone: Str, last_night: Date) -> Diary {
  start = days_after(last_night, -days_back)
  var diary = Diary { ..Diary(zone, start, Rota { order: team, nights_each: 7 }), is_sample: true }
  diary.set_policy(earliest_date, Policy {
    ..standard,
    working_days: monday_to_friday,
    lapses_after: 90,
  })

  diary.time_off = fridays_off(start)
  for (first, count, person) in [
    (22, 5, "Priya"), (92, 4, "Priya"), (121, 2, "Marcus"), (162, 3, "Priya"), (182, 2, "Wen"),
  ] {
    diary.hand_over(days_after(start, first).through(days_after(start, first + count - 1)), person)
  }

  var dice = random.new(11)
  for date in start.through(days_after(last_night, -1)) {
    luck = if diary.covered_by(date) == "Priya" { 60 } else { 110 }
    for trouble in Trouble.all {
      if dice.below(luck) < trouble.percent { diary.add(date, trouble.strike(date, edit dice)) }
    }
  }

  for interruption in the_last_night() { diary.add(last_night, interruption) }
  diary
}

// The last is still to come, so it's a booking.
fn fridays_off(start: Date) -> List<TimeOff> {
  taken: List<(Int, Name, Length, Text)> = [
    (6, "Priya", 240, ""),
    (9, "Marcus", 120, "Left early"),
    (14, "Ines", 90, ""),
    (17, "Priya", 480, "A long weekend"),
    (20, "Tom", 120, ""),
    (22, "Wen", 60, "Dentist"),
    (27, "Priya", 240, "School play"),
  ]

  taken.map(((week, person, minutes, note)) => TimeOff {
    id: "sample-{week}",
    person,
    date: days_after(start.monday(), week * 7 + 4),
    minutes,
    note,
  })
}

fn days_after(date: Date, days: Int) -> Date { date.plus_days(days) else date }

fn Trouble.strike(self, date: Date, edit dice: random.Rng) -> Interruption {
  Interruption {
    id: "sample-{date}-{@name}",
    at: ClockTime.from_reading(at(@hour).in_night() + dice.below(@spread)),
    minutes: @minutes / 2 + dice.below(@minutes),
    cause: @cause,
  }
}

pub fn example_night(policy: Policy) -> Night {
  week = earliest_date.through(days_after(earliest_date, 6))
  Night {
    date: week.first_where(night => policy.works_morning_after(night))
      else panic("a policy has a working day"),
    rostered: none,
    covered_by: none,
    policy,
    clocks: ClockChange {},
    interruptions: the_last_night(),
  }
}

// It has an overlap and a gap that's too short for sleep, to show how each is counted.
fn the_last_night() -> List<Interruption> {
  [
    logged(at(2, 10), 35, :export, "Restarted the job from its checkpoint."),
    logged(at(2, 30), 25, :disk, "The retry filled the temp volume."),
    logged(at(3, 40), 5, :flapping, "Cleared by itself, again."),
  ]
}

fn logged(time: ClockTime, minutes: Length, trouble: Trouble, note: Str) -> Interruption {
  Interruption { id: "sample-{trouble.name}", at: time, minutes, cause: trouble.cause, note }
}

test "the example night ends on a working day, whichever those are" (policy: Policy) {
  expect example_night(policy).ends_on_working_day()
}

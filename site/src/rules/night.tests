import ./clock { at }
import ./fixtures { night_of, weekdays, woken }
import ./policy { Hours }
import ./recovery { Morning }

test "five minutes at 03:00 make a bad night, since no stretch is long enough" {
  outcome = night_of([woken("03:00", 5)]).assess()
  expect outcome.toll == Toll { lost: 20, shortfall: 60, overrun: 0 }
  expect (outcome.grade, outcome.recovery.morning, outcome.recovery.time_off)
    == (:bad, :start(at(10)), 30)
}

test "a night with exactly the rest that's needed is only disturbed" {
  expect night_of([woken("04:00", 5)]).assess().grade == :disturbed
  expect night_of([woken("03:59", 5)]).assess().grade == :bad
}

test "an incident can run through midnight" {
  outcome = night_of([woken("23:50", 30)]).assess()
  expect (outcome.rest.lost, outcome.rest.longest) == (45, 385)
}

test "work doesn't start until the morning's incident is over" {
  expect night_of([woken("06:50", 200)]).assess().recovery.morning == :start(at(10, 15))
  expect night_of([woken("09:00", 200)]).assess().recovery.morning == :start(at(9))
}

fn start_and_time_off(interruptions: List<Interruption>) -> (Morning, Int) {
  recovery = night_of(interruptions).assess().recovery
  (recovery.morning, recovery.time_off)
}

test "work doesn't start in an incident that's logged as two, even if they only touch" {
  expect start_and_time_off([woken("06:30", 335)]) == (:start(at(12, 15)), 30)
  expect start_and_time_off([woken("06:30", 165), woken("09:05", 180)]) == (:start(at(12, 15)), 30)
  expect start_and_time_off([woken("06:30", 180), woken("09:30", 155)]) == (:start(at(12, 15)), 30)
  expect start_and_time_off([woken("09:00", 30)]) == (:start(at(9)), 0)
}

test "a late start that falls in a later incident moves on, and the time off stays" {
  first = woken("02:00", 100)
  expect start_and_time_off([first]) == (:start(at(11)), 120)
  expect start_and_time_off([first, woken("11:00", 60)]) == (:start(at(11)), 120)
  expect start_and_time_off([first, woken("10:30", 30)]) == (:start(at(11)), 120)
  expect start_and_time_off([first, woken("10:30", 80)]) == (:start(at(12)), 120)
  expect start_and_time_off([first, woken("10:30", 80), woken("11:55", 20)])
    == (:start(at(12, 15)), 120)
  expect start_and_time_off([first, woken("10:30", 150)]) == (:start(at(13)), 120)
  expect start_and_time_off([first, woken("10:30", 160)]) == (:day_off, 120)
}

test "a quiet night isn't bad just because the clocks went forward" {
  quiet = night_of([])
  night = Night {
    ..quiet,
    policy: Policy { ..quiet.policy, needed_rest: 480 },
    clocks: ClockChange { at: at(1).in_night(), shift: 60 },
  }

  expect (night.assess().rest.longest, night.assess().grade) == (420, :quiet)
}

test "an interruption that joins two wake-ups into one takes nothing away" {
  apart = [woken("01:00", 10), woken("02:30", 10)]
  expect night_of(apart).assess().recovery.time_off == 60
  expect night_of(apart + [woken("01:45", 5)]).assess().recovery.time_off == 120
}

test "any night can be assessed" (night: Night) {
  rest = night.assess().rest
  expect rest.on_incidents <= rest.lost
  expect rest.lost + rest.stretches.sum(it => it.length()) == night.sleep().hours.length()
}

// The incident ends at 02:20, since 01:00 became 02:00 while it went on.
test "work doesn't start during an incident that the clocks jumped forward in" {
  quiet = night_of([])
  hours = Hours { bedtime: at(18), get_up: at(0, 30), usual_start: at(0, 30), latest_start: at(6) }
  night = Night {
    ..night_of([woken("00:20", 60)]),
    policy: Policy { ..quiet.policy, hours },
    clocks: ClockChange { at: at(1).in_night(), shift: 60 },
  }

  expect night.assess().recovery.morning == :start(at(2, 30))
}

// The clocks show 03:00 after 14 real hours, and the incident runs from 02:50 to 03:20 by them.
test "a start is placed in real time to see if it's inside an incident" {
  hours = Hours { bedtime: at(18), get_up: at(0, 30), usual_start: at(2, 45), latest_start: at(6) }
  logged = night_of([woken("20:00", 15), woken("02:50", 30)])
  night = Night {
    ..logged,
    policy: Policy { ..logged.policy, hours, needed_rest: 0 },
    clocks: ClockChange { at: at(1).in_night(), shift: 60 },
  }

  expect night.assess().recovery.morning == :start(at(3, 30))
}

fn owed_on(night: Str, logged: List<Interruption>, policy: Policy = weekdays) -> (Morning, Int) {
  recovery = Night { ..night_of(logged, on: night), policy }.assess().recovery
  (recovery.morning, recovery.time_off)
}

test "it's the morning that has to be a working day, and not the evening" {
  thursday_to_sunday = [25, 26, 27, 28].map(day => owed_on("2027-02-{day}", [woken("02:00", 100)]))
  expect thursday_to_sunday
    == [(:start(at(11)), 120), (:no_work, 240), (:no_work, 240), (:start(at(11)), 120)]
}

test "a late start becomes time off, up to a working day, and a day off becomes a whole one" {
  friday = "2027-02-26"
  expect owed_on(friday, []) == (:no_work, 0)
  expect owed_on(friday, [woken("00:30", 225)]) == (:no_work, 8 * 60)
  expect owed_on(friday, [woken("00:30", 300)]) == (:no_work, 13 * 60 + 15)
  short_days = Policy { ..weekdays, day_length: 3 * 60 }
  expect owed_on(friday, [woken("02:00", 200)], policy: short_days) == (:no_work, 6 * 60 + 45)
}

test "the late start that becomes time off includes the wait for an incident to end" {
  expect owed_on("2027-02-26", [woken("02:00", 100), woken("10:30", 80)]) == (:no_work, 5 * 60)
  expect owed_on("2027-02-26", [woken("08:00", 90)]) == (:no_work, 30)
}

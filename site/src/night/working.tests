import test_tabs { css }
import ../pages { last_night, open_with, weekday_team }
import ../rules/fixtures { weekdays, woken }
import ../rules/policy { Policy }

with test_tabs

test "the working explains each figure" {
  tab = open_with(last_night([woken("02:50", 20)]))
  expect tab.texts(css(".working dd")) == [
    "Bad night. The longest stretch was 3h 50m, which is 1h 10m short of the 5h that's needed.",
    "09:00 plus 1h 15m, which is the longer of the rest lost (35m) and the shortfall (1h 10m), rounded up.",
    "45m, which is 100% of the rest lost, at least 30m, rounded up in steps of 15m.",
  ]
}

test "the working explains a day off that an overrun caused" {
  tab = open_with(last_night([woken("06:50", 380)]))
  expect tab.texts(css(".working dd"))[1]
    == "09:00 plus 4h 15m, which is the longest of the rest lost (10m), the shortfall (0m) and the incident's overrun (4h 10m), rounded up. That's after 13:00, so the day is off."
}

test "the verdict and the working say when the start fell inside an incident" {
  (logged, verdict, working) = each(
    (
      [woken("06:30", 165), woken("09:05", 180)],
      "Start work at 12:15",
      "09:00 plus 30m, which is the longest of the rest lost (30m), the shortfall (0m) and the incident's overrun (15m), rounded up. That falls inside an incident, so it moves 2h 45m later, in steps of 15m.",
    ),
    (
      [woken("08:00", 60), woken("09:00", 20)],
      "Start work at 09:30",
      "Nothing is owed beyond the usual 09:00. That falls inside an incident, so it moves 30m later, in steps of 15m.",
    ),
    (
      [woken("02:00", 100), woken("10:30", 160)],
      "Take the day off",
      "09:00 plus 2h, which is the longer of the rest lost (1h 55m) and the shortfall (1h 55m), rounded up. That falls inside an incident, so it moves 2h 15m later, in steps of 15m. That's after 13:00, so the day is off.",
    ),
  )

  tab = open_with(last_night(logged))
  expect tab.texts(css(".start > *"))
    == [verdict, "The start was put off, since it fell inside an incident."]
  expect tab.texts(css(".working dd"))[1] == working
}

test "each interruption says what it cost, and whether it was merged with the one before" {
  tab = open_with(last_night([
    woken("03:00", 10), woken("11:30", 5), woken("02:00", 10), woken("05:00", 5), woken("03:01", 2),
  ]))
  expect tab.texts(css(".cost")) == [
    "Cost 25m of rest",
    "Cost 1h of rest · merged with 1",
    "Cost no more rest · merged with 2",
    "Cost 20m of rest",
    "Outside the sleeping hours, 23:00–07:00",
  ]
}

test "two are shown as merged even with one from before bedtime listed between them" {
  tab = open_with(last_night([woken("22:00", 180), woken("22:10", 5), woken("00:30", 60)]))
  expect tab.texts(css(".cost"))[2] == "Cost 30m of rest · merged with 1"
}

test "the note for the team has the verdict and each interruption" {
  tab = open_with(last_night([woken("05:00", 45), woken("23:00", 5, "Flap")]))
  tab.click("Copy a note for the team")
  expect tab.copied() == """
    On call Sun, Feb 28: Cy. Starting at 10:30.
    - 23:00, 5m: Flap
    - 05:00, 45m: Disk full
    Longest rest 5h 40m, time off earned 1h 30m.
    """
}

test "the note for the team says when the day is off" {
  tab = open_with(last_night([woken("01:00", 260)]))
  tab.click("Copy a note for the team")
  expect tab.copied() == """
    On call Sun, Feb 28: Cy. Taking the day off.
    - 01:00, 4h 20m: Disk full
    Longest rest 2h, time off earned 4h 45m.
    """
}

test "the verdict and the working say what became of a late start that isn't on a working day" {
  (logged, reason, start, time_off) = each(
    (
      [woken("20:00", 5)],
      "No rest was lost, so there's nothing to make up.",
      "",
      "None is earned, since no rest was lost.",
    ),
    (
      [woken("02:00", 100)],
      "In place of a late start, 2h is added to the time off.",
      " It would have been 2h late, which is the longer of the rest lost (1h 55m) and the shortfall (1h 55m), rounded up.",
      "2h, which is 100% of the rest lost, at least 30m, rounded up in steps of 15m. Another 2h in place of the late start. That's 4h in all.",
    ),
    (
      [woken("02:00", 200)],
      "In place of a late start, 3h is added to the time off.",
      " It would have been 3h 45m late, which is the longer of the rest lost (3h 35m) and the shortfall (2h), rounded up.",
      "3h 45m, which is 100% of the rest lost, at least 30m, rounded up in steps of 15m. Another 3h in place of the late start, up to one working day. That's 6h 45m in all.",
    ),
    (
      [woken("08:00", 330)],
      "In place of a day off, 3h is added to the time off.",
      " It would have been 4h 30m late, which is the longest of the rest lost (0m), the shortfall (0m) and the incident's overrun (4h 30m), rounded up. That's past the latest start.",
      "3h in place of the day off, which is a whole working day. No rest was lost.",
    ),
  )

  short_days = Policy { ..weekdays, day_length: 3 * 60 }
  diary = weekday_team(logged.map(it => ("2027-02-26", it)), policy: short_days)
  tab = open_with(diary, "/?night=2027-02-26")
  expect tab.texts(css(".start > *")) == ["Saturday is not a working day", reason]
  expect tab.texts(css(".working dd"))[1..]
    == ["There's none, since Saturday isn't a working day.{start}", time_off]
}

test "the note for the team has no start on a morning that isn't a working day" {
  logged = [woken("02:00", 100), woken("10:30", 80)].map(it => ("2027-02-27", it))
  tab = open_with(weekday_team(logged), "/?night=2027-02-27")
  expect tab.has_text(
    css(".working"),
    "It would have fallen inside an incident, and moved 1h later.",
  )
  tab.click("Copy a note for the team")
  expect tab.copied() == """
    On call Sat, Feb 27: Cy. Sunday isn't a working day.
    - 02:00, 1h 40m: Disk full
    - 10:30, 1h 20m: Disk full
    In place of a late start, 3h is added to the time off.
    Longest rest 3h 5m, time off earned 5h.
    """
}

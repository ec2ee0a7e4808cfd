import test_tabs { css }
import ../pages { last_night, open_with }
import ../rules/fixtures { woken }

with test_tabs

test "the working explains each figure" {
  tab = open_with(last_night([woken("02:50", 20)]))
  expect tab.texts(css(".working dd")) == [
    "Bad night. The longest stretch was 3h 50m, which is 1h 10m short of the 5h that's needed.",
    "09:00 plus 1h 15m, which is the longer of the rest lost (35m) and the shortfall (1h 10m), rounded up.",
    "45m, which is 100% of the rest lost, at least 30m, rounded up in steps of 15m.",
  ]
}

test "the working explains a day off that an overrun caused" {
  tab = open_with(last_night([woken("06:50", 380)]))
  expect tab.texts(css(".working dd"))[1]
    == "09:00 plus 4h 15m, which is the longest of the rest lost (10m), the shortfall (0m) and the incident's overrun (4h 10m), rounded up. That's after 13:00, so the day is off."
}

test "the verdict and the working say when the start fell inside an incident" {
  (logged, verdict, working) = each(
    (
      [woken("06:30", 165), woken("09:05", 180)],
      "Start work at 12:15",
      "09:00 plus 30m, which is the longest of the rest lost (30m), the shortfall (0m) and the incident's overrun (15m), rounded up. That falls inside an incident, so it moves 2h 45m later, in steps of 15m.",
    ),
    (
      [woken("08:00", 60), woken("09:00", 20)],
      "Start work at 09:30",
      "Nothing is owed beyond the usual 09:00. That falls inside an incident, so it moves 30m later, in steps of 15m.",
    ),
    (
      [woken("02:00", 100), woken("10:30", 160)],
      "Take the day off",
      "09:00 plus 2h, which is the longer of the rest lost (1h 55m) and the shortfall (1h 55m), rounded up. That falls inside an incident, so it moves 2h 15m later, in steps of 15m. That's after 13:00, so the day is off.",
    ),
  )

  tab = open_with(last_night(logged))
  expect tab.texts(css(".start > *"))
    == [verdict, "The start was put off, since it fell inside an incident."]
  expect tab.texts(css(".working dd"))[1] == working
}

test "each interruption says what it cost, and whether it was merged with the one before" {
  tab = open_with(last_night([
    woken("03:00", 10), woken("11:30", 5), woken("02:00", 10), woken("05:00", 5), woken("03:01", 2),
  ]))
  expect tab.texts(css(".cost")) == [
    "Cost 25m of rest",
    "Cost 1h of rest · merged with 1",
    "Cost no more rest · merged with 2",
    "Cost 20m of rest",
    "Outside the sleeping hours, 23:00–07:00",
  ]
}

test "two are shown as merged even with one from before bedtime listed between them" {
  tab = open_with(last_night([woken("22:00", 180), woken("22:10", 5), woken("00:30", 60)]))
  expect tab.texts(css(".cost"))[2] == "Cost 30m of rest · merged with 1"
}

test "the note for the team has the verdict and each interruption" {
  tab = open_with(last_night([woken("05:00", 45), woken("23:00", 5, "Flap")]))
  tab.click("Copy a note for the team")
  expect tab.copied() == """
    On call Sun, Feb 28: Cy. Starting at 10:30.
    - 23:00, 5m: Flap
    - 05:00, 45m: Disk full
    Longest rest 5h 40m, time off earned 1h 30m.
    """
}

import ./fixtures { date, night_of, woken }

test "causes are ranked by the rest that they cost, and not by how often they came" {
  nights = [
    night_of([woken("01:00", 5, "Flap"), woken("04:00", 5, "Flap")], on: "2026-03-02"),
    night_of([], on: "2026-03-03"),
    night_of([woken("02:00", 90, "Disk"), woken("02:30", 5, "Flap")], on: "2026-03-04"),
  ]

  expect causes(nights) == [
    Cause { name: "Disk", lost: 105, times: 1, nights: 1, last_seen: date("2026-03-04") },
    Cause { name: "Flap", lost: 40, times: 3, nights: 2, last_seen: date("2026-03-04") },
  ]
}

test "nights in any order give the same count and the same last sighting" {
  nights = ["2026-03-04", "2026-03-02"].map(
    it => night_of([woken("01:00", 5, "Flap"), woken("04:00", 5, "Flap")], on: it)
  )

  expect causes(nights)
    == [Cause { name: "Flap", lost: 80, times: 4, nights: 2, last_seen: date("2026-03-04") }]
}

fn cause(name: Name, lost: Int, nights: Int) -> Cause {
  Cause { name, lost, nights, times: nights, last_seen: date("2026-03-04") }
}

test "the problem to fix first has come back and cost rest, and a tie goes to the first" {
  listed = [cause("Outage", 200, 1), cause("Disk", 60, 2), cause("Flap", 60, 3)]
  expect costliest_recurring(listed)?.name == "Disk"
  expect costliest_recurring([cause("Outage", 200, 1), cause("Daytime", 0, 5)]) is none
}

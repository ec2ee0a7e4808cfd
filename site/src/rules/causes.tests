import ./fixtures { date, night_of, woken }

test "causes are ranked by the rest that they cost, and not by how often they came" {
  nights = [
    night_of([woken("01:00", 5, "Flap"), woken("04:00", 5, "Flap")], on: "2026-03-02"),
    night_of([], on: "2026-03-03"),
    night_of([woken("02:00", 90, "Disk"), woken("02:30", 5, "Flap")], on: "2026-03-04"),
  ]

  expect causes(nights) == [
    Cause { name: "Disk", lost: 105, times: 1, nights: 1, last_seen: date("2026-03-04") },
    Cause { name: "Flap", lost: 40, times: 3, nights: 2, last_seen: date("2026-03-04") },
  ]
}

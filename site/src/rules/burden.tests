import ./fixtures { night_of, woken }

test "a swapped night counts for whoever covered it, and not for whoever gave it away" {
  swapped = Night { ..night_of([woken("03:00", 5)], "Ben"), rostered: "Ana" }
  uncovered = Night { ..night_of([woken("03:00", 5)]), rostered: none, covered_by: none }
  expect burdens([night_of([], "Ana"), swapped, night_of([woken("06:00", 60)], "Ben"), uncovered])
    == [
      Burden { person: "Ben", nights: 2, swapped_in: 1, bad: 1, lost: 80, time_off: 90 },
      Burden { person: "Ana", nights: 1 },
    ]
}

test "people are ranked by their share of bad nights, and not by how many they had" {
  (bad, quiet) = (night_of([woken("03:00", 5)]), night_of([]))
  nights = [
    bad,
    bad,
    quiet,
    quiet,
    quiet,
    night_of([woken("03:00", 5)], "Ben"),
    night_of([], "Ben"),
  ]
  expect burdens(nights).map(burden => burden.person) == ["Ben", "Ana"]
}

import ./fixtures { night_of, woken }

test "an overlap is charged to the incident that came first" {
  expect costs(night_of([woken("02:30", 60), woken("02:00", 45), woken("02:05", 5)])) == [45, 60, 0]
}

test "a gap that's too short for sleep is charged to the incident that ended it" {
  expect costs(night_of([woken("02:00", 10), woken("03:00", 10)])) == [25, 60]
  expect costs(night_of([woken("23:30", 10)])) == [55]
}

test "an incident outside the sleeping hours is charged nothing" {
  expect costs(night_of([woken("20:00", 30), woken("06:20", 10), woken("07:00", 30)])) == [0, 40, 0]
}

test "of two that began together the longer is charged, and of two twins the first" {
  expect costs(night_of([woken("02:00", 10), woken("02:00", 30)])) == [0, 45]
  expect costs(night_of([woken("02:00", 10), woken("02:00", 10, "Flap")])) == [25, 0]
}

test "a scrap at the end of the night is charged to the incident that ended last" {
  expect costs(night_of([woken("06:00", 20), woken("05:50", 15)])) == [40, 30]
}

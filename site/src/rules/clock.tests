test "a time can be typed in any of the usual ways" {
  for typed in ["02:40", "2:40", "240", "0240", "2.40", " 2:40 AM "] {
    expect ClockTime.read(typed) == at(2, 40)
  }

  expect ClockTime.read("23") == at(23)
  expect ClockTime.read("11:30pm") == at(23, 30)
  expect ClockTime.read("12:10am") == at(0, 10)
  expect ClockTime.read("12pm") == at(12)
}

test "what isn't a time is refused" {
  for typed in ["", "24:00", "2:60", "2:4", "275", "13pm", "0am", "-1:00", "2:40:00", "soon"] {
    expect ClockTime.read(typed) is none
  }
}

test "reading any text never panics" (text: Text) { _ = ClockTime.read(text) }

test "every time reads back, and keeps its place in the night" {
  for since_midnight in 0..day {
    time = ClockTime { since_midnight }
    expect ClockTime.read("{time}") == time
    expect ClockTime.from_reading(time.in_night()) == time
  }

  expect at(23).in_night() < at(0, 30).in_night()
}

test "the night is an hour shorter when 01:00 becomes 02:00" {
  spring = ClockChange { at: at(1).in_night(), shift: 60 }
  expect spring.minute_of(at(7).in_night()) - spring.minute_of(at(23).in_night()) == 7 * 60
  expect spring.skips(at(1, 30).in_night()) and not spring.skips(at(2).in_night())
  expect spring.time_at(spring.minute_of(at(0, 50).in_night()) + 20) == at(2, 10)
}

test "a time that the clocks skipped is taken as the moment of the jump" {
  spring = ClockChange { at: at(1).in_night(), shift: 60 }
  for time in [at(1), at(1, 30), at(1, 59), at(2)] {
    expect spring.minute_of(time.in_night()) == 13 * 60
  }
}

test "01:30 comes twice, an hour apart, when 02:00 becomes 01:00" {
  autumn = ClockChange { at: at(2).in_night(), shift: -60 }
  reading = at(1, 30).in_night()
  expect autumn.minute_of(reading, is_second_time: true) - autumn.minute_of(reading) == 60
  expect autumn.minute_of(at(7).in_night()) - autumn.minute_of(at(23).in_night()) == 9 * 60
}

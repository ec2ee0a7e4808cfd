import ./first_night { move_first_night }
import ./fixtures { date, off, weekdays }
import ./policy { standard }
import ./renaming { rename_person }
import ./rota { Rota }

fn diary_with(records: [TimeOff]) -> Diary {
  var diary = Diary("UTC", date("2027-02-17"), Rota { order: ["Ana", "Ben"], nights_each: 2 })
  diary.set_policy(date("2020-01-01"), weekdays)
  Diary { ..diary, time_off: records }
}

fn mistake(edit diary: Diary, record: TimeOff) -> RecordMistake? {
  save_time_off(edit diary, record, date("2027-03-01")) catch found { return found }
  none
}

test "one person can take up to a working day on one date, and an edit isn't counted twice" {
  var diary = diary_with([off("2027-02-25", 300), off("2027-02-26", 480)])
  second = off("2027-02-25", 180)
  expect mistake(edit diary, second) is none
  expect mistake(edit diary, off("2027-02-25", 1)) == :over_a_working_day
  expect mistake(edit diary, off("2027-02-25", 1, "Ben")) is none
  expect mistake(edit diary, TimeOff { ..second, minutes: 181 }) == :over_a_working_day
  expect mistake(edit diary, TimeOff { ..second, minutes: 120 }) is none
  expect diary.time_off.map(it => it.minutes) == [300, 480, 1, 120]
}

test "a record is for someone in the diary, on a working day from 2000 to 365 days ahead" {
  var diary = diary_with([])
  expect mistake(edit diary, off("2027-02-25", 60, "Dee")) == :unknown_person
  expect mistake(edit diary, off("2027-02-27", 60)) == :not_a_working_day
  for day in ["0000-01-01", "1999-12-31", "2028-03-01", "9999-12-31"] {
    expect mistake(edit diary, off(day, 60)) == :date_out_of_range
  }

  for day in ["2000-01-01", "2028-02-29"] { expect mistake(edit diary, off(day, 60)) is none }
}

test "both limits go by the policy of the night before" {
  var diary = diary_with([])
  diary.set_policy(date("2027-02-25"), Policy { ..weekdays, day_length: 60 })
  diary.set_policy(date("2027-02-27"), standard)
  expect mistake(edit diary, off("2027-02-25", 61)) is none
  expect mistake(edit diary, off("2027-02-26", 61)) == :over_a_working_day
  expect mistake(edit diary, off("2027-02-27", 60)) == :not_a_working_day
  expect mistake(edit diary, off("2027-02-28", 480)) is none
}

test "a typed length is 1m or more, and no working day is over 12h" {
  draft = Draft { id: "1", person: "Ana", date: date("2027-02-25") }
  expect Draft { ..draft, length: "1h 30m" }.read().minutes == 90
  for length in ["", "0", "-5", "soon"] {
    expect Draft { ..draft, length }.read() fails RecordMistake.no_length
  }

  expect Draft { ..draft, length: "13h" }.read() fails RecordMistake.over_a_working_day
}

test "someone with only records stays in the diary, and a rename carries them past the limit" {
  records = [off("2027-02-18", 480), off("2027-02-18", 480, "Anna")]
  var diary = diary_with(records)
  move_first_night(edit diary, date("2027-02-20"))
  expect diary.time_off == records and diary.people() == ["Ana", "Anna", "Ben"]
  expect rename_person(edit diary, "Anna", "Ana")
  expect taken_on(diary.time_off, "Ana", date("2027-02-18")) == 960
  expect diary.people() == ["Ana", "Ben"]
}

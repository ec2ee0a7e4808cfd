import ./fixtures { date, woken }
import ./rota { Rota }

fn begun_on(start: Str) -> Diary {
  Diary("UTC", date(start), Rota { order: ["Ana"], nights_each: 7 })
}

fn extent(period: Period, diary: Diary) -> Text {
  dates = period.dates(diary, date("2027-02-28"))
  if dates.is_empty() { "none" } else { "{dates[0]} to {dates[dates.size - 1]}" }
}

test "a period begins no earlier than the diary" {
  expect extent(:year, begun_on("2027-02-17")) == "2027-02-17 to 2027-02-28"
  expect extent(:whole, begun_on("2027-03-01")) == "none"
  expect extent(:whole, begun_on("1999-01-01")) == "2000-01-01 to 2027-02-28"
}

test "a swap or an interruption from before the rota is in the period too" {
  var diary = begun_on("2027-02-17")
  diary.hand_over([date("2027-02-10")], "Ben")
  expect extent(:month, diary) == "2027-02-10 to 2027-02-28"
  diary.add(date("2027-02-03"), woken("03:00", 5))
  expect extent(:month, diary) == "2027-02-03 to 2027-02-28"
}

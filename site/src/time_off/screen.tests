import test_tabs { css, open_tab, wait }
import ../pages { open_with, table_rows }
import ../rules/diary { Diary }
import ../rules/fixtures { date, off, team, two_earnings, woken }

with test_tabs

test "everyone's figures are as of today, and follow the date" {
  records = [off("2027-02-25", 90), off("2027-03-03", 45), off("2027-02-26", 20, "Dee")]
  tab = open_with(two_earnings(records, lapses_after: 7), "/time-off")
  expect table_rows(tab) == [
    "Ana | 3h | 1h 30m | 30m | 1h | 45m | 15m, last day Mar 3, 2027",
    "Ben | 0m | 0m | 0m | 0m | 0m | Nothing",
    "Cy | 0m | 0m | 0m | 0m | 0m | Nothing",
    "Dee | 0m | 20m | 0m | 20m overdrawn | 0m | Nothing",
  ]

  wait(48h)
  expect table_rows(tab)[0] == "Ana | 3h | 2h 15m | 30m | 15m | 0m | 15m, last day Mar 3, 2027"
  wait(24h)
  expect table_rows(tab)[0] == "Ana | 3h | 2h 15m | 45m | 0m | 0m | Nothing"
}

test "what tonight will lose over the limit isn't next to lapse, and goes tomorrow" {
  var diary = two_earnings([], most_saved: 180)
  diary.add(date("2027-03-01"), woken("23:00", 45))
  tab = open_with(diary, "/time-off")
  expect table_rows(tab)[0] == "Ana | 3h | 0m | 0m | 3h | 0m | Nothing"
  wait(24h)
  expect table_rows(tab)[0] == "Ana | 4h | 0m | 1h | 3h | 0m | Nothing"
}

// There's real sleep between the two only because the clocks went back.
test "a night earns the same as Night shows, even when the clocks change" {
  var diary =
    team([woken("00:45", 15), woken("01:45", 15), woken("02:30", 15)].map(it => ("2026-10-24", it)))
  diary.hand_over([date("2026-10-24")], "Ana")
  tab = open_with(Diary { ..diary, zone: "Europe/London" }, "/?night=2026-10-24")
  expect tab.texts(css(".figures dd"))[2] == "2h"
  tab.click("Time off")
  expect table_rows(tab)[0] == "Ana | 2h | 0m | 0m | 2h | 0m | Nothing"
}

test "choosing a person opens their statement, whatever their name" {
  name: Name = each("..", "R&D + a/b #1?")
  tab = open_with(two_earnings([off("2027-02-25", 90, name)]), "/time-off")
  tab.click(name)
  expect tab.texts(css("h1, .totals .balance")) == ["{name}'s time off", "1h 30m overdrawn"]
}

// 849 is the narrowest window in which the rows aren't cards.
test "all of what's next to lapse can be read at every width" {
  set_time_limit(120s)
  tab = open_tab("/time-off")
  for width in [340, 390, 849, 900, 1280, 1920] {
    tab.resize(width, 1400)
    expect tab.texts(css("tr:has(.named) td:last-child")) == [
      "1h, last day Apr 1, 2027",
      "30m, last day Apr 4, 2027",
      "30m, last day Mar 5, 2027",
      "45m, last day Mar 4, 2027",
      "1h 30m, last day Mar 11, 2027",
    ]
    expect not tab.overflows_horizontally(css("html, .balances, td, th, th *"))
  }
}

import test_tabs { BrowserTab, css }
import ../pages { open_statement, open_with, table_rows, totals }
import ../rules/fixtures { date, off, two_earnings, woken }
import ../rules/time_off { TimeOff }

with test_tabs

fn lines(tab: BrowserTab) -> List<Text> {
  List.filled_by(tab.count(css(".what")), i => {
    cells = tab.texts(css("tbody tr:nth-child({i + 1} of :has(.what)) td:not(:has(button))"))
    cells.filter(text => not text.is_empty()).join(" | ")
  })
}

test "a statement has the bookings, and then each change with its balance, newest first" {
  booking = TimeOff { ..off("2027-03-03", 45), note: "Dentist" }
  tab = open_statement(two_earnings([booking, off("2027-02-25", 90)], lapses_after: 7))
  expect totals(tab) == "3h | 1h 30m | 30m | 1h | 45m | 15m, last day Mar 3, 2027"
  expect lines(tab) == [
    "Mar 3, 2027 | Booked: Dentist | −45m",
    "Feb 26, 2027 | Lapsed | −30m | 1h",
    "Feb 25, 2027 | Taken | −1h 30m | 1h 30m",
    "Feb 24, 2027 | Earned on the night of Tue, Feb 23 | +1h | 3h",
    "Feb 18, 2027 | Earned on the night of Wed, Feb 17 | +2h | 2h",
  ]

  tab.click("Earned on the night of Tue, Feb 23")
  expect tab.texts(css("h1, .figures div:last-child dd")) == ["Tuesday night", "1h"]
}

test "within a date, a lapse comes first, then an earning, and then a taking" {
  tab = open_statement(two_earnings([off("2027-02-24", 90)], lapses_after: 5))
  expect lines(tab)[..3] == [
    "Feb 24, 2027 | Taken | −1h 30m | 30m overdrawn",
    "Feb 24, 2027 | Earned on the night of Tue, Feb 23 | +1h | 1h",
    "Feb 24, 2027 | Lapsed | −2h | 0m",
  ]
}

test "what's over the limit has its own line, and the night still earns it all on every screen" {
  tab = open_statement(two_earnings([], most_saved: 150))
  expect totals(tab) == "3h | 0m | 30m | 2h 30m | 0m | Nothing"
  expect lines(tab) == [
    "Feb 24, 2027 | Lapsed: over the limit of 2h 30m | −30m | 2h 30m",
    "Feb 24, 2027 | Earned on the night of Tue, Feb 23 | +1h | 3h",
    "Feb 18, 2027 | Earned on the night of Wed, Feb 17 | +2h | 2h",
  ]

  tab.click("Earned on the night of Tue, Feb 23")
  expect tab.texts(css(".figures div:last-child dd")) == ["1h"]
  tab.click("Copy a note for the team")
  expect (tab.copied() else "").ends_with("time off earned 1h.")
  tab.click("Burden")
  expect table_rows(tab)[0] == "Ana | 50% | 2 | 4 | 0 | 44m | 3h"
}

test "both kinds of lapse can fall on one date, before what's taken" {
  var diary = two_earnings([off("2027-02-24", 15)], lapses_after: 5, most_saved: 90)
  diary.add(date("2027-02-23"), woken("05:00", 45))
  expect lines(open_statement(diary))[..4] == [
    "Feb 24, 2027 | Taken | −15m | 1h 15m",
    "Feb 24, 2027 | Lapsed: over the limit of 1h 30m | −30m | 1h 30m",
    "Feb 24, 2027 | Earned on the night of Tue, Feb 23 | +2h | 2h",
    "Feb 24, 2027 | Lapsed | −1h 30m | 0m",
  ]
}

test "a statement says if it's empty, or if its person isn't in the diary" {
  tab = open_statement(two_earnings([]))
  tab.visit("/time-off/statement?person=Ben")
  expect tab.is_visible("No time off has been earned, taken or booked.")
  tab.visit("/time-off/statement?person=Dee")
  expect tab.is_visible("Nobody of that name is in the diary.")
}

test "on a small phone a long name and note fit, and Remove doesn't cover Edit" {
  long = "W".repeat(200)
  record = TimeOff { ..off("2027-02-25", 90, long), note: long }
  tab = open_with(two_earnings([record]), "/time-off/statement?person={long}")
  tab.resize(340, 700)
  expect not tab.overflows_horizontally(css("html"))
  first = tab.bounding_box("Edit 1h 30m on Feb 25, 2027")
  second = tab.bounding_box("Remove 1h 30m on Feb 25, 2027")
  expect first.x + first.width <= second.x and second.x + second.width <= 340.0
  tab.click("Edit 1h 30m on Feb 25, 2027")
  expect not tab.overflows_horizontally(css("dialog[open]"))
}

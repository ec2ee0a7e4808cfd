import test_tabs { css }
import ../pages { open_with }
import ../rules/diary { Diary }
import ../rules/fixtures { date, team, woken }

with test_tabs

test "each night shows who has it and how it went, and leads to its own screen" {
  var diary = team([("2027-02-18", woken("03:00", 45)), ("2027-02-19", woken("05:00", 5))])
  diary.hand_over([date("2027-02-18")], "Cy")
  tab = open_with(diary, "/calendar")
  expect tab.texts(css("h1")) == ["February 2027"] and tab.count(css(".cell")) == 28
  for label in ["Tue, Feb 16: nobody", "Wed, Feb 17: Ana, quiet", "Fri, Feb 19: Ben, disturbed"] {
    expect tab.is_visible(label)
  }

  expect tab.texts(css("[data-grade=bad] :is(b, small)")) == ["Cy", "4h"]
  widths = tab.bounding_boxes(css("[data-grade=bad] .strip i")).map(box => box.width)
  expect widths.size == 4 and (widths[0] / widths[3] - 4.0 / 3.0).abs() < 0.02

  tab.click("Thu, Feb 18: Cy, swapped, bad")
  expect tab.texts(css("hgroup p")) == ["Thu, Feb 18 to Fri, Feb 19"]
}

test "nights to come have a person but no grade, and sit under their weekdays" {
  tab = open_with(team(), "/calendar")
  tab.click("Next month")
  expect tab.is_visible("Mon, Mar 1: Ana") and tab.count(css("[data-grade]")) == 0
  tab.click("Next month")
  expect tab.bounding_box("Thu, Apr 1: Ana").x == tab.bounding_box(css(".weekday", text: "Thu")).x
}

test "the night when the clocks go back has its extra hour" {
  tab = open_with(
    Diary { ..team([("2026-10-24", woken("23:00", 45))]), zone: "Europe/London" },
    "/calendar?month=2026-10",
  )
  expect tab.texts(css("[data-grade] small")) == ["8h"]
}

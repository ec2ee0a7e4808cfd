import test_tabs { css }
import ../pages { open_with, table_rows }
import ../rules/diary { Diary }
import ../rules/fixtures { date, team, woken }
import ../rules/rota { Rota }

with test_tabs

// Ben takes the 17th from Ana, which gives him five nights and three bad ones. The incident on
// March 1 is tonight's, so it isn't counted yet.
fn hard_on_ben() -> Diary {
  var diary = team([
    ("2027-02-17", woken("03:00", 5)),
    ("2027-02-19", woken("02:00", 60)),
    ("2027-02-19", woken("02:30", 60)),
    ("2027-02-26", woken("03:00", 45)),
    ("2027-02-21", woken("03:00", 25)),
    ("2027-02-23", woken("05:00", 10)),
    ("2027-03-01", woken("03:00", 5)),
  ])
  diary.hand_over([date("2027-02-17")], "Ben")
  diary
}

test "each person's figures are for the nights that they covered" {
  tab = open_with(hard_on_ben(), "/burden")
  expect tab.texts(css(".headline > *")) == [
    "Ben keeps getting the bad nights",
    "3 of 5 nights covered were bad. That's 60%, against 14% for everyone else.",
  ]
  expect table_rows(tab) == [
    "Ben | 60% | 3 | 5 | 1 | 37m | 3h 15m",
    "Cy | 25% | 1 | 4 | 0 | 10m | 45m",
    "Ana | 0% | 0 | 3 | 0 | 8m | 30m",
  ]
}

test "each bar is a night in its person's row, and opens that night" {
  tab = open_with(hard_on_ben(), "/burden")
  bens = "[aria-label=\"Ben's nights\"]"
  expect tab.count(css("{bens} a")) == 5 and tab.count(css("{bens} .grade-bad")) == 3
  bars = tab.bounding_boxes(css("{bens} i"))
  row = tab.bounding_box(css(bens))
  expect (bars[1].x - row.x - row.width * 2.0 / 12.0).abs() < 1.0
  expect (
    tab.bounding_box(css(".months span", text: "Feb 22")).x - row.x - row.width * 5.0 / 12.0
  ).abs() < 1.0
  expect bars[2].height < bars[0].height < bars[4].height < bars[1].height

  tab.click("Fri, Feb 19: bad, 1h 45m lost")
  expect tab.address() == "/?night=2027-02-19"
}

test "the period ends with last night, and has as many nights as it says" {
  var diary = Diary("UTC", date("2025-03-01"), Rota { order: ["Ana"], nights_each: 7 })
  diary.add(date("2027-01-29"), woken("03:00", 5))
  tab = open_with(diary, "/burden")
  expect tab.texts(css(".headline > *"))
    == ["Nobody stands out so far", "1 bad night in 182 covered."]
  tab.click("30 days")
  expect tab.texts(css("hgroup > p"))
    == ["Jan 30, 2027 to Feb 28, 2027", "0 bad nights in 30 covered."]
  for (label, first, count) in [
    ("3 months", "Nov 30, 2026", 91), ("6 months", "Aug 31, 2026", 182),
    ("1 year", "Mar 1, 2026", 365),
  ] {
    tab.click(label)
    expect tab.texts(css("hgroup > p"))
      == ["{first} to Feb 28, 2027", "1 bad night in {count} covered."]
  }

  tab.click("All")
  expect tab.texts(css(".headline p")) == ["1 bad night in 730 covered."]
}

test "a diary that hasn't begun has nobody to compare" {
  tab = open_with(
    Diary("UTC", date("2027-03-01"), Rota { order: ["Ana"], nights_each: 7 }),
    "/burden",
  )
  expect tab.is_visible("Nobody has covered a night in this period.")
}

// Cy's 2 in 5 is the largest share, but isn't half as high again as the others' 7 in 25.
test "the headline names whoever meets the rule, even if they aren't first in the table" {
  var diary = Diary("UTC", date("2027-01-30"), Rota { order: ["Ana"], nights_each: 7 })
  diary.hand_over(date("2027-02-19").through(date("2027-02-23")), "Ben")
  diary.hand_over(date("2027-02-24").through(date("2027-02-28")), "Cy")
  for night in date("2027-02-01").through(date("2027-02-07"))
      + [date("2027-02-24"), date("2027-02-25")] {
    diary.add(night, woken("03:00", 5))
  }

  tab = open_with(diary, "/burden")
  expect tab.texts(css("tbody .named b")) == ["Cy", "Ana", "Ben"]
  expect tab.texts(css(".headline > *")) == [
    "Ana keeps getting the bad nights",
    "7 of 20 nights covered were bad. That's 35%, against 20% for everyone else.",
  ]
}

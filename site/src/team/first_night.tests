import test_tabs { BrowserTab, css, role }
import ../pages { open_with, team }
import ../rules/diary { Diary }
import ../rules/fixtures { date, woken }
import ../rules/rota { Rota }

with test_tabs

fn a_year_early() -> Diary {
  var diary = team([("2027-02-19", woken("05:00", 45))])
  diary.set_rota(date("2026-02-17"), Rota { order: ["Ana", "Ben", "Cy"], nights_each: 2 })
  diary
}

fn move_to(tab: BrowserTab, night: Str) {
  tab.visit("/team")
  tab.click("Move the first night")
  tab.type("New first night", night)
  tab.click("Move it")
}

fn nights_covered(tab: BrowserTab) -> List<Text> {
  tab.visit("/burden")
  tab.click("All")
  tab.texts(css("tbody :is(.named b, td:nth-child(4))")).chunks(2).map(it => it.join(" ")).sorted()
}

fn cover_on(tab: BrowserTab, night: Str) -> List<Text> {
  tab.visit("/?night={night}")
  tab.texts(css(".cover b"))
}

test "a first rota with the wrong year can be taken back, as far as the first interruption" {
  set_time_limit(120s)
  tab = open_with(a_year_early())
  expect nights_covered(tab) == ["Ana 126", "Ben 126", "Cy 125"]
  move_to(tab, "2027-02-20")
  expect tab.texts(role(:alert))
    == ["The night of Feb 19, 2027 has an interruption, so the diary can't begin after it."]
  expect nights_covered(tab) == ["Ana 126", "Ben 126", "Cy 125"]

  move_to(tab, "2027-02-17")
  expect nights_covered(tab) == ["Ana 4", "Ben 4", "Cy 4"]
  expect cover_on(tab, "2027-02-16").is_empty()
  expect cover_on(tab, "2027-02-17") == ["Cy"] and cover_on(tab, "2027-02-18") == ["Ana"]
}

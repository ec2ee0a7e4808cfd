import json
import test_tabs { BrowserTab, css, role }
import ../pages { open_with, team }
import ../rules/diary { Diary }
import ../rules/fixtures { date, woken }
import ../rules/rota { Rota }

with test_tabs

fn a_year_early() -> Diary {
  var diary = team([("2027-02-19", woken("05:00", 45))])
  diary.set_rota(date("2026-02-17"), Rota { order: ["Ana", "Ben", "Cy"], nights_each: 2 })
  diary
}

fn move_to(tab: BrowserTab, night: Str) {
  tab.visit("/team")
  tab.click("Move the first night")
  tab.type("New first night", night)
  tab.click("Move it")
}

fn nights_covered(tab: BrowserTab) -> List<Text> {
  tab.visit("/burden")
  tab.click("All")
  tab.texts(css("tbody :is(.named b, td:nth-child(4))")).chunks(2).map(it => it.join(" ")).sorted()
}

fn cover_on(tab: BrowserTab, night: Str) -> List<Text> {
  tab.visit("/?night={night}")
  tab.texts(css(".cover b"))
}

test "a first rota with the wrong year can be taken back, as far as the first interruption" {
  set_time_limit(120s)
  tab = open_with(a_year_early())
  expect nights_covered(tab) == ["Ana 126", "Ben 126", "Cy 125"]
  move_to(tab, "2027-02-20")
  expect tab.texts(role(:alert))
    == ["The night of Feb 19, 2027 has an interruption, so the diary can't begin after it."]
  expect nights_covered(tab) == ["Ana 126", "Ben 126", "Cy 125"]

  move_to(tab, "2027-02-17")
  expect nights_covered(tab) == ["Ana 4", "Ben 4", "Cy 4"]
  expect cover_on(tab, "2027-02-16").is_empty()
  expect cover_on(tab, "2027-02-17") == ["Cy"] and cover_on(tab, "2027-02-18") == ["Ana"]
}

test "the first night moves only later, and only as far as tonight" {
  tab = open_with(team())
  for night in ["", "2027-02-16", "2027-02-17", "2027-03-02"] {
    move_to(tab, night)
    expect tab.is_visible("Move it")
  }

  expect json.decode<Diary>(tab.stored(:unsent, "diary") else "") == team()
  move_to(tab, "2027-03-01")
  expect not tab.is_visible("Move the first night")
  expect cover_on(tab, "2027-02-28").is_empty() and cover_on(tab, "2027-03-01") == ["Ana"]
}

test "Team shows the same turns after a move into mid-turn, and saving them changes no night" {
  tab = open_with(team())
  move_to(tab, "2027-02-20")
  expect tab.is_visible("Turns from Mar 1, 2027")
  expect tab.texts(css(".turns b")) == ["Ana", "Ben", "Cy"]
  tab.click("Change the rota")
  tab.click("Save the rota")
  expect cover_on(tab, "2027-02-20") == ["Ben"] and cover_on(tab, "2027-02-21") == ["Cy"]
  expect cover_on(tab, "2027-03-02") == ["Ana"] and cover_on(tab, "2027-03-03") == ["Ben"]
}

test "an interruption that another tab has just logged holds the first night back too" {
  tab = open_with(team(), "/team")
  tab.click("Move the first night")
  tab.type("New first night", "2027-02-25")
  tab.store(
    :unsent,
    "diary",
    json.encode(team([("2027-02-24", woken("05:00", 45))])),
    is_heard: false,
  )
  tab.click("Move it")
  expect tab.has_text(role(:alert), "Feb 24, 2027")
}

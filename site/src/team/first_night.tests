import test_tabs { BrowserTab, css, role }
import ../pages { cover_on, open_with, save_from_another_tab, stored }
import ../rules/diary { Diary }
import ../rules/fixtures { date, team, woken }
import ../rules/rota { Rota }

with test_tabs

fn a_year_early() -> Diary {
  var diary = team([("2027-02-19", woken("05:00", 45))])
  diary.set_rota(date("2026-02-17"), Rota { order: ["Ana", "Ben", "Cy"], nights_each: 2 })
  diary
}

fn move_to(tab: BrowserTab, night: Str) {
  tab.visit("/team")
  tab.click("Move the first night")
  tab.type("New first night", night)
  tab.click("Move it")
}

fn nights_covered(tab: BrowserTab) -> List<Text> {
  tab.visit("/burden")
  tab.click("All")
  tab.texts(css("tbody :is(.named b, td:nth-child(4))")).chunks(2).map(it => it.join(" ")).sorted()
}

test "a first rota with the wrong year can be taken back, as far as the first interruption" {
  set_time_limit(120s)
  tab = open_with(a_year_early())
  expect nights_covered(tab) == ["Ana 126", "Ben 126", "Cy 125"]
  move_to(tab, "2027-02-20")
  expect tab.texts(role(:alert))
    == ["The night of Feb 19, 2027 has an interruption, so the diary can't begin after it."]
  expect nights_covered(tab) == ["Ana 126", "Ben 126", "Cy 125"]

  move_to(tab, "2027-02-17")
  expect nights_covered(tab) == ["Ana 4", "Ben 4", "Cy 4"]
  expect cover_on(tab, "2027-02-16") == "nobody"
  expect cover_on(tab, "2027-02-17") == "Cy on call"
    and cover_on(tab, "2027-02-18") == "Ana on call"
}

test "the first night moves only later, and only as far as tonight" {
  tab = open_with(team())
  for night in ["", "2027-02-16", "2027-02-17", "2027-03-02"] {
    move_to(tab, night)
    expect tab.is_visible("Move it")
  }

  expect stored(tab) == team()
  move_to(tab, "2027-03-01")
  expect not tab.is_visible("Move the first night")
  expect cover_on(tab, "2027-02-28") == "nobody" and cover_on(tab, "2027-03-01") == "Ana on call"
}

test "Team shows the same turns after a move into mid-turn, and saving them changes no night" {
  tab = open_with(team())
  move_to(tab, "2027-02-20")
  expect tab.is_visible("Turns from Mar 1, 2027")
  expect tab.texts(css(".turns b")) == ["Ana", "Ben", "Cy"]
  tab.click("Change the rota")
  tab.click("Save the rota")
  expect cover_on(tab, "2027-02-20") == "Ben on call"
    and cover_on(tab, "2027-02-21") == "Cy on call"
  expect cover_on(tab, "2027-03-02") == "Ana on call"
    and cover_on(tab, "2027-03-03") == "Ben on call"
}

test "an interruption that another tab has just logged holds the first night back too" {
  tab = open_with(team(), "/team")
  tab.click("Move the first night")
  tab.type("New first night", "2027-02-25")
  save_from_another_tab(tab, team([("2027-02-24", woken("05:00", 45))]), is_heard: false)
  tab.click("Move it")
  expect tab.has_text(role(:alert), "Feb 24, 2027")
}

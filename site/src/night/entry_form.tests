import test_tabs { BrowserTab, css, role, wait }
import ../pages { figures, last_night, log, open_with, stored }
import ../rules/clock { at }
import ../rules/diary { Diary }
import ../rules/fixtures { date, team, woken }
import ../rules/policy { Hours, Policy, standard }
import ../rules/rota { Rota }

with test_tabs

fn rows(tab: BrowserTab) -> List<Text> { tab.texts(css(".interruptions b, .interruptions .when")) }

test "logged interruptions are listed in order, counted, and kept" {
  tab = open_with(team())
  expect tab.is_visible("Nothing is logged, so this counts as a quiet night.")
  log(tab, "240", "1h", "Disk full")
  log(tab, "11:50pm", "20", "Queue backlog")
  expect tab.value("Woken at") == "" and tab.value("Woken by") == "" and tab.is_focused("Woken at")

  tab.reload()
  expect rows(tab) == ["Queue backlog", "23:50–00:10 · 20m", "Disk full", "02:40–03:40 · 1h"]
  expect figures(tab) == ["Start work at 11:00", "3h 5m", "1h 50m", "2h"]
}

test "the same incident logged twice changes no figure" {
  tab = open_with(team())
  for _ in 0..2 {
    log(tab, "05:00", "45", "Disk full")
    expect figures(tab) == ["Start work at 10:00", "6h", "1h", "1h"]
  }
}

test "a half-filled form says what's missing, goes there, and keeps the rest" {
  tab = open_with(team())
  log(tab, "25:00", "", " ")
  expect tab.texts(role(:alert)) == ["Give the time that you were woken, such as 02:40."]
  tab.type("Woken at", "01:00")
  expect tab.count(role(:alert)) == 0
  tab.click("Log it")
  expect tab.is_focused("Minutes it took")
  tab.type("Minutes it took", "5")
  tab.click("Log it")
  expect tab.texts(role(:alert)) == ["Say what woke you, in a few words."]
  expect rows(tab).is_empty() and tab.value("Woken at") == "01:00"
}

test "an entry that's typed on the wrong night is refused, and can be taken to the right one" {
  tab = open_with(team())
  wait(12h)
  log(tab, "03:00", "10", "Disk full")
  expect tab.texts(role(:alert)) == ["That time is still to come. Is this the right night?"]
  tab.click("Previous night")
  tab.click("Log it")
  expect rows(tab) == ["Disk full", "03:00–03:10 · 10m"]
}

test "earlier causes are suggested, and keep their spelling" {
  tab = open_with(team([
    ("2027-02-20", woken("01:00", 5, "Queue backlog")),
    ("2027-02-21", woken("01:00", 5)),
  ]))
  tab.type("Woken by", "back")
  expect tab.texts(role(:option)) == ["Queue backlog"]
  log(tab, "01:00", "5", "disk  FULL")
  expect rows(tab)[0] == "Disk full"
}

test "an edit replaces the interruption, and a canceled one changes nothing" {
  tab = open_with(last_night([woken("05:00", 45)]))
  tab.type("Woken by", "Half typed")
  for (minutes, button) in [("15", "Save"), ("99", "Cancel")] {
    tab.click("Edit Disk full at 05:00")
    tab.type(css("#edit-length"), minutes)
    tab.click(button)
    expect rows(tab) == ["Disk full", "05:00–05:15 · 15m"]
  }

  expect tab.value("Woken by") == "Half typed"
}

test "an edit that changes nothing keeps the note, and the hour that was repeated" {
  logged = Interruption { ..woken("01:30", 15), note: "Cleared it.", is_second_time: true }
  diary = Diary { ..team([("2026-10-24", logged)]), zone: "Europe/London" }
  tab = open_with(diary, "/?night=2026-10-24")
  tab.click("Edit Disk full at 01:30")
  tab.click("Save")
  expect not tab.is_visible("Edit the interruption")
  expect stored(tab) == diary
}

test "a removal can be undone, even from another night" {
  tab = open_with(last_night([woken("05:00", 45)]))
  tab.click("Remove Disk full at 05:00")
  expect figures(tab)[0] == "Start work at 09:00"
  tab.click("Previous night")
  tab.click("Undo")
  expect rows(tab).is_empty()
  tab.click("Next night")
  expect rows(tab) == ["Disk full", "05:00–05:45 · 45m"]
}

test "two tabs that log the same night keep each other's entries" {
  first = open_with(team())
  second = test_tabs.open_tab("/")
  second.type("Woken at", "04:00")
  log(first, "01:00", "5", "Disk full")
  log(second, "04:00", "5", "Queue backlog")
  expect rows(first).size == 4 and rows(first) == rows(second)
}

test "a time that the clocks repeated is asked about, and one that they skipped is refused" {
  london = Diary("Europe/London", date("2026-01-01"), Rota { order: ["Ana"], nights_each: 7 })
  tab = open_with(london, "/?night=2026-10-24")
  tab.type("Woken at", "01:30")
  tab.click("This was after the clocks went back")
  log(tab, "01:30", "15", "Disk full")
  expect tab.texts(css(".figures dd")) == ["5h", "30m", "30m"]

  tab.visit("/?night=2026-03-28")
  log(tab, "01:30", "15", "Disk full")
  expect tab.texts(role(:alert)) == ["The clocks skipped that time when they went forward."]
}

const too_late =
  "That runs into the next night's sleep. End it earlier, and log the rest on the next night."

test "an entry can't be logged or edited so that it costs the next night any rest" {
  tab = open_with(team(), "/?night=2027-02-27")
  log(tab, "11:50", "720", "Outage")
  expect tab.texts(role(:alert)) == [too_late] and tab.is_focused("Minutes it took")
  log(tab, "11:50", "655", "Outage")
  expect rows(tab) == ["Outage", "11:50–22:45 · 10h 55m"]

  tab.click("Edit Outage at 11:50")
  tab.type(css("#edit-length"), "656")
  tab.click("Save")
  expect tab.texts(role(:alert)) == [too_late]
  tab.reload()
  expect rows(tab) == ["Outage", "11:50–22:45 · 10h 55m"]
}

// In the last of these, the clocks go forward at 01:00, which is before bedtime.
test "the next night's own bedtime, time to fall asleep and clocks set that limit" {
  (zone, night, bedtime, settling, longest) = each(
    ("UTC", "2027-02-27", at(22), 15, 595),
    ("UTC", "2027-02-27", at(23), 60, 610),
    ("Europe/London", "2026-03-27", at(2, 30), 120, 700),
  )

  var diary = Diary(zone, date("2026-01-01"), Rota { order: ["Ana"], nights_each: 7 })
  next = Policy { ..standard, hours: Hours { ..standard.hours, bedtime }, settling, needed_rest: 0 }
  diary.set_policy(date(night).plus_days(1) else return, next)
  tab = open_with(diary, "/?night={night}")
  log(tab, "11:50", "{longest + 1}", "Outage")
  expect tab.texts(role(:alert)) == [too_late] and rows(tab).is_empty()
  log(tab, "11:50", "{longest}", "Outage")
  expect rows(tab).size == 2
}

// The clocks go back at 02:00, so this night is 25 hours long, but 11:50 is still 11:50.
test "a clock change earlier in the night doesn't move that limit" {
  london = Diary("Europe/London", date("2026-01-01"), Rota { order: ["Ana"], nights_each: 7 })
  tab = open_with(london, "/?night=2026-10-24")
  log(tab, "11:50", "656", "Outage")
  expect tab.texts(role(:alert)) == [too_late]
  log(tab, "11:50", "655", "Outage")
  expect rows(tab) == ["Outage", "11:50–22:45 · 10h 55m"]
}

test "a saved entry that runs into the next night still opens, and can be shortened" {
  tab = open_with(team([("2027-02-27", woken("11:50", 720))]), "/?night=2027-02-27")
  expect rows(tab) == ["Disk full", "11:50–23:50 · 12h"]
  tab.click("Edit Disk full at 11:50")
  tab.type(css("#edit-length"), "655")
  tab.click("Save")
  expect rows(tab) == ["Disk full", "11:50–22:45 · 10h 55m"]
}

test "a night that hasn't begun, or that nobody covered, has no form" {
  tab = open_with(team(), "/?night=2027-03-01")
  expect tab.is_visible("This night hasn't begun.") and not tab.is_visible("Log it")
  tab.visit("/?night=2027-02-16")
  expect tab.is_visible("Nobody was on the rota for this night.") and not tab.is_visible("Log it")
}

test "a double click on Remove takes only one interruption" {
  tab = open_with(last_night([woken("01:00", 5), woken("05:00", 5)]))
  tab.double_click("Remove Disk full at 01:00")
  expect rows(tab) == ["Disk full", "05:00–05:05 · 5m"]
}

import json
import test_tabs { css, open_tab, wait }
import ./pages { figures, open_with, store_text, table_rows, weekday_team }
import ./rules/diary { Diary }
import ./rules/diary_file { read_diary_file }
import ./rules/fixtures { date, off, team, two_earnings, woken }
import ./rules/policy { Policy, standard }
import ./rules/rota { Rota }

with test_tabs

const screens: List<Text> = [
  "/", "/calendar", "/burden", "/causes", "/policy", "/team", "/time-off",
  "/time-off/statement?person=Cy",
]

test "a first visit shows the sample team's last night" {
  tab = open_tab("/")
  expect tab.texts(css("h1, .cover b, .start h2")) == ["Last night", "Priya", "Start work at 11:00"]
}

// The same call-out comes under three policies. It loses 1h, 1h 15m and then 45m, and is only a bad
// night under the second.
test "every screen judges a night by the policy that it had" {
  var diary = team(["2027-02-18", "2027-02-20", "2027-02-22"].map(it => (it, woken("05:00", 45))))
  strict = Policy { ..standard, settling: 30, needed_rest: 7 * 60, time_off_percent: 200 }
  diary.set_policy(date("2027-02-20"), strict)
  diary.set_policy(date("2027-02-21"), Policy { ..standard, settling: 0 })

  tab = open_with(diary, "/?night=2027-02-20")
  expect tab.texts(css(".figures dd")) == ["6h", "1h 15m", "2h 30m"]
  tab.click("Calendar")
  for label in [
    "Thu, Feb 18: Ana, disturbed",
    "Sat, Feb 20: Ben, bad",
    "Mon, Feb 22: Cy, disturbed",
  ] {
    expect tab.is_visible(label)
  }

  tab.click("Burden")
  expect table_rows(tab) == [
    "Ben | 25% | 1 | 4 | 0 | 19m | 2h 30m",
    "Ana | 0% | 0 | 4 | 0 | 15m | 1h",
    "Cy | 0% | 0 | 4 | 0 | 11m | 45m",
  ]
  tab.click("Causes")
  expect table_rows(tab) == ["Disk full | 100% | 3h | 3 | 3 | Feb 22, 2027"]
}

// The page wrote this before it knew of working days or records of time off.
const older_diary = `{"zone":"UTC","rotas":{"changes":[{"from":"2027-02-17","value":{"order":["Ana","Ben","Cy"],"nights_each":2}}]},"policies":{"changes":[{"from":"2000-01-01","value":{"hours":{"bedtime":"23:00","get_up":"07:00","usual_start":"09:00","latest_start":"13:00"},"settling":15,"shortest_sleep":45,"needed_rest":300,"time_off_percent":100,"least_time_off":30,"step":15}}]},"swaps":{},"log":{"2027-02-26":[{"id":"02:00 100 Disk full","at":"02:00","minutes":100,"cause":"Disk full","note":"","is_second_time":false}]},"is_sample":false}`

test "an older diary or file works all seven days, so its Friday night still has a start" {
  opened = read_diary_file(older_diary) else panic("it was refused")
  expect opened == weekday_team([("2027-02-26", woken("02:00", 100))], policy: standard)
  expect (standard.working_days.size, standard.day_length, standard.lapses_after) == (7, 480, none)

  tab = open_tab("/")
  store_text(tab, older_diary)
  tab.visit("/?night=2027-02-26")
  expect figures(tab) == ["Start work at 11:00", "3h 5m", "1h 55m", "2h"]
}

// The page wrote this before a policy could limit what's saved up.
const unlimited_diary = `{"zone":"UTC","rotas":{"changes":[{"from":"2027-02-17","value":{"order":["Ana","Ben","Cy"],"nights_each":2}}]},"policies":{"changes":[{"from":"2000-01-01","value":{"hours":{"bedtime":"23:00","get_up":"07:00","usual_start":"09:00","latest_start":"13:00"},"settling":15,"shortest_sleep":45,"needed_rest":300,"time_off_percent":100,"least_time_off":30,"step":15,"working_days":["monday","tuesday","wednesday","thursday","friday"],"day_length":480,"lapses_after":30}}]},"swaps":{},"log":{"2027-02-17":[{"id":"02:00 100 Disk full","at":"02:00","minutes":100,"cause":"Disk full","note":"","is_second_time":false}],"2027-02-23":[{"id":"02:00 45 Disk full","at":"02:00","minutes":45,"cause":"Disk full","note":"","is_second_time":false}]},"time_off":[],"is_sample":false}`

test "an older diary or file has no limit on what's saved up" {
  expect read_diary_file(unlimited_diary) == two_earnings([], lapses_after: 30, most_saved: none)
  expect standard.most_saved is none

  tab = open_tab("/time-off")
  store_text(tab, unlimited_diary)
  tab.reload()
  expect table_rows(tab)[0] == "Ana | 3h | 0m | 0m | 3h | 0m | 2h, last day Mar 20, 2027"
}

test "a diary is written under the names that earlier versions of the page read" {
  written = json.encode(two_earnings([], lapses_after: 30))
  expect written.starts_with(`{"zone":"UTC","rotas":{"changes":[{"from":"2027-02-17","value":{`)
  expect written.contains(`"policies":{"changes":[{"from":"2000-01-01","value":{`)
}

test "Night and Burden both count a late start that became time off" {
  tab = open_with(weekday_team([("2027-02-26", woken("02:00", 100))]), "/?night=2027-02-26")
  expect figures(tab) == ["Saturday is not a working day", "3h 5m", "1h 55m", "4h"]
  tab.click("Burden")
  expect table_rows(tab)[0] == "Ben | 25% | 1 | 4 | 0 | 29m | 4h"
}

test "every screen fits a small phone, even with long names" {
  set_time_limit(120s)
  long = "W".repeat(200)
  var diary =
    team([("2027-02-27", woken("03:00", 5, long)), ("2027-02-28", woken("12:10", 720, long))])
  diary.hand_over([date("2027-02-28")], long)
  tab = open_with(diary)
  tab.resize(340, 700)
  for address in screens {
    tab.visit(address)
    last_link = tab.bounding_box(css("nav a:last-child"))
    expect not tab.overflows_horizontally(css("html")) and last_link.x + last_link.width <= 340.0
  }
}

// A marker's cause is in the list below it, and the calendar has a link to each bar's night.
test "every tooltip that says something new is on an element that the keyboard stops at" {
  set_time_limit(120s)
  tab = open_tab("/")
  for address in screens {
    tab.visit(address)
    tips = "[data-tip]:not(.markers span, .strips a)"
    expect tab.count(css("{tips}:not(button, a[href], [tabindex]), {tips}[tabindex='-1']")) == 0
  }
}

// In a day tonight opens, the rota hands over, and the cause drops out of the last six months.
test "no dialog is closed by the clock, and its screen catches up once it's closed" {
  set_time_limit(240s)
  (address, button) = each(
    ("/", "Edit Disk full at 05:00"),
    ("/", "Swap"),
    ("/", "Start your own diary"),
    ("/causes", "Rename Flap"),
    ("/team", "Rename Ben"),
    ("/team", "Change the rota"),
    ("/team", "Move the first night"),
    ("/time-off", "Record time off"),
  )

  logged = [("2026-08-31", woken("01:00", 5, "Flap")), ("2027-02-28", woken("05:00", 45))]
  tab = open_with(Diary { ..team(logged), is_sample: true }, address)
  tab.click(button)
  (dialog, night) = (tab.texts(css("dialog h2")), tab.texts(css(".cover b")))
  wait(24h)
  expect dialog.size == 1 and tab.texts(css("dialog h2")) == dialog
  expect tab.texts(css(".cover b")) == night

  tab.press("escape")
  expect tab.count(css("dialog[open]")) == 0
  expect tab.has_text(css("main"), match address {
    "/" => "Mon, Mar 1 to Tue, Mar 2"
    "/causes" => "Sep 1, 2026 to Mar 1, 2027"
    "/time-off" => "As of today, Mar 2, 2027"
    else => "Turns from Mar 3, 2027"
  })
}

test "odd addresses still get a screen" {
  set_time_limit(120s)
  tab = open_tab("/nowhere")
  expect tab.is_visible("There's nothing at this address")
  for address in [
    "/?night=0000-01-01", "/?night=9999-12-31", "/?night=soon", "/calendar?month=0000-01",
    "/calendar?month=9999-12",
  ] {
    tab.visit(address)
    expect tab.count(css("h1")) == 1
  }
}

test "random use never breaks the page" {
  set_time_limit(120s)
  open_tab(each("/", "/policy", "/team", "/time-off/statement?person=Priya")).run_random_steps(40)
}

test "ten years of nights can be shown under the highest limit and the longest lapse" {
  set_time_limit(120s)
  start = date("2017-03-01")
  var diary = Diary("UTC", start, Rota { order: ["Ana"], nights_each: 7 })
  diary.set_policy(start, Policy { ..standard, lapses_after: 730, most_saved: 400 * 60 })
  for night in start.through(date("2027-02-28")) { diary.add(night, woken("05:00", 45)) }

  // She's left with the last 400 mornings' hours, the first of which came on January 26, 2026.
  expect table_rows(open_with(diary, "/time-off"))
    == ["Ana | 3652h | 0m | 3252h | 400h | 0m | 1h, last day Jan 26, 2028"]
}

test "ten years of busy nights can all be shown" {
  set_time_limit(120s)
  start = date("2017-03-01")
  var diary = Diary("Europe/London", start, Rota { order: ["Ana", "Ben", "Cy"], nights_each: 7 })
  for night in start.through(date("2027-02-28")) {
    diary.add(night, woken("05:00", 45, "Cause {night.day}"))
    diary.time_off.push(off("{night}", 15))
  }

  tab = open_with(diary, "/causes")
  tab.click("All")
  expect tab.has_text(css(".headline p"), "of the 3652h that was lost")
  tab.click("Burden")
  expect tab.has_text(css(".headline p"), " in 3652 covered.")

  // Ana has had 174 turns of seven nights, each of which earned 1h.
  tab.click(css("nav a", text: "Time off"))
  expect table_rows(tab)[0] == "Ana | 1218h | 913h | 0m | 305h | 0m | Nothing"
  tab.click("Ana")
  expect tab.texts(css("tbody .balance"))[..2] == ["305h", "305h 15m"]
}

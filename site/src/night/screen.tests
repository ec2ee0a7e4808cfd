import clock { FakeClock }
import test_tabs { BrowserTab, css, open_blank_tab, wait }
import ../pages { last_night, log, open_with, save_from_another_tab, stored }
import ../rules/diary { Diary }
import ../rules/fixtures { date, team, woken }
import ../rules/rota { Rota }

with test_tabs

fn verdict(tab: BrowserTab) -> List<Text> { tab.texts(css(".start h2, .start p, .figures dd")) }

test "a quiet night means the usual start" {
  expect verdict(open_with(team()))
    == ["Start work at 09:00", "No rest was lost, so it's the usual start.", "8h", "0m", "0m"]
}

test "the verdict names the shortfall when that decides the start" {
  expect verdict(open_with(last_night([woken("02:50", 20)]))) == [
    "Start work at 10:15",
    "The longest rest was 1h 10m short of the 5h that's needed.",
    "3h 50m",
    "35m",
    "45m",
  ]
}

test "the verdict names an incident that ran into the working day" {
  expect verdict(open_with(last_night([woken("06:40", 200)])))
    == ["Start work at 10:00", "An incident ran 1h past the usual start.", "7h 40m", "20m", "30m"]
}

test "a wrecked night earns the day off" {
  expect verdict(open_with(last_night([woken("01:00", 260)])))
    == ["Take the day off", "That makes up for 4h 35m of lost rest.", "2h", "4h 35m", "4h 45m"]
}

test "the arrows step from night to night" {
  tab = open_with(team([("2027-02-27", woken("05:00", 45))]))
  tab.click("Previous night")
  expect tab.texts(css("hgroup > *")) == ["Saturday night", "Sat, Feb 27 to Sun, Feb 28"]
  expect tab.texts(css(".start h2")) == ["Start work at 10:00"]
  tab.click("Next night")
  expect tab.texts(css("h1, .start h2")) == ["Last night", "Start work at 09:00"]
}

test "a page that's left open moves on to tonight in the evening, which becomes last night" {
  tab = open_with(team())
  wait(10h + 55m)
  expect tab.texts(css("hgroup > *")) == ["Last night", "Sun, Feb 28 to Mon, Mar 1"]
  wait(10m)
  expect tab.texts(css("hgroup > *")) == ["Tonight", "Mon, Mar 1 to Tue, Mar 2"]
  wait(4h)
  expect tab.texts(css("hgroup > *")) == ["Last night", "Mon, Mar 1 to Tue, Mar 2"]
}

test "an edit that's open at 20:00 keeps its typing and its night, and then tonight opens" {
  tab = open_with(last_night([woken("02:00", 10)]))
  wait(10h + 58m)
  tab.click("Edit Disk full at 02:00")
  tab.type(css("#edit-length"), "100")
  wait(5m)
  expect tab.texts(css("h1, dialog h2")) == ["Last night", "Edit the interruption"]
  expect tab.value(css("#edit-length")) == "100"
  tab.click("Save")
  expect tab.texts(css("hgroup > *, .when")) == ["Tonight", "Mon, Mar 1 to Tue, Mar 2"]
  tab.click("Previous night")
  expect tab.texts(css(".when")) == ["02:00–03:40 · 1h 40m"]
}

// A test can't close a laptop's lid, so this leaves the page behind in the way that a lid would.
// Its timer runs at half past each minute, and the night began ten seconds ago.
fn open_behind_the_clock() -> BrowserTab {
  tab = open_with(team())
  wait(30s)
  tab.reload()
  wait(10h + 59m + 40s)
  expect tab.texts(css("h1")) == ["Last night"]
  tab
}

test "an entry goes on the right night, even before the page's timer has run" {
  tab = open_behind_the_clock()
  tab.click("Woken at")
  log(tab, "20:00", "5", "Disk full")
  tab.visit("/?night=2027-03-01")
  expect tab.texts(css(".when")) == ["20:00–20:05 · 5m"]
}

test "the page catches up with the clock however someone comes back to it" {
  tab = open_behind_the_clock()
  match each("tab", "key", "pointer") {
    "tab" => {
      tab.hide()
      tab.show()
    }
    "key" => tab.press("shift")
    else => tab.click(css("h1"))
  }

  expect tab.texts(css("h1")) == ["Tonight"]
}

test "last night goes by the device's own date" {
  tab = open_blank_tab()
  tab.set_time_zone("Pacific/Honolulu")
  tab.visit("/")
  expect tab.texts(css("hgroup > *")) == ["Tonight", "Sun, Feb 28 to Mon, Mar 1"]
}

// The device and the diary are both in the zone. Ana has March 13, and Ben has March 14.
fn open_in(zone: Str) -> BrowserTab {
  var diary = Diary { ..team(), zone }
  diary.hand_over([date("2027-03-14")], "Ben")
  tab = open_blank_tab()
  tab.set_time_zone(zone)
  tab.visit("/")
  save_from_another_tab(tab, diary)
  tab
}

fn clock_at(moment: Str) -> FakeClock {
  FakeClock { ms: (time.parse(moment) else panic("that isn't a moment")).ms() }
}

test "tonight opens at 20:00 on the day that the clocks go forward"
    with Clock = clock_at("2027-03-14T19:59:00-04:00") {
  tab = open_in("America/New_York")
  expect tab.texts(css("h1, .cover b")) == ["Last night", "Ana"]
  wait(61s)
  expect tab.texts(css("h1, .cover b")) == ["Tonight", "Ben"]
  wait(40m)
  log(tab, "20:10", "25", "Disk full")
  expect stored(tab).log.keys() == [date("2027-03-14")]
}

test "tonight opens at 20:00 on the day that the clocks go back"
    with Clock = clock_at("2027-04-04T19:05:00+10:00") {
  tab = open_in("Australia/Sydney")
  expect tab.texts(css("h1")) == ["Last night"]
  wait(54m + 1s)
  expect tab.texts(css("h1")) == ["Last night"]
  wait(1m)
  expect tab.texts(css("h1")) == ["Tonight"]
}

// The clocks move either way, by half an hour to two hours, and at midnight or in the small hours.
// Each offset is the one on that day's evening.
test "the night that opens goes by the device's clock, however that has just changed" {
  set_time_limit(120s)
  (zone, day, offset) = each(
    ("America/New_York", "2027-11-07", "-05:00"),
    ("Europe/London", "2027-03-28", "+01:00"),
    ("Australia/Lord_Howe", "2027-04-04", "+10:30"),
    ("Australia/Lord_Howe", "2027-10-03", "+11:00"),
    ("America/Santiago", "2027-04-03", "-03:00"),
    ("America/Santiago", "2027-09-05", "-03:00"),
    ("Antarctica/Troll", "2027-03-28", "+02:00"),
    ("Asia/Kathmandu", "2027-12-31", "+05:45"),
  )

  (shown, heading) = each(("19:59:50", "Last night"), ("20:00:00", "Tonight"))
  with Clock = clock_at("{day}T{shown}{offset}") {
    expect open_in(zone).texts(css("h1")) == [heading]
  }
}

test "rest is counted in real hours on the nights when the clocks change" {
  london = Diary("Europe/London", date("2026-01-01"), Rota { order: ["Ana"], nights_each: 7 })
  tab = open_with(london, "/?night=2026-10-24")
  expect verdict(tab)[2] == "9h"
  tab.visit("/?night=2026-03-28")
  expect verdict(tab)[2] == "7h"
}

// Sydney's clocks go back in April, Lord Howe's move by half an hour, and Santiago's at midnight.
test "a zone's own change is found, whatever its season, size and hour" {
  (zone, night, longest) = each(
    ("Australia/Sydney", "2026-04-04", "7h"),
    ("Australia/Lord_Howe", "2026-10-03", "5h 30m"),
    ("America/Santiago", "2026-09-05", "5h"),
  )

  var diary = Diary(zone, date("2026-01-01"), Rota { order: ["Ana"], nights_each: 7 })
  diary.add(date(night), woken("05:00", 10))
  tab = open_with(diary, "/?night={night}")
  expect verdict(tab)[2] == longest
}

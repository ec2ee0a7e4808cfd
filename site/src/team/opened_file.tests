import json
import test_tabs { BrowserTab, css }
import ../pages {
  balances, cover_on, last_night, last_night_shown, open_file, open_with, save_from_another_tab,
  stored, totals,
}
import ../rules/fixtures { date, off, team, two_earnings, woken }
import ../rules/night { Interruption }
import ../rules/renaming { rename_cause, rename_person }
import ../rules/rota { Rota }
import ../rules/time_off { TimeOff }

with test_tabs

test "a teammate's file adds their interruptions and swaps, and only once" {
  shared = woken("05:00", 45)
  var theirs = last_night([shared, woken("06:00", 10, "disk FULL")])
  theirs.hand_over([date("2027-02-28")], "ben")
  tab = open_with(last_night([shared, woken("00:30", 15, "Mine")]), "/team")
  for notice in ["Added 1 interruption. 1 night changed hands.", "Added 0 interruptions."] {
    open_file(tab, json.encode(theirs))
    expect warnings(tab).is_empty()
    tab.click("Merge into mine")
    expect tab.is_visible(notice)
  }

  expect last_night_shown(tab) == ["Ben", "Start work at 11:30", "Mine", "Disk full", "Disk full"]
}

fn warnings(tab: BrowserTab) -> List<Text> {
  tab.texts(css("dialog .warning p, dialog .warning li"))
}

test "a merge first says which nights would count for someone else than the file has" {
  var theirs = team([("2027-02-25", woken("03:00", 5)), ("2027-02-10", woken("03:00", 5))])
  theirs.set_rota(date("2027-02-10"), Rota { order: ["Dee"], nights_each: 2 })
  tab = open_with(team(), "/team")
  open_file(tab, json.encode(theirs))
  expect warnings(tab) == [
    "The two diaries differ on who covered 2 nights, and merging goes by yours. If the file is right, first change your rota or record a swap.",
    "Feb 10, 2027: Dee in the file, nobody in yours",
    "Feb 25, 2027: Dee in the file, Ben in yours",
  ]
}

test "swaps that disagree are disputed too, and a long list is cut short" {
  var mine = team(), theirs = team()
  nights = date("2027-02-17").through(date("2027-02-23"))
  mine.hand_over(nights, "Dee")
  theirs.hand_over(nights.reversed(), "Eve")
  tab = open_with(mine, "/team")
  open_file(tab, json.encode(theirs))
  expect warnings(tab)[1..]
    == [17, 18, 19, 20, 21].map(day => "Feb {day}, 2027: Eve in the file, Dee in yours")
      + ["and 2 more"]
}

test "a merge first says when a swap would bring back a name that was changed" {
  var mine = team(), theirs = team()
  theirs.hand_over([date("2027-02-17"), date("2027-02-18")], "Ben")
  expect rename_person(edit mine, "Ben", "Benji")
  tab = open_with(mine, "/team")
  open_file(tab, json.encode(theirs))
  expect warnings(tab) == [
    "Merging adds swaps for someone new: Ben. If your diary has them under another name, first rename them to match, or they'll count as two people.",
  ]
  tab.click("Keep all of mine")
  expect warnings(tab).is_empty()
}

const keep_mine = ".differences label:first-of-type input"
const take_theirs = ".differences label:last-of-type input"

fn versions(tab: BrowserTab) -> List<Text> { tab.texts(css(".differences :is(legend, label)")) }

fn shown_on_the_27th(tab: BrowserTab) -> List<Text> {
  tab.visit("/?night=2027-02-27")
  shown = tab.texts(css(".start h2, .figures div:last-child dd, .interruptions :is(b, .when)"))
  tab.visit("/team")
  shown
}

test "a teammate's correction is shown before a merge, and taken only if it's chosen" {
  logged = woken("02:00", 10)
  file = json.encode(team([("2027-02-27", Interruption { ..logged, minutes: 100 })]))
  tab = open_with(team([("2027-02-27", logged)]), "/team")
  open_file(tab, file)
  expect versions(tab) == [
    "The night of Feb 27, 2027",
    "Keep mine: 02:00 for 10m, Disk full",
    "Take theirs: 02:00 for 1h 40m, Disk full",
  ]
  expect tab.is_checked(css(keep_mine))
  tab.click("Merge into mine")
  expect shown_on_the_27th(tab) == ["Start work at 09:30", "30m", "Disk full", "02:00–02:10 · 10m"]

  open_file(tab, file)
  tab.click(css(take_theirs))
  tab.click("Merge into mine")
  expect tab.is_visible("Added 0 interruptions, and took their version of 1.")
  expect shown_on_the_27th(tab)
    == ["Start work at 11:00", "2h", "Disk full", "02:00–03:40 · 1h 40m"]

  open_file(tab, file)
  expect tab.is_visible("Merge into mine") and versions(tab).is_empty()
}

test "each entry has its own choice, with those that differ in time first" {
  (first, second, third) = (woken("01:00", 5), woken("03:00", 5), woken("05:00", 5))
  corrected = [
    Interruption { ..first, cause: "Flap", note: "Not the disk." },
    Interruption { ..second, cause: "DISK full" },
    Interruption { ..third, at: woken("05:30", 5).at, cause: "DISK full" },
  ]

  tab = open_with(team([first, second, third].map(it => ("2027-02-27", it))), "/team")
  open_file(tab, json.encode(team(corrected.map(it => ("2027-02-27", it)))))
  expect tab.texts(css(".differences label")) == [
    "Keep mine: 05:00 for 5m, Disk full",
    "Take theirs: 05:30 for 5m, DISK full",
    "Keep mine: 01:00 for 5m, Disk full",
    "Take theirs: 01:00 for 5m, Flap, “Not the disk.”",
  ]

  tab.click("Take theirs: 05:30 for 5m, DISK full")
  tab.click("Take theirs: 01:00 for 5m, Flap, “Not the disk.”")
  tab.click("Keep mine: 01:00 for 5m, Disk full")
  tab.click("Merge into mine")
  expect shown_on_the_27th(tab)[2..].join(", ")
    == "Disk full, 01:00–01:05 · 5m, Disk full, 03:00–03:05 · 5m, Disk full, 05:30–05:35 · 5m"
}

test "an entry that runs into the next night is merged in, but can't be taken in place of mine" {
  logged = woken("11:50", 60)
  theirs = [Interruption { ..logged, minutes: 720 }, woken("11:55", 720, "Outage")]
  tab = open_with(team([("2027-02-27", logged)]), "/team")
  open_file(tab, json.encode(team(theirs.map(it => ("2027-02-27", it)))))
  expect tab.is_disabled(css(take_theirs))
  expect tab.has_text(
    css(".differences small"),
    "End it earlier, and log the rest on the next night.",
  )
  tab.click("Merge into mine")
  expect shown_on_the_27th(tab)[2..]
    == ["Disk full", "11:50–12:50 · 1h", "Outage", "11:55–23:55 · 12h"]
}

test "a difference that another tab has only just made is shown before the merge too" {
  logged = woken("02:00", 10)
  edited = team([("2027-02-27", Interruption { ..logged, minutes: 20 })])
  tab = open_with(team([("2027-02-27", logged)]), "/team")
  open_file(tab, json.encode(team([("2027-02-27", logged), ("2027-02-20", logged)])))
  save_from_another_tab(tab, edited, is_heard: false)
  tab.click("Merge into mine")
  expect tab.has_text(css(".toast"), "so nothing was merged")
  expect stored(tab) == edited
  expect versions(tab)[1..]
    == ["Keep mine: 02:00 for 20m, Disk full", "Take theirs: 02:00 for 10m, Disk full"]
  tab.click("Merge into mine")
  expect tab.is_visible("Added 1 interruption.")
}

// February 27 is Cy's anyway.
fn older_file() -> Text {
  var theirs = team()
  theirs.swaps[date("2027-03-03")] = "Ana"
  theirs.swaps[date("2027-02-28")] = "Ben"
  theirs.swaps[date("2027-02-27")] = "Cy"
  json.encode(theirs)
}

test "a merge lists each night that it would give to someone else, and says how many it did" {
  tab = open_with(last_night([woken("02:00", 100)]), "/team")
  open_file(tab, older_file())
  expect versions(tab) == [
    "The night of Feb 28, 2027", "Keep mine: Cy", "Take theirs: Ben",
    "The night of Mar 3, 2027", "Keep mine: Ben", "Take theirs: Ana",
  ]
  tab.click("Merge into mine")
  expect tab.is_visible("Added 0 interruptions. 2 nights changed hands.")
  expect balances(tab) == ["0m", "2h", "0m"]
}

test "a night that I keep stays mine, and the same file asks about it again" {
  tab = open_with(last_night([woken("02:00", 100)]), "/team")
  open_file(tab, older_file())
  tab.click("Keep mine: Cy")
  expect tab.is_visible("Taking theirs for 1 of 2") and tab.is_visible("1 night will change hands.")
  tab.click("Merge into mine")
  expect tab.is_visible("Added 0 interruptions. 1 night changed hands.")
  expect cover_on(tab, "2027-03-03") == "Ana covering for Ben"
    and balances(tab) == ["0m", "0m", "2h"]

  tab.visit("/team")
  open_file(tab, older_file())
  expect versions(tab) == ["The night of Feb 28, 2027", "Keep mine: Cy", "Take theirs: Ben"]
  tab.click("Keep all of mine")
  tab.click("Merge into mine")
  expect tab.is_visible("Added 0 interruptions.") and cover_on(tab, "2027-02-28") == "Cy on call"

  tab.visit("/team")
  open_file(tab, older_file())
  tab.click("Keep all of mine")
  tab.click("Take all of theirs")
  tab.click("Merge into mine")
  expect cover_on(tab, "2027-02-28") == "Ben covering for Cy"
}

test "a night that I keep still gets the file's entries, and one that I swapped is only warned of" {
  var mine = team(), theirs = last_night([woken("02:00", 100)])
  nights = ["2027-02-10", "2027-02-27", "2027-02-28"]
  mine.hand_over([date("2027-02-27")], "Ana")
  theirs.hand_over(nights.map(night => date(night)), "Ben")
  tab = open_with(mine, "/team")
  open_file(tab, json.encode(theirs))
  expect versions(tab) == [
    "The night of Feb 10, 2027", "Keep mine: nobody", "Take theirs: Ben",
    "The night of Feb 28, 2027", "Keep mine: Cy", "Take theirs: Ben",
  ]
  tab.click("Keep all of mine")
  expect warnings(tab)[1..] == ["Feb 27, 2027: Ben in the file, Ana in yours"]
  tab.click("Merge into mine")
  expect tab.is_visible("Added 1 interruption.")
  expect nights.map(night => cover_on(tab, night))
    == ["nobody", "Ana covering for Cy", "Cy on call"]
  expect balances(tab) == ["0m", "0m", "2h"]
}

test "a swap that another tab has only just called off is listed before the merge too" {
  var swapped = team()
  swapped.hand_over([date("2027-02-28")], "Ben")
  tab = open_with(swapped, "/team")
  open_file(tab, json.encode(swapped))
  save_from_another_tab(tab, team(), is_heard: false)
  tab.click("Merge into mine")
  expect tab.has_text(css(".toast"), "so nothing was merged")
  expect versions(tab) == ["The night of Feb 28, 2027", "Keep mine: Cy", "Take theirs: Ben"]
  expect cover_on(tab, "2027-02-28") == "Cy on call"
}

fn anas_totals(tab: BrowserTab) -> Text {
  tab.visit("/time-off/statement?person=Ana")
  shown = totals(tab)
  tab.visit("/team")
  shown
}

test "a merge adds each record once, and takes their version of one only if it's chosen" {
  mine = off("2027-02-25", 90)
  records = [off("2027-02-26", 30), TimeOff { ..mine, minutes: 60 }]
  file = json.encode(two_earnings(records))
  tab = open_with(two_earnings([mine]), "/team")
  open_file(tab, file)
  expect tab.has_text(css(".contents"), "It also has 2 records of time off.")
  expect versions(tab) == [
    "Time off on Feb 25, 2027",
    "Keep mine: Ana, 1h 30m on Feb 25, 2027",
    "Take theirs: Ana, 1h on Feb 25, 2027",
  ]
  tab.click("Merge into mine")
  expect tab.is_visible("Added 0 interruptions and 1 record of time off.")
  expect anas_totals(tab) == "3h | 2h | 0m | 1h | 0m | Nothing"

  open_file(tab, file)
  tab.click(css(take_theirs))
  tab.click("Merge into mine")
  expect tab.is_visible(
    "Added 0 interruptions and 0 records of time off, and took their version of 1."
  )
  expect anas_totals(tab) == "3h | 1h 30m | 0m | 1h 30m | 0m | Nothing"

  open_file(tab, file)
  expect versions(tab).is_empty()
  tab.click("Merge into mine")
  tab.click("Download the diary")
  expect json.decode<Diary>(tab.downloads()[0].text()).time_off == records
}

test "a merge first says when a record, or their version of one, would add a person" {
  mine = off("2027-02-25", 90)
  tab = open_with(two_earnings([mine]), "/team")
  open_file(tab, json.encode(two_earnings([
    TimeOff { ..mine, person: "Anna" },
    off("2027-02-26", 30, "Dee"),
  ])))
  expect tab.has_text(css("dialog .warning"), "Merging adds time off for someone new: Dee.")
  tab.click(css(take_theirs))
  expect tab.has_text(css("dialog .warning"), "Merging adds time off for someone new: Anna, Dee.")
}

// The file differs on a night, an entry and a record, and has one more entry and one more record.
fn open_file_of_every_kind() -> BrowserTab {
  (logged, record) = (woken("02:00", 10), off("2027-02-25", 90))
  var theirs = last_night([Interruption { ..logged, minutes: 100 }, woken("05:00", 10)])
  theirs.time_off = [TimeOff { ..record, minutes: 60 }, off("2027-02-26", 30, "Ben")]
  theirs.hand_over([date("2027-02-28")], "Ben")
  tab = open_with(Diary { ..last_night([logged]), time_off: [record] }, "/team")
  open_file(tab, json.encode(theirs))
  tab
}

test "one merge can take their night, their entry and their record" {
  tab = open_file_of_every_kind()
  expect versions(tab) == [
    "The night of Feb 28, 2027",
    "Keep mine: Cy",
    "Take theirs: Ben",
    "The night of Feb 28, 2027",
    "Keep mine: 02:00 for 10m, Disk full",
    "Take theirs: 02:00 for 1h 40m, Disk full",
    "Time off on Feb 25, 2027",
    "Keep mine: Ana, 1h 30m on Feb 25, 2027",
    "Take theirs: Ana, 1h on Feb 25, 2027",
  ]
  expect tab.is_visible("Taking theirs for 1 of 3")
  tab.click("Take all of theirs")
  tab.click("Merge into mine")
  expect tab.is_visible(
    "Added 1 interruption and 1 record of time off, and took their version of 2. 1 night changed hands."
  )
  expect balances(tab) == ["1h overdrawn", "2h", "0m"]
}

test "a night can be kept after taking all of theirs" {
  tab = open_file_of_every_kind()
  tab.click("Take all of theirs")
  tab.click("Keep mine: Cy")
  expect tab.is_visible("Taking theirs for 2 of 3")
  expect not tab.has_text(css("dialog[open]"), "change hands")
  tab.click("Merge into mine")
  expect tab.is_visible(
    "Added 1 interruption and 1 record of time off, and took their version of 2."
  )
  expect balances(tab) == ["1h overdrawn", "30m overdrawn", "2h 30m"]
}

test "what another tab adds to the list starts at its default, whatever was chosen for the rest" {
  (button, taken) = each(("Keep all of mine", 1), ("Take all of theirs", 2))
  logged = woken("02:00", 10)
  var theirs = last_night([logged])
  theirs.hand_over([date("2027-02-27"), date("2027-02-28")], "Ben")
  var mine = last_night([logged])
  mine.hand_over([date("2027-02-28")], "Ben")
  tab = open_with(mine, "/team")
  open_file(tab, json.encode(theirs))
  tab.click(button)

  save_from_another_tab(tab, last_night([Interruption { ..logged, minutes: 20 }]))
  expect tab.texts(css(".differences label:has(:checked)"))[1..]
    == ["Take theirs: Ben", "Keep mine: 02:00 for 20m, Disk full"]
  expect tab.is_visible("Taking theirs for {taken} of 3")
}

test "a choice no longer counts once another tab has taken its night off the list" {
  var mine = team(), theirs = team()
  theirs.hand_over([date("2027-02-28")], "Ben")
  tab = open_with(mine, "/team")
  open_file(tab, json.encode(theirs))
  tab.click("Keep mine: Cy")

  mine.set_rota(date("2027-02-28"), Rota { order: ["Ben"], nights_each: 1 })
  save_from_another_tab(tab, mine)
  expect versions(tab).is_empty()
  tab.click("Merge into mine")
  expect stored(tab).swaps == theirs.swaps
}

test "all versions can be chosen at once, with the buttons in view" {
  set_time_limit(120s)
  (long, record) = (woken("11:50", 60), off("2027-02-25", 90))
  logged = List.filled_by(24, i => ("2027-02-20", woken("03:00", i + 1)))
  mine = Diary { ..team(logged + [("2027-02-27", long)]), time_off: [record] }
  var theirs = Diary { ..mine, time_off: [TimeOff { ..record, minutes: 600 }] }
  rename_cause(edit theirs, "Disk full", "Disk")
  theirs.save(date("2027-02-27"), Interruption { ..long, minutes: 720 })

  tab = open_with(mine, "/team")
  tab.resize(each(340, 1200), 600)
  open_file(tab, json.encode(theirs))
  for label in ["Keep all of mine", "Take all of theirs", "Cancel", "Merge into mine"] {
    (button, frame) = (tab.bounding_box(label), tab.bounding_box(css("dialog[open]")))
    expect 0.0 <= frame.y <= button.y
      and button.y + button.height <= frame.y + frame.height <= 600.0
  }

  for (label, taken) in [
    ("Take all of theirs", 25), ("Keep all of mine", 0), ("Take all of theirs", 25),
  ] {
    tab.click(label)
    expect tab.count(css("{take_theirs}:checked")) == taken
    expect tab.is_visible("Taking theirs for {taken} of 26")
  }

  tab.click("Merge into mine")
  theirs.save(date("2027-02-27"), long)
  expect stored(tab) == theirs
}

test "a copy of the sample can't be merged into a real diary" {
  tab = open_with(last_night([]), "/team")
  open_file(tab, json.encode(Diary { ..last_night([]), is_sample: true }))
  expect tab.is_visible("Replace mine") and not tab.is_visible("Merge into mine")
}

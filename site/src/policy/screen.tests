import test_tabs { BrowserTab, css, role, wait }
import ../pages {
  figures, has_notice, log, open_with, save_from_another_tab, stored, table_rows, weekday_team,
}
import ../rules/diary { Diary }
import ../rules/fixtures { date, team, two_earnings, woken }

with test_tabs

const first_night_field = "First night under this policy"

fn open_policy() -> BrowserTab {
  open_with(
    team([("2027-02-20", woken("05:00", 45)), ("2027-02-21", woken("05:00", 45))]),
    "/policy",
  )
}

fn figures_on(tab: BrowserTab, night: Str) -> List<Text> {
  tab.visit("/?night={night}")
  figures(tab)
}

test "every term reaches the example, and nothing is saved until it's asked for" {
  tab = open_policy()
  terms = [
    ("Bedtime", "10pm"),
    ("Getting up", "6"),
    ("Time to fall asleep again", "10"),
    ("Shortest real sleep", "35"),
    ("Usual start", "830"),
    ("Latest start", "12"),
    ("Unbroken rest needed", "6h"),
    ("Share of lost rest", "150"),
    ("Least time off", "1h"),
    ("Round up to", "20"),
  ]

  for (label, text) in terms { tab.type(label, text) }
  tab.press("tab")

  // The rest is 22:00–02:10, 03:05–03:40 and 03:55–06:00, and the longest is 1h 50m short.
  expect figures(tab) == ["Start work at 10:30", "4h 10m", "1h 10m", "2h"]
  expect tab.value("Bedtime") == "22:00" and tab.value("Share of lost rest") == "150%"
  expect figures_on(tab, "2027-02-20") == ["Start work at 10:00", "6h", "1h", "1h"]
}

test "the first policy is for every night, and a later one leaves earlier nights alone" {
  tab = open_policy()
  tab.type("Share of lost rest", "200")
  tab.click("Save for every night")
  tab.type("Share of lost rest", "50")
  tab.type(first_night_field, "2027-02-21")
  tab.click("Save from this night on")
  expect figures_on(tab, "2027-02-20")[3] == "2h"
  expect figures_on(tab, "2027-02-21")[3] == "30m"
}

test "a policy that would discard later ones says so first" {
  var diary = team()
  for from in ["2027-02-20", "2027-05-01"] { diary.set_policy(date(from), standard) }
  tab = open_with(diary, "/policy")
  expect tab.count(css(".alert")) == 0
  tab.type(first_night_field, "2027-03-01")
  expect tab.texts(css(".alert")) == ["This discards the terms from May 1, 2027."]
  tab.click("Apply it to every night, even those that have passed")
  expect tab.texts(css(".alert")) == ["This discards the terms from Feb 20, 2027 and May 1, 2027."]
  tab.click("Save for every night")
  expect tab.is_visible("Discard the terms from Feb 20, 2027 and May 1, 2027?")
}

fn open_april_terms() -> BrowserTab {
  var diary = weekday_team([], policy: standard)
  diary.set_policy(date("2027-04-01"), Policy { ..standard, time_off_percent: 50 })
  tab = open_with(diary, "/policy")
  tab.resize(1280, 720)
  tab
}

// The first date, the bedtime and the share of each policy that's saved.
fn saved_terms(tab: BrowserTab) -> List<Text> {
  stored(tab).policies.by_date.map(it => {
    "{it.from} {it.value.hours.bedtime} {it.value.time_off_percent}%"
  })
}

fn earned_tonight(tab: BrowserTab) -> Text {
  wait(24h)
  tab.visit("/?night=2027-03-01")
  log(tab, "02:00", "100", "Disk full")
  figures(tab)[3]
}

test "terms that begin after today keep their date when they're changed" {
  tab = open_april_terms()
  expect tab.value(first_night_field) == "2027-04-01"
  tab.type("Bedtime", "22:30")
  tab.press("enter")
  expect tab.count(css("dialog[open]")) == 0
  expect saved_terms(tab) == ["2000-01-01 23:00 100%", "2027-04-01 22:30 50%"]
  expect earned_tonight(tab) == "2h"
}

test "a policy that would discard later terms asks first, by Enter or by the button" {
  tab = open_april_terms()
  tab.type(first_night_field, "2027-03-01")
  tab.type("Bedtime", "22:30")
  is_by_enter = each(true, false)
  for answer in ["Cancel", "Discard and save"] {
    expect saved_terms(tab) == ["2000-01-01 23:00 100%", "2027-04-01 23:00 50%"]
    expect (tab.value("Bedtime"), tab.value(first_night_field)) == ("22:30", "2027-03-01")
    if is_by_enter {
      tab.press_in("Bedtime", "enter")
    } else {
      tab.click("Save from this night on")
    }

    expect tab.has_text(css("dialog[open]"), "Discard the terms from Apr 1, 2027?")
    box = tab.bounding_box(css("dialog[open]"))
    expect 0.0 <= box.y and box.y + box.height <= 720.0
    tab.click(answer)
  }

  expect saved_terms(tab) == ["2000-01-01 23:00 100%", "2027-03-01 22:30 50%"]
  expect earned_tonight(tab) == "1h"
}

test "the date is as wide on any phone as it is on a desktop" {
  tab = open_april_terms()
  needed = tab.bounding_box(first_night_field).width
  for width in 320..=720 by 20 {
    tab.resize(width, 700)
    expect tab.bounding_box(first_night_field).width >= needed
  }
}

test "a yes doesn't discard terms that another tab has saved since the question" {
  tab = open_april_terms()
  tab.type(first_night_field, "2027-03-01")
  tab.click("Save from this night on")
  var other = stored(tab)
  other.set_policy(date("2027-05-01"), standard)
  save_from_another_tab(tab, other, is_heard: each(false, true))
  tab.click("Discard and save")
  expect stored(tab) == other
  expect tab.is_visible("Another tab has just changed the terms, so these weren't saved.")
}

test "a yes about the sample's terms doesn't reach a diary that has taken its place" {
  real = stored(open_april_terms())
  tab = open_with(Diary { ..real, is_sample: true }, "/policy")
  tab.type(first_night_field, "2027-03-01")
  tab.click("Save from this night on")
  save_from_another_tab(tab, real)
  tab.click("Discard and save")
  expect stored(tab) == real
  expect tab.is_visible("Another tab has just changed the terms, so these weren't saved.")
}

test "a policy that makes no sense isn't saved, and the field says why" {
  tab = open_policy()
  mistakes = [
    ("Unbroken rest needed", "9h", "That's longer than the whole night."),
    ("Usual start", "6", "Work can't start before getting up."),
    ("Bedtime", "", "This has to be a time, such as 23:00."),
  ]

  for (label, text, message) in mistakes {
    tab.type(label, text)
    tab.click("Save for every night")
    expect tab.texts(role(:alert)) == [message] and tab.is_focused(label)
  }

  tab.reload()
  expect tab.value("Unbroken rest needed") == "5h"
}

test "hours that can't go together aren't saved, and the field says why" {
  (label, text, message) = each(
    ("Getting up", "12:01", "A night has to end by 12:00."),
    (
      "Bedtime",
      "11:00",
      "This has to be at least 4h before getting up. Is it on the 24-hour clock?",
    ),
    ("Latest start", "08:59", "This can't be before the usual start."),
  )

  tab = open_policy()
  tab.type(label, text)
  tab.click("Save for every night")
  expect tab.texts(role(:alert)) == [message] and tab.is_focused(label)
  expect saved_terms(tab).is_empty()
}

test "the policy is only said to be saved when it is" {
  tab = open_policy()
  tab.set_storage_full(true)
  tab.click("Save for every night")
  expect has_notice(tab)
  expect not tab.is_visible("The policy is saved.")

  tab.set_storage_full(false)
  tab.click("Save from this night on")
  expect tab.is_visible("The policy is saved.")
}

test "the working week is saved from its date, and the example still ends on a working day" {
  tab = open_policy()
  for day in ["Sat", "Sun"] { tab.click(day) }
  tab.type("Length of a working day", "7:30")
  tab.type("Lapses after", "730")
  expect figures(tab) == ["Start work at 11:00", "3h 10m", "1h 50m", "2h"]
  tab.click("Apply it to every night, even those that have passed")
  tab.type(first_night_field, "2027-02-20")
  tab.click("Save from this night on")

  tab.reload()
  expect ["Fri", "Sat", "Sun"].map(day => tab.is_checked(day)) == [true, false, false]
  expect (tab.value("Length of a working day"), tab.value("Lapses after")) == ("7h 30m", "730 days")
  expect figures_on(tab, "2027-02-19")[0] == "Start work at 09:00"
  expect figures_on(tab, "2027-02-20") == ["Sunday is not a working day", "6h", "1h", "2h"]
}

test "a working week or a lapse that's out of range isn't saved" {
  tab = open_policy()
  lapse = "This has to be from 1 to 730 days, or “never”."
  for (label, text, message) in [
    ("Lapses after", "0", lapse),
    ("Lapses after", "731 days", lapse),
    ("Lapses after", "3 months", lapse),
    ("Length of a working day", "59m", "This has to be from 1h to 12h."),
    ("Length of a working day", "12h 1m", "This has to be from 1h to 12h."),
  ] {
    tab.type(label, text)
    tab.click("Save for every night")
    expect tab.texts(role(:alert)) == [message] and tab.is_focused(label)
  }

  for day in Weekday.all { tab.click(day.label) }
  tab.click("Save for every night")
  expect tab.texts(role(:alert)) == ["Choose at least one working day."] and tab.is_focused("Mon")
}

test "the most saved up is from 1h to 400h or has no limit, and is kept after a reload" {
  tab = open_policy()
  expect tab.value("Most saved up") == "no limit"
  for text in ["59m", "401h", "400h 1m", "lots", ""] {
    tab.type("Most saved up", text)
    tab.click("Save for every night")
    expect tab.texts(role(:alert)) == ["This has to be from 1h to 400h, or “no limit”."]
    expect tab.is_focused("Most saved up")
  }

  for (text, shown) in [
    ("1h", "1h"), (" No limit ", "no limit"), ("400h", "400h"), ("no limit", "no limit"),
  ] {
    tab.type("Most saved up", text)
    tab.click(css(".scope button"))
    tab.reload()
    expect tab.value("Most saved up") == shown
  }
}

test "a limit on what's saved up applies from its own night" {
  tab = open_with(two_earnings([]), "/policy")
  tab.type("Most saved up", "1h")
  tab.type(first_night_field, "2027-02-23")
  tab.click("Save from this night on")
  tab.visit("/time-off")
  expect table_rows(tab)[0] == "Ana | 3h | 0m | 1h | 2h | 0m | Nothing"
}

test "the form follows another tab that changed only the working days" {
  tab = open_with(weekday_team([], policy: standard), "/policy")
  expect tab.is_checked("Sat")
  save_from_another_tab(tab, weekday_team([]))
  expect not tab.is_checked("Sat")
}

import test_tabs { BrowserTab, css, role }
import ../pages {
  begin_record, open_statement, open_with, save_from_another_tab, stored, table_rows, totals,
}
import ../rules/diary { Diary }
import ../rules/fixtures { off, team, two_earnings }
import ../rules/renaming { rename_person }

with test_tabs

fn warnings(tab: BrowserTab) -> List<Text> { tab.texts(css("dialog .warning")) }

test "time off can be taken and booked, and is still there after a reload" {
  tab = open_with(two_earnings([]), "/time-off")
  for (on, length) in [("2027-02-25", "90"), ("2027-03-03", "1h")] {
    begin_record(tab, "Ana", on, length)
    expect warnings(tab).is_empty()
    tab.click("Save")
  }

  tab.reload()
  expect table_rows(tab)[0] == "Ana | 3h | 1h 30m | 0m | 1h 30m | 1h | Nothing"
}

test "an edit that overdraws the balance on its date warns, and is allowed" {
  tab = open_statement(two_earnings([off("2027-02-25", 90)], lapses_after: 7))
  tab.click("Edit 1h 30m on Feb 25, 2027")
  expect warnings(tab).is_empty()
  tab.type(css("#record-date"), "2027-02-26")
  tab.type("Note", " Moved ")
  expect warnings(tab) == ["This leaves Ana overdrawn by 30m on that date. You can still save it."]
  tab.click("Save")
  expect totals(tab) == "3h | 1h 30m | 2h | 30m overdrawn | 0m | Nothing"
  expect tab.texts(css(".what"))[0] == "Taken: Moved"
}

test "the warning goes by the record's own date, when that morning's earning can be taken" {
  tab = open_statement(two_earnings([], lapses_after: 7))
  begin_record(tab, "Ana", "2027-02-18", "2h")
  expect warnings(tab).is_empty()
  tab.type(css("#record-date"), "2027-02-17")
  tab.type("Length", "150m")
  expect warnings(tab)
    == ["This leaves Ana overdrawn by 2h 30m on that date. You can still save it."]
  tab.click("Save")
  expect totals(tab) == "3h | 2h 30m | 0m | 30m | 0m | 30m, last day Mar 3, 2027"
}

test "the warning allows for what lapsed over the limit" {
  tab = open_statement(two_earnings([], most_saved: 150))
  begin_record(tab, "Ana", "2027-02-25", "3h")
  expect warnings(tab) == ["This leaves Ana overdrawn by 30m on that date. You can still save it."]
}

const over_a_day = "One person can't have more than a working day (8h) off in all on one date."

test "the form says why a record is refused" {
  tab = open_statement(two_earnings([off("2027-02-25", 300), off("2027-02-25", 180)]))
  for (person, on, length, message) in [
    ("Choose someone…", "2027-02-26", "1h", "Choose someone who's in the diary."),
    ("Ana", "2027-02-27", "1h", "Saturday, Feb 27, 2027 isn't a working day."),
    ("Ana", "2027-02-26", "0", "Give a length from 1m to a working day, such as 90m or 1h 30m."),
    ("Ana", "2027-02-25", "1m", over_a_day),
  ] {
    begin_record(tab, person, on, length)
    tab.click("Save")
    expect tab.texts(role(:alert)) == [message]
    tab.click("Cancel")
  }

  expect totals(tab) == "3h | 8h | 0m | 5h overdrawn | 0m | Nothing"
}

test "a record is refused if another tab has only just filled its date, or renamed its person" {
  var renamed = two_earnings([])
  expect rename_person(edit renamed, "Ana", "Anna")
  (other, message) = each(
    (two_earnings([off("2027-02-25", 480)]), over_a_day),
    (renamed, "Choose someone who's in the diary."),
  )

  tab = open_statement(two_earnings([]))
  begin_record(tab, "Ana", "2027-02-25", "1h")
  save_from_another_tab(tab, other, is_heard: false)
  tab.click("Save")
  expect tab.texts(role(:alert)) == [message]
  expect stored(tab) == other
}

test "removing a record asks first, and leaves the others" {
  tab = open_statement(two_earnings([off("2027-02-25", 90), off("2027-02-25", 15)]))
  for (answer, taken) in [("Cancel", "1h 45m"), ("Remove it", "15m")] {
    tab.click("Remove 1h 30m on Feb 25, 2027")
    tab.click(answer)
    expect tab.texts(css(".totals dd"))[1] == taken
  }
}

test "a yes to removing the sample's record doesn't reach a diary that has taken its place" {
  real = Diary { ..team(), time_off: [off("2027-03-05", 60)] }
  tab = open_statement(Diary { ..real, is_sample: true })
  tab.click("Remove 1h on Mar 5, 2027")
  save_from_another_tab(tab, real)
  tab.click("Remove it")
  expect tab.count(css(".toast")) == 0 and stored(tab) == real
  expect totals(tab) == "0m | 0m | 0m | 0m | 1h | Nothing"
}

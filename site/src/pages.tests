// What the page tests share. Their clock starts at 09:00 UTC on Monday, March 1, 2027.
import json
import test_tabs { BrowserTab, css, open_blank_tab }
import ./rules/diary { Diary, earliest_date }
import ./rules/fixtures { date, weekdays }
import ./rules/night { Interruption }
import ./rules/policy { Policy }
import ./rules/rota { Rota }

// In February, Ana has the 17th, 18th, 23rd and 24th, Ben the 19th, 20th, 25th and 26th, and Cy the
// 21st, 22nd, 27th and 28th, which is last night.
pub fn team(logged: [(Str, Interruption)] = []) -> Diary {
  var diary = Diary("UTC", date("2027-02-17"), Rota { order: ["Ana", "Ben", "Cy"], nights_each: 2 })
  for (night, interruption) in logged { diary.add(date(night), interruption) }
  diary
}

pub fn weekday_team(logged: [(Str, Interruption)], policy: Policy = weekdays) -> Diary {
  var diary = team(logged)
  diary.set_policy(earliest_date, policy)
  diary
}

pub fn last_night(interruptions: [Interruption]) -> Diary {
  team(interruptions.map(it => ("2027-02-28", it)))
}

pub fn open_with(diary: Diary, address: Str = "/") -> BrowserTab {
  tab = open_blank_tab()
  tab.visit("/")
  tab.store(:unsent, "diary", json.encode(diary))
  tab.visit(address)
  tab
}

pub fn stored(tab: BrowserTab) -> Diary { json.decode<Diary>(tab.stored(:unsent, "diary") else "") }

pub fn log(tab: BrowserTab, at: Str, minutes: Str, cause: Str) {
  tab.type("Woken at", at)
  tab.type("Minutes it took", minutes)
  tab.type("Woken by", cause)
  tab.click("Log it")
}

// Reads each row of the screen's table, without its avatar, its badge or its button.
pub fn table_rows(tab: BrowserTab) -> List<Text> {
  List.filled_by(tab.count(css("tbody .named")), i => {
    row = "tbody tr:nth-child({i + 1} of :has(.named))"
    tab.texts(css("{row} .named b, {row} td:not(:first-child, :has(button))")).join(" | ")
  })
}

pub fn open_statement(diary: Diary) -> BrowserTab {
  open_with(diary, "/time-off/statement?person=Ana")
}

// Earned, taken, lapsed, the balance, booked, and what's next to lapse.
pub fn totals(tab: BrowserTab) -> Text { tab.texts(css(".totals dd")).join(" | ") }

pub fn begin_record(tab: BrowserTab, person: Str, on: Str, length: Str) {
  tab.click("Record time off")
  tab.type("Who", person)
  tab.type(css("#record-date"), on)
  tab.type("Length", length)
}

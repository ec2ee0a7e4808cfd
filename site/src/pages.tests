// What the page tests share. Their clock starts at 09:00 UTC on Monday, March 1, 2027.
import json
import test_tabs { BrowserTab, css, open_blank_tab }
import ./rules/diary { Diary, earliest_date }
import ./rules/fixtures { team, weekdays }
import ./rules/night { Interruption }
import ./rules/policy { Policy }

// It's typed again here, so that the tests notice if the page stops finding what people have saved.
const storage_key = "diary"

pub fn weekday_team(logged: [(Str, Interruption)], policy: Policy = weekdays) -> Diary {
  var diary = team(logged)
  diary.set_policy(earliest_date, policy)
  diary
}

pub fn last_night(interruptions: [Interruption]) -> Diary {
  team(interruptions.map(it => ("2027-02-28", it)))
}

pub fn open_with(diary: Diary, address: Str = "/") -> BrowserTab {
  tab = open_blank_tab()
  tab.visit("/")
  store_text(tab, json.encode(diary))
  tab.visit(address)
  tab
}

pub fn stored(tab: BrowserTab) -> Diary {
  json.decode<Diary>(tab.stored(:unsent, storage_key) else "")
}

pub fn store_text(tab: BrowserTab, text: Str?) { tab.store(:unsent, storage_key, text) }

// A tab that's frozen doesn't hear of the save, and only finds it when it next makes a change.
pub fn save_from_another_tab(tab: BrowserTab, diary: Diary, is_heard: Bool = true) {
  tab.store(:unsent, storage_key, json.encode(diary), is_heard: is_heard)
}

// The tab has to be on Team.
pub fn open_file(tab: BrowserTab, text: Str) {
  tab.add_file("diary.json", "application/json", text.bytes)
  tab.type(css("input[type=file]"), "diary.json")
}

// Goes to a night, and reads who has it, as in "Cy on call" or "Ben covering for Cy".
pub fn cover_on(tab: BrowserTab, night: Str) -> Text {
  tab.visit("/?night={night}")
  shown = tab.texts(css(".cover b, .cover small"))
  if shown.is_empty() { "nobody" } else { shown.join(" ") }
}

// The verdict, the longest rest, the rest lost and the time off earned.
pub fn figures(tab: BrowserTab) -> List<Text> { tab.texts(css(".start h2, .figures dd")) }

pub fn begin_entry(tab: BrowserTab, at: Str, minutes: Str, cause: Str) {
  tab.type("Woken at", at)
  tab.type("Minutes it took", minutes)
  tab.type("Woken by", cause)
}

pub fn log(tab: BrowserTab, at: Str, minutes: Str, cause: Str) {
  begin_entry(tab, at, minutes, cause)
  tab.click("Log it")
}

pub fn has_notice(tab: BrowserTab) -> Bool {
  tab.has_text(css("body"), "Your changes couldn't be saved on this device.")
}

// Reads each row of the screen's table, without its avatar, its badge or its button.
pub fn table_rows(tab: BrowserTab) -> List<Text> {
  List.filled_by(tab.count(css("tbody .named")), i => {
    row = "tbody tr:nth-child({i + 1} of :has(.named))"
    tab.texts(css("{row} .named b, {row} td:not(:first-child, :has(button))")).join(" | ")
  })
}

// Goes to Time off, and reads each person's balance, in alphabetical order.
pub fn balances(tab: BrowserTab) -> List<Text> {
  tab.visit("/time-off")
  table_rows(tab).map(row => "{row.split_text(" | ").list()[4]}")
}

// Goes to last night, and reads its person, its verdict and the cause of each interruption.
pub fn last_night_shown(tab: BrowserTab) -> List<Text> {
  tab.visit("/")
  tab.texts(css(".cover b, .interruptions b, .start h2"))
}

pub fn open_statement(diary: Diary) -> BrowserTab {
  open_with(diary, "/time-off/statement?person=Ana")
}

// Earned, taken, lapsed, the balance, booked, and what's next to lapse.
pub fn totals(tab: BrowserTab) -> Text { tab.texts(css(".totals dd")).join(" | ") }

pub fn begin_record(tab: BrowserTab, person: Str, on: Str, length: Str) {
  tab.click("Record time off")
  tab.type("Who", person)
  tab.type(css("#record-date"), on)
  tab.type("Length", length)
}

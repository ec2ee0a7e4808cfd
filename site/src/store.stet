// The diary that's saved in this browser. Other files change it only through the functions here.
import json
import storage
import time { Date }
import widgets/toasts
import ./dropped { report_dropped }
import ./local_time
import ./rules/backlog { Backlog }
import ./rules/balance
import ./rules/changes { Change, Refused }
import ./rules/diary { Diary }
import ./rules/merge/merge { MergePlan }
import ./rules/ledger { Statement }
import ./rules/name { Name }
import ./rules/night { Interruption, Night }
import ./rules/policy { Policy }
import ./rules/rest { Sleep }
import ./rules/rota { Rota }
import ./rules/sample { sample_diary }
import ./rules/swap { Swap }
import ./rules/time_off { TimeOff }

const storage_key = "diary"

live sample = sample_diary(local_time.device_zone(), local_time.last_night)

// In this area a save outlasts a crash of the browser. The slot's own notice wouldn't come back
// once it was dismissed, so the layout draws one.
live saved = storage.slot(storage_key, @sample, area: :unsent, shows_notice: false)

// Once a save has failed, the slot neither takes another tab's diary nor makes a change over it. So
// this stands in for it, until a save works.
var backlog: Backlog? = none
live other_tabs = storage.watch(storage_key, on.outside_change: follow_other_tab())

pub live diary: Diary = @backlog?.shown else @saved.value
pub live is_unreadable = @saved.is_unreadable
pub live people = @diary.people()
pub live causes = @diary.causes()

live logged_clocks =
  Map.of(@diary.log.keys(), date => (date, local_time.clocks_on(date, @diary.zone)))

pub fn night_on(date: Date) -> Night { @diary.night(date, local_time.clocks_on(date, @diary.zone)) }

pub fn sleep_after(date: Date) -> Sleep { night_on(local_time.shifted(date, 1)).sleep() }

pub fn nights_on(dates: [Date]) -> List<Night> {
  @diary.nights(dates, Map.of(dates, date => (date, local_time.clocks_on(date, @diary.zone))))
}

pub fn statement_of(person: Name) -> Statement {
  balance.ledger_of(@diary, person, @logged_clocks).statement(local_time.today)
}

pub fn balance_with(record: TimeOff) -> Int {
  balance.balance_with(@diary, record, local_time.today, @logged_clocks)
}

// A change that couldn't be saved still shows, under a notice that says so.
pub fn is_saved() -> Bool { @backlog?.changes.is_empty() else true }

// Call it just after the change that it's about.
pub fn announce(message: Str) {
  if is_saved() { toasts.show(message, kind: :success) }
}

fn attempt(change: Change) -> Refused? {
  (if @backlog is none { save(change) } else { save_with_backlog(change) }) catch refused {
    return refused
  }

  none
}

fn save(change: Change) {
  before = @saved.change(it => {
    found = copy it
    change.apply(edit it)
    found
  })

  if @saved.has_failed {
    var unsaved = Backlog(before)
    unsaved.add(change)
    @backlog = unsaved
  }
}

fn save_with_backlog(change: Change) {
  follow_other_tab()
  if edit @backlog is some(unsaved) { unsaved.add(change) }
  @saved.set(@diary)
  if not @saved.has_failed { @backlog = none }
}

// This doesn't save, since two tabs that heard the same save would both write at once, and one's
// changes would be lost.
fn follow_other_tab() {
  var unsaved = @backlog else return
  newest = json.try_decode<Diary>(saved_text()) else return
  if newest == unsaved.saved { return }
  report_dropped(unsaved.move_onto(newest))
  @backlog = unsaved
}

pub fn save_interruption(date: Date, interruption: Interruption) {
  _ = attempt(:save_interruption(date, interruption))
}

pub fn remove_interruption(date: Date, id: Str) { _ = attempt(:remove_interruption(date, id)) }

pub fn save_time_off(record: TimeOff) {
  if attempt(:save_time_off(record, local_time.today)) is some(:record(why)) { fail why }
}

pub fn remove_time_off(id: Str) { _ = attempt(:remove_time_off(id)) }

pub fn swap(agreed: Swap) { _ = attempt(:swap(agreed)) }

// Returns false if another tab has started a real diary meanwhile, and that one is kept.
pub fn replace_sample(own: Diary) -> Bool { attempt(:replace_sample(own)) is none }

pub fn set_policy(from: Date, policy: Policy, agreed: List<Date>) -> Bool {
  attempt(:set_policy(from, policy, agreed)) is none
}

pub fn set_rota(from: Date, rota: Rota) { _ = attempt(:set_rota(from, rota)) }

pub fn move_first_night(first: Date) {
  if attempt(:move_first_night(first)) is some(:first_night(why)) { fail why }
}

pub fn rename_person(from: Name, to: Name) -> Bool { attempt(:rename_person(from, to)) is none }

pub fn rename_cause(from: Name, to: Name) { _ = attempt(:rename_cause(from, to)) }

pub fn merge(plan: MergePlan) -> Bool { attempt(:merge(plan)) is none }

pub fn replace(other: Diary) { _ = attempt(:replace(other)) }

pub fn erase() { replace(@sample) }

pub fn saved_text() -> Text { Storage.get(:unsent, storage_key) else "" }

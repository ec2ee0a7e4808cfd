// The diary that's saved in this browser. Other files change it only through the functions here.
import json
import storage
import time { Date }
import widgets/toasts
import ./dropped { report_dropped }
import ./local_time
import ./rules/backlog { Backlog }
import ./rules/balance
import ./rules/changes { Change, Refused }
import ./rules/diary { Diary }
import ./rules/ledger { Statement }
import ./rules/merge/merge { MergePlan }
import ./rules/name { Name }
import ./rules/night { Interruption, Night }
import ./rules/policy { Policy }
import ./rules/rest { Sleep }
import ./rules/rota { Rota }
import ./rules/sample { sample_diary }
import ./rules/swap { Swap }
import ./rules/time_off { TimeOff }

const storage_key = "diary"

live sample = sample_diary(local_time.device_zone(), local_time.last_night)

// In this area a save outlasts a crash of the browser. The slot's own notice wouldn't come back
// once it was dismissed, so the layout draws one.
live saved = storage.slot(storage_key, @sample, area: :unsent, shows_notice: false)

// Once a save has failed, the slot neither takes another tab's diary nor makes a change over it. So
// this stands in for it, until a save works.
var backlog: Backlog? = none
live other_tabs = storage.watch(storage_key, on.outside_change: follow_other_tab())

pub live diary: Diary = @backlog?.shown else @saved.value
pub live is_unreadable = @saved.is_unreadable
pub live people = @diary.people()
pub live causes = @diary.causes()

live logged_clocks =
  Map.of(@diary.log.keys(), date => (date, local_time.clocks_on(date, @diary.zone)))

pub fn night_on(date: Date) -> Night { @diary.night(date, local_time.clocks_on(date, @diary.zone)) }

pub fn sleep_after(date: Date) -> Sleep { night_on(local_time.shifted(date, 1)).sleep() }

pub fn nights_on(dates: [Date]) -> List<Night> {
  @diary.nights(dates, Map.of(dates, date => (date, local_time.clocks_on(date, @diary.zone))))
}

pub fn statement_of(person: Name) -> Statement {
  balance.ledger_of(@diary, person, @logged_clocks).statement(local_time.today)
}

pub fn balance_with(record: TimeOff) -> Int {
  balance.balance_with(@diary, record, local_time.today, @logged_clocks)
}

// A change that couldn't be saved still shows, under a notice that says so.
pub fn is_saved() -> Bool { @backlog?.changes.is_empty() else true }

// Call it just after the change that it's about.
pub fn announce(message: Str) {
  if is_saved() { toasts.show(message, kind: :success) }
}

pub fn saved_text() -> Text { Storage.get(:unsent, storage_key) else "" }

// These changes are never refused.

pub fn save_interruption(date: Date, interruption: Interruption) {
  commit(:save_interruption(date, interruption))
}

pub fn remove_interruption(date: Date, id: Str) { commit(:remove_interruption(date, id)) }

pub fn remove_time_off(id: Str) { commit(:remove_time_off(id)) }

pub fn swap(agreed: Swap) { commit(:swap(agreed)) }

pub fn set_rota(from: Date, rota: Rota) { commit(:set_rota(from, rota)) }

pub fn rename_cause(from: Name, to: Name) { commit(:rename_cause(from, to)) }

pub fn replace(other: Diary) { commit(:replace(other)) }

pub fn erase() { replace(@sample) }

// These can be refused, each with its own case of Refused, and then nothing changes. Failing to
// save isn't a refusal: that change is made, and waits in the backlog.

pub fn save_time_off(record: TimeOff) fails Refused {
  attempt(:save_time_off(record, local_time.today))
}

pub fn set_policy(from: Date, policy: Policy, agreed: List<Date>) fails Refused {
  attempt(:set_policy(from, policy, agreed))
}

pub fn move_first_night(first: Date) fails Refused { attempt(:move_first_night(first)) }

pub fn rename_person(from: Name, to: Name) fails Refused { attempt(:rename_person(from, to)) }

pub fn merge(plan: MergePlan) fails Refused { attempt(:merge(plan)) }

pub fn replace_sample(own: Diary) fails Refused { attempt(:replace_sample(own)) }

fn commit(change: Change) {
  proved require not change.can_be_refused()

  attempt(change) catch _ { panic("this change is never refused") }
}

fn attempt(change: Change) fails Refused {
  if @backlog is none { save(change) } else { save_with_backlog(change) }
}

fn save(change: Change) fails Refused {
  // If the save fails, the backlog has to start from the diary that's in storage. That may be newer
  // than @saved.value, and only this closure is shown it, so the closure hands back a copy.
  in_storage = @saved.change(newest => {
    unchanged = copy newest
    change.apply(edit newest)
    unchanged
  })

  if @saved.has_failed {
    var unsaved = Backlog(in_storage)
    unsaved.add(change)
    @backlog = unsaved
  }
}

fn save_with_backlog(change: Change) fails Refused {
  follow_other_tab()
  if edit @backlog is some(unsaved) { unsaved.add(change) }
  @saved.set(@diary)
  if not @saved.has_failed { @backlog = none }
}

// This doesn't save, since two tabs that heard the same save would both write at once, and one's
// changes would be lost.
fn follow_other_tab() {
  var unsaved = @backlog else return
  newest = json.try_decode<Diary>(saved_text()) else return
  if newest == unsaved.saved { return }
  report_dropped(unsaved.move_onto(newest))
  @backlog = unsaved
}

// The diary that's saved in this browser. Other files change it only through the functions here.
import storage
import time { Date }
import widgets/toasts
import ./local_time
import ./rules/balance
import ./rules/diary { Diary }
import ./rules/differences { MergePlan, merge_as_shown }
import ./rules/first_night
import ./rules/ledger { Statement }
import ./rules/name { Name }
import ./rules/night { Interruption, Night }
import ./rules/policy { Policy }
import ./rules/renaming
import ./rules/rest { Sleep }
import ./rules/rota { Rota }
import ./rules/sample { sample_diary }
import ./rules/swap { Swap }
import ./rules/time_off { TimeOff }

const storage_key = "diary"

live sample = sample_diary(local_time.device_zone(), local_time.last_night)

// In this area a save outlasts a crash of the browser. The slot's own notice wouldn't come back
// once it was dismissed, so the layout draws one.
live saved = storage.slot(storage_key, @sample, area: :unsent, shows_notice: false)

pub live diary: Diary = @saved.value
pub live is_unreadable = @saved.is_unreadable
pub live people = @diary.people()
pub live causes = @diary.causes()

live logged_clocks =
  Map.of(@diary.log.keys(), date => (date, local_time.clocks_on(date, @diary.zone)))

pub fn night_on(date: Date) -> Night { @diary.night(date, local_time.clocks_on(date, @diary.zone)) }

pub fn sleep_after(date: Date) -> Sleep { night_on(local_time.shifted(date, 1)).sleep() }

pub fn nights_on(dates: [Date]) -> List<Night> {
  @diary.nights(dates, Map.of(dates, date => (date, local_time.clocks_on(date, @diary.zone))))
}

pub fn statement_of(person: Name) -> Statement {
  balance.ledger_of(@diary, person, @logged_clocks).statement(local_time.today)
}

pub fn balance_with(record: TimeOff) -> Int {
  balance.balance_with(@diary, record, local_time.today, @logged_clocks)
}

// A change that couldn't be saved still shows, under a notice that says so.
pub fn is_saved() -> Bool { not @saved.has_failed }

// Call it just after the change that it's about.
pub fn announce(change: Str) {
  if is_saved() { toasts.show(change, kind: :success) }
}

pub fn save_interruption(date: Date, interruption: Interruption) {
  @saved.change(it => it.save(date, interruption))
}

pub fn remove_interruption(date: Date, id: Str) { @saved.change(it => it.remove(date, id)) }

pub fn save_time_off(record: TimeOff) {
  today = local_time.today
  @saved.change(it => time_off.save_time_off(edit it, record, today))
}

pub fn remove_time_off(id: Str) { @saved.change(it => time_off.remove_time_off(edit it, id)) }

pub fn swap(agreed: Swap) { @saved.change(it => agreed.apply(edit it)) }

// Another tab may have started a real diary meanwhile, and that one is kept.
pub fn replace_sample(own: Diary) {
  @saved.change(it => if it.is_sample { it = copy own })
}

pub fn set_policy(from: Date, policy: Policy, agreed: List<Date>) -> Bool {
  @saved.change(it => it.set_policy_as_agreed(from, policy, agreed))
}

pub fn set_rota(from: Date, rota: Rota) { @saved.change(it => it.set_rota(from, rota)) }

pub fn move_first_night(first: Date) {
  @saved.change(it => first_night.move_first_night(edit it, first))
}

pub fn rename_person(from: Name, to: Name) -> Bool {
  @saved.change(it => renaming.rename_person(edit it, from, to))
}

pub fn rename_cause(from: Name, to: Name) {
  @saved.change(it => renaming.rename_cause(edit it, from, to))
}

pub fn merge(plan: MergePlan) -> Bool { @saved.change(it => merge_as_shown(edit it, plan)) }

pub fn replace(other: Diary) { @saved.set(other) }

pub fn erase() { @saved.set(@sample) }

pub fn saved_text() -> Text { Storage.get(:unsent, storage_key) else "" }

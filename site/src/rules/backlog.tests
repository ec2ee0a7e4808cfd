import ./changes { Refused }
import ./fixtures { date, off, two_earnings, weekdays, woken }
import ./merge/merge { MergePlan, differences }
import ./name { Name }
import ./night { Interruption }
import ./policy { Policy }
import ./rota { Rota }
import ./swap { Swap }
import ./time_off { TimeOff }

const today = date("2027-03-01")
const logged_on = date("2027-02-17")
const entry = woken("02:00", 100)
const record = off("2027-02-25", 90)
const start = two_earnings([record])
const sample = Diary { ..start, is_sample: true }

fn policy(from: Str, time_off_percent: u8) -> Change {
  :set_policy(date(from), Policy { ..weekdays, time_off_percent }, [])
}

fn rota(from: Str, first: Name) -> Change {
  :set_rota(date(from), Rota { order: [first, "Cy"], nights_each: 1 })
}

fn swap(on: Str, taker: Name) -> Change {
  :swap(Swap { giver: none, taker, given: [date(on)], returned: [] })
}

fn edit_entry(note: Str) -> Change {
  :save_interruption(logged_on, Interruption { ..entry, note })
}

fn edit_record(note: Str) -> Change { :save_time_off(TimeOff { ..record, note }, today) }

fn log(on: Str) -> Change { :save_interruption(date(on), woken("05:00", 5)) }

// The file gives February 28 to Ben.
fn merge() -> Change {
  theirs = after([swap("2027-02-28", "Ben")])
  :merge(MergePlan { theirs, shown: differences(start, theirs) })
}

fn after(changes: [Change], from: Diary = start) -> Diary {
  var diary = copy from
  for change in changes {
    change.apply(edit diary) catch _ { panic("it was refused") }
  }

  diary
}

// Gives what's shown, and what was dropped.
fn outcome(mine: [Change], saved: [Change], from: Diary = start) -> (Diary, List<Change>) {
  var backlog = Backlog(from)
  for change in mine { backlog.add(change) }
  dropped = backlog.move_onto(after(saved, from))
  (backlog.shown, dropped)
}

test "an unsaved change that clashes is dropped, and what was saved stays whole" {
  clashing: List<(Change, Change)> = [
    (edit_entry("Mine"), edit_entry("Saved")),
    (edit_entry("Mine"), :remove_interruption(logged_on, entry.id)),
    (:remove_interruption(logged_on, entry.id), edit_entry("Saved")),
    (edit_record("Mine"), :remove_time_off(record.id)),
    (:remove_time_off(record.id), edit_record("Saved")),
    (:save_time_off(off("2027-02-26", 300), today), :save_time_off(off("2027-02-26", 200), today)),
    (swap("2027-02-28", "Ben"), swap("2027-02-28", "Ana")),
    (swap("2027-02-28", "Ben"), :rename_person("Ben", "Benji")),
    (policy("2027-03-01", 50), policy("2027-03-01", 200)),
    (policy("2027-03-01", 50), policy("2027-04-01", 200)),
    (rota("2027-03-01", "Ana"), rota("2027-04-01", "Ben")),
    (rota("2027-03-01", "Ben"), :rename_person("Ben", "Benji")),
    (:rename_person("Ben", "Dee"), swap("2027-02-28", "Dee")),
    (:rename_cause("Disk full", "Disk"), :rename_cause("Disk full", "Full")),
    (merge(), swap("2027-02-28", "Ana")),
    (merge(), rota("2027-02-28", "Ana")),
    (merge(), :remove_interruption(logged_on, entry.id)),
    (merge(), :remove_time_off(record.id)),
    (merge(), :rename_person("Ana", "Anna")),
    (:replace(sample), log("2027-02-28")),
    (log("2027-02-28"), :replace(sample)),
    (log("2027-02-28"), :replace(Diary { ..start, zone: "Asia/Tokyo" })),
  ]

  for (mine, saved) in clashing { expect outcome([mine], [saved]) == (after([saved]), [mine]) }
}

test "each change that's refused says why" {
  refused: List<(Change, Refused)> = [
    (:save_time_off(off("2027-02-27", 60), today), :bad_record(:not_a_working_day)),
    (policy("1999-12-31", 50), :later_terms),
    (:move_first_night(today), :interrupted(logged_on)),
    (:rename_person("Ana", "Ben"), :rota_mates),
    (:merge(MergePlan { theirs: after([edit_entry("Theirs")]) }), :list_out_of_date),
    (:replace_sample(start), :already_started),
  ]

  for (change, why) in refused { expect refusal_of(change) == why }
}

fn refusal_of(change: Change) -> Refused? {
  var backlog = Backlog(start)
  backlog.add(change) catch why { return why }
  none
}

test "an entry and a later first night can't both be kept, whichever was saved" {
  empty = Diary { ..start, log: Map() }
  (entered, moved) = (log("2027-02-18"), Change.move_first_night(date("2027-02-20")))
  for (mine, saved) in [(entered, moved), (moved, entered), (moved, rota("2027-02-01", "Ana"))] {
    expect outcome([mine], [saved], empty) == (after([saved], empty), [mine])
  }
}

test "changes to different things are all kept, whichever was saved" {
  apart: List<Change> = [
    edit_entry("Edited"),
    log("2027-02-17"),
    log("2027-02-27"),
    edit_record("Edited"),
    :save_time_off(off("2027-02-26", 30), today),
    swap("2027-02-27", "Ana"),
    policy("2027-04-01", 50),
    rota("2027-04-01", "Ana"),
    :rename_person("Ben", "Benji"),
  ]

  for mine in apart {
    for saved in apart.filter(it => it != mine) {
      expect outcome([mine], [saved]) == (after([saved, mine]), [])
    }
  }
}

test "a change that's dropped takes along just those that were built on it" {
  (first, second, other) = (edit_entry("First"), edit_entry("Second"), log("2027-02-28"))
  saved = edit_entry("Saved")
  expect outcome([first, other, second], [saved]) == (after([saved, other]), [first, second])
  expect outcome([first, second], [other]) == (after([other, second]), [])
}

test "a diary that was started outlasts a change to the sample, and never gets the sample's" {
  (begun, entered) = (Change.replace_sample(start), log("2027-02-28"))
  expect outcome([begun, entered], [edit_entry("Saved")], sample) == (after([entered]), [])
  expect outcome([entered], [begun], sample) == (start, [entered])
}

// What each change to a diary does to the figures of its nights.
import time { Date }
import ../clock { ClockChange }
import ../diary { Diary }
import ../name { Name }
import ../night { Interruption, Night }
import ../policy { Policy }
import ../renaming { rename_cause, rename_person }
import ./owing_recovery { adding_never_helps, is_no_better }

// A claim can't call a function that edits, so these four give the diary that one would leave.
pub fn after_saving(diary: Diary, date: Date, interruption: Interruption) -> Diary {
  var changed = copy diary
  changed.save(date, interruption)
  changed
}

fn after_new_policy(diary: Diary, from: Date, policy: Policy) -> Diary {
  var changed = copy diary
  changed.set_policy(from, policy)
  changed
}

fn after_renaming_person(diary: Diary, from: Name, to: Name) -> Diary {
  var changed = copy diary
  _ = rename_person(edit changed, from, to)
  changed
}

fn after_renaming_cause(diary: Diary, from: Name, to: Name) -> Diary {
  var changed = copy diary
  rename_cause(edit changed, from, to)
  changed
}

// Saving a new interruption makes no night any better, on that date or on another.
pub proof fn adding_to_diary_never_helps(
  diary: Diary,
  date: Date,
  interruption: Interruption,
  any_date: Date,
  clocks: ClockChange,
) {
  require diary.interruptions_on(date).all(logged => logged.id != interruption.id)

  spec before = diary.night(any_date, clocks)
  spec after = after_saving(diary, date, interruption).night(any_date, clocks)
  claim is_no_better(after.assess(), before.assess())

  adding_never_helps(before, after)
}

// A new policy reaches every night from its date on, and leaves each earlier one just as it was.
pub proof fn new_policy_spares_earlier_nights(
  diary: Diary,
  from: Date,
  policy: Policy,
  dates: [Date],
  clock_changes: Map<Date, ClockChange>,
) {
  spec after = after_new_policy(diary, from, policy).nights(dates, clock_changes)
  claim every i, night in diary.nights(dates, clock_changes) {
    after[i] == if night.date < from { night } else { Night { ..night, policy } }
  }
}

pub proof fn renaming_a_person_keeps_the_figures(
  diary: Diary,
  from: Name,
  to: Name,
  date: Date,
  clocks: ClockChange,
) {
  spec after = after_renaming_person(diary, from, to).night(date, clocks)
  claim after.assess() == diary.night(date, clocks).assess()
}

pub proof fn renaming_a_cause_keeps_the_figures(
  diary: Diary,
  from: Name,
  to: Name,
  date: Date,
  clocks: ClockChange,
) {
  spec after = after_renaming_cause(diary, from, to).night(date, clocks)
  claim after.assess() == diary.night(date, clocks).assess()

  prove after.incidents() == diary.night(date, clocks).incidents()
}

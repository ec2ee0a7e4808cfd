// Takes in a teammate's copy of the diary. The page calls `merge_as_shown`, and the files beside
// this one have the rules for nights, entries and records.
import time { Date }
import ../diary { Diary }
import ../name { is_spelling_of }
import ./entries {
  Chosen, EntryDifference, entry_differences, is_copy_of, is_entry_difference, is_night_merged,
  merge_log,
}
import ./nights { Handover, handovers, is_cover_merged, merge_swaps }
import ./records {
  RecordDifference, are_records_merged, is_record_difference, merge_records, record_differences,
}

// A file, with what the dialog listed and what was chosen there.
pub data MergePlan {
  theirs: Diary,
  shown: List<EntryDifference> = [],
  chosen: Chosen = Set(),
  shown_records: List<RecordDifference> = [],
  chosen_records: Set<Text> = Set(),
  shown_nights: List<Handover> = [],
  kept_nights: Set<Date> = Set(),
}

// Returns false if what was shown is out of date, as when another tab has just changed an entry.
pub fn merge_as_shown(edit diary: Diary, plan: MergePlan) -> Bool {
  claim result or identical(diary, old diary)

  // Who covered a night changes only if that night was listed, and mine wasn't kept.
  claim every date: Date {
    diary.covered_by(date) == (old diary).covered_by(date)
      or (plan.shown_nights.any(it => it.date == date) and not plan.kept_nights.has(date))
  }

  // Each night that was listed does change hands, between the two who were named, unless it's kept.
  claim not result or every it in plan.shown_nights {
    it.mine == (old diary).covered_by(it.date)
      and (plan.kept_nights.has(it.date)
        or (diary.covered_by(it.date) is some(name)
          and name != it.mine
          and is_spelling_of(name, it.theirs)))
  }

  // No differing version is dropped unannounced.
  claim every it: EntryDifference {
    if result and is_entry_difference(it, old diary, plan.theirs) { plan.shown.has(it) }
  }

  claim every it: RecordDifference {
    if result and is_record_difference(it, (old diary).time_off, plan.theirs.time_off) {
      plan.shown_records.has(it)
    }
  }

  if entry_differences(diary, plan.theirs) != plan.shown { return false }
  if record_differences(diary.time_off, plan.theirs.time_off) != plan.shown_records { return false }
  if handovers(diary, plan.theirs) != plan.shown_nights { return false }
  merge(
    edit diary,
    plan.theirs,
    chosen: plan.chosen,
    chosen_records: plan.chosen_records,
    kept_nights: plan.kept_nights,
  )
  true
}

// It adds the interruptions, swaps and records of time off that this diary lacks. Where both have
// one, this diary's stays, unless theirs was chosen. It adds no swap on a night that's kept.
pub fn merge(
  edit diary: Diary,
  theirs: Diary,
  chosen: Chosen = Set(),
  chosen_records: Set<Text> = Set(),
  kept_nights: Set<Date> = Set(),
) {
  // An entry of mine changes only where I chose theirs, and then theirs is what's left.
  claim every date: Date {
    every it in (old diary).interruptions_on(date) {
      chosen.has((date, it.id)) or diary.interruptions_on(date).has(it)
    }
  }

  claim every date: Date {
    every it in diary.interruptions_on(date) {
      if chosen.has((date, it.id))
          and theirs.interruptions_on(date).any(other => other.id == it.id) {
        any other in theirs.interruptions_on(date) { is_copy_of(it, other) }
      }
    }
  }

  claim every date: Date { is_night_merged(diary, old diary, theirs, chosen, date) }
  claim every date: Date { is_cover_merged(diary, old diary, theirs, kept_nights, date) }
  claim every date, person in (old diary).swaps { diary.swaps.get(date) == person }
  claim are_records_merged(diary.time_off, (old diary).time_off, theirs.time_off, chosen_records)
  claim identical(diary, Diary {
    ..old diary,
    log: diary.log,
    swaps: diary.swaps,
    time_off: diary.time_off,
  })

  merge_log(edit diary, theirs, chosen)
  merge_swaps(edit diary, theirs, kept_nights)
  diary.time_off = merge_records(diary.time_off, theirs.time_off, chosen_records, diary.people())
}

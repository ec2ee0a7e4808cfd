// Takes in a teammate's copy of the diary. The page calls `merge_as_shown`, and the files beside
// this one have the rules for nights, entries and records.
import time { Date }
import ../diary { Diary }
import ../name { is_spelling_of }
import ./choices { Choices, Item }
import ./entries {
  EntryDifference, entry_differences, is_copy_of, is_entry_difference, is_night_merged, merge_log,
}
import ./nights { Handover, handovers, is_cover_merged, merge_swaps }
import ./records {
  RecordDifference, are_records_merged, is_record_difference, merge_records, record_differences,
}

// All that the dialog lists for a choice.
pub data Differences {
  nights: List<Handover> = [],
  entries: List<EntryDifference> = [],
  records: List<RecordDifference> = [],
}

pub fn differences(diary: Diary, theirs: Diary) -> Differences {
  Differences {
    nights: handovers(diary, theirs),
    entries: entry_differences(diary, theirs),
    records: record_differences(diary.time_off, theirs.time_off),
  }
}

pub fn Differences.items(self) -> List<Item> {
  @nights.map(it => it.item()) + @entries.map(it => it.item()) + @records.map(it => it.item())
}

// A file, with what the dialog listed and what was chosen there.
pub data MergePlan {
  theirs: Diary,
  shown: Differences = Differences {},
  choices: Choices = Choices {},
}

// Returns false if what was shown is out of date, as when another tab has just changed an entry.
pub fn merge_as_shown(edit diary: Diary, plan: MergePlan) -> Bool {
  claim result or identical(diary, old diary)

  // Who covered a night changes only if that night was listed, and mine wasn't kept.
  claim every date: Date {
    diary.covered_by(date) == (old diary).covered_by(date)
      or (plan.shown.nights.any(it => it.date == date) and plan.choices.takes(:night(date)))
  }

  // Each night that was listed does change hands, between the two who were named, unless it's kept.
  claim not result or every it in plan.shown.nights {
    it.mine == (old diary).covered_by(it.date)
      and (not plan.choices.takes(:night(it.date))
        or (diary.covered_by(it.date) is some(name)
          and name != it.mine
          and is_spelling_of(name, it.theirs)))
  }

  // No differing version is dropped unannounced.
  claim every it: EntryDifference {
    if result and is_entry_difference(it, old diary, plan.theirs) { plan.shown.entries.has(it) }
  }

  claim every it: RecordDifference {
    if result and is_record_difference(it, (old diary).time_off, plan.theirs.time_off) {
      plan.shown.records.has(it)
    }
  }

  if differences(diary, plan.theirs) != plan.shown { return false }
  merge(edit diary, plan.theirs, choices: plan.choices)
  true
}

// It adds the interruptions, swaps and records of time off that this diary lacks. Where both have
// one, this diary's stays, unless theirs was chosen. It adds no swap on a night that's kept.
pub fn merge(edit diary: Diary, theirs: Diary, choices: Choices = Choices {}) {
  // An entry of mine changes only where I chose theirs, and then theirs is what's left.
  claim every date: Date {
    every it in (old diary).interruptions_on(date) {
      choices.takes(:entry(date, it.id)) or diary.interruptions_on(date).has(it)
    }
  }

  claim every date: Date {
    every it in diary.interruptions_on(date) {
      if choices.takes(:entry(date, it.id))
          and theirs.interruptions_on(date).any(other => other.id == it.id) {
        any other in theirs.interruptions_on(date) { is_copy_of(it, other) }
      }
    }
  }

  claim every date: Date { is_night_merged(diary, old diary, theirs, choices, date) }
  claim every date: Date { is_cover_merged(diary, old diary, theirs, choices, date) }
  claim every date, person in (old diary).swaps { diary.swaps.get(date) == person }
  claim are_records_merged(diary.time_off, (old diary).time_off, theirs.time_off, choices)
  claim identical(diary, Diary {
    ..old diary,
    log: diary.log,
    swaps: diary.swaps,
    time_off: diary.time_off,
  })

  merge_log(edit diary, theirs, choices)
  merge_swaps(edit diary, theirs, choices)
  diary.time_off = merge_records(diary.time_off, theirs.time_off, choices, diary.people())
}

// What a merge does to the figures of each night, and to whom they count for.
import time { Date }
import ../clock { ClockChange }
import ../diary { Diary }
import ../merge/choices { Choices }
import ../merge/nights { adds_interruption, dispute_on, disputes, handovers }
import ../merge/merge { merge }
import ../name { is_among }
import ./owing_recovery { adding_never_helps, is_no_better }

fn after_merging(diary: Diary, theirs: Diary, choices: Choices) -> Diary {
  var merged = copy diary
  merge(edit merged, theirs, choices: choices)
  merged
}

// A merge makes no night any better, unless it takes their version of one of that night's entries.
// That holds whichever nights are kept, and whichever records are taken.
pub proof fn merging_never_helps(
  diary: Diary,
  theirs: Diary,
  choices: Choices,
  date: Date,
  clocks: ClockChange,
) {
  require diary.interruptions_on(date).all(it => not choices.takes(:entry(date, it.id)))

  spec before = diary.night(date, clocks)
  spec after = after_merging(diary, theirs, choices).night(date, clocks)
  claim is_no_better(after.assess(), before.assess())

  adding_never_helps(before, after)
}

// A night that the file adds to either counts for the person in the file, or is disputed, so long
// as no night is kept.
pub proof fn each_miscounted_night_is_disputed(diary: Diary, theirs: Diary, date: Date) {
  spec merged = after_merging(diary, theirs, Choices {})
  spec has_grown = merged.interruptions_on(date).size > diary.interruptions_on(date).size
  spec is_miscounted = (has_grown or theirs.swaps.has(date))
    and theirs.covered_by(date) is some(person)
    and not (merged.covered_by(date) is some(name) and is_among(person, [name]))
  claim is_miscounted == disputes(diary, theirs).any(it => it.date == date)

  prove has_grown == adds_interruption(date, diary, theirs)
  prove is_miscounted == (dispute_on(date, diary, theirs) is not none)
}

// The dialog never offers a choice about a night while warning that it has to go by mine.
pub proof fn no_night_is_both_handed_over_and_disputed(diary: Diary, theirs: Diary) {
  claim every handover in handovers(diary, theirs) {
    disputes(diary, theirs).all(dispute => dispute.date != handover.date)
  }
}

// Finds where a merge would count a night for the wrong person. Only the team knows which diary is
// right, so these are shown before the merge.
import time { Date }
import ./diary { Diary }
import ./merging { merge }
import ./name { Name, is_spelling_of }

pub data Dispute { key date: Date, theirs: Name, mine: Name? }

// Lists the nights to which the file adds an interruption, or on which it has a swap, but which
// would count for someone else than the file says.
pub fn disputes(diary: Diary, theirs: Diary) -> List<Dispute> {
  claim every it in result {
    theirs.covered_by(it.date) == it.theirs and diary.covered_by(it.date) == it.mine
  }

  []
}

// A night that the file adds to either counts for the person in the file, or is disputed.
pub fn no_night_changes_hands_unannounced(
  diary: Diary,
  theirs: Diary,
  date: Date,
) -> ProofOnly<Bool> {
  claim result

  var merged = copy diary
  merge(edit merged, theirs)
  is_added_to =
    theirs.swaps.has(date) or merged.interruptions_on(date).size > diary.interruptions_on(date).size
  listed = disputes(diary, theirs)
  proof_only(
    listed.any(it => it.date == date)
      == (is_added_to
        and theirs.covered_by(date) is some(person)
        and not (merged.covered_by(date) is some(name) and is_spelling_of(name, person)))
  )
}

// Lists the people that a merge would add. Any of them may be a teammate who has been renamed.
pub fn newcomers(diary: Diary, theirs: Diary) -> List<Name> {
  claim every person: Name {
    result.has(person)
      == ((any date, taker in theirs.swaps { taker == person and not diary.swaps.has(date) })
        and not diary.people().any(known => is_spelling_of(known, person)))
  }

  []
}

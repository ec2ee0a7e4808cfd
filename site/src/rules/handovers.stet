// Finds the nights that a merge would give to someone else. A file can't show whether its swap is
// new or was called off, so these are shown before the merge.
import time { Date }
import ./diary { Diary }
import ./name { Name, is_among }

pub data Handover { key date: Date, mine: Name?, theirs: Name }

// The oldest comes first.
pub fn handovers(diary: Diary, theirs: Diary) -> List<Handover> {
  claim every it in result {
    diary.covered_by(it.date) == it.mine and theirs.covered_by(it.date) == it.theirs
  }

  claim every date: Date {
    result.any(it => it.date == date) == (handover_on(date, diary, theirs) is not none)
  }

  theirs.swaps.keys().sorted().filter_map(date => handover_on(date, diary, theirs))
}

fn handover_on(date: Date, diary: Diary, theirs: Diary) -> Handover? {
  (person, mine) = (try theirs.swaps.get(date), diary.covered_by(date))
  if diary.swaps.has(date) or (mine is some(name) and is_among(person, [name])) { return none }
  Handover { date, mine, theirs: person }
}

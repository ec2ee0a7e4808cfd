// Finds where a merge would count a night for the wrong person. Only the team knows which diary is
// right, so these are shown before the merge.
import time { Date }
import ./diary { Diary }
import ./name { Name, is_among }

pub data Dispute { key date: Date, theirs: Name, mine: Name? }

// Lists the nights to which the file adds an interruption, or on which it has a swap, but which
// would count for someone else than the file says.
pub fn disputes(diary: Diary, theirs: Diary) -> List<Dispute> {
  claim every it in result {
    theirs.covered_by(it.date) == it.theirs and diary.covered_by(it.date) == it.mine
  }

  claim every date: Date {
    result.any(it => it.date == date) == (dispute_on(date, diary, theirs) is not none)
  }

  dates = Set.of(theirs.log.keys() + theirs.swaps.keys()).keys().sorted()
  dates.filter_map(date => dispute_on(date, diary, theirs))
}

pub fn dispute_on(date: Date, diary: Diary, theirs: Diary) -> Dispute? {
  (person, mine) = (try theirs.covered_by(date), diary.covered_by(date))
  if mine is some(name) and is_among(person, [name]) { return none }

  // Their swap is taken in, unless this diary has one of its own.
  is_overruled = if theirs.swaps.has(date) {
    diary.swaps.has(date)
  } else {
    adds_interruption(date, diary, theirs)
  }

  if is_overruled { Dispute { date, theirs: person, mine } } else { none }
}

pub fn adds_interruption(date: Date, diary: Diary, theirs: Diary) -> Bool {
  logged = diary.interruptions_on(date)
  theirs.interruptions_on(date).any(it => logged.all(other => other.id != it.id))
}

// Lists the people that a merge would add. Any of them may be a teammate who has been renamed.
pub fn newcomers(diary: Diary, theirs: Diary, kept_nights: Set<Date>) -> List<Name> {
  claim every date, person in theirs.swaps {
    diary.swaps.has(date)
      or kept_nights.has(date)
      or result.has(person)
      or is_among(person, diary.people())
  }

  claim every person in result { not is_among(person, diary.people()) }
  claim every person in result {
    any date, taker in theirs.swaps {
      taker == person and not diary.swaps.has(date) and not kept_nights.has(date)
    }
  }

  people = diary.people()
  var found = List<Name>()
  for date, person in theirs.swaps {
    if diary.swaps.has(date) or kept_nights.has(date) or found.has(person) { continue }
    if not is_among(person, people) { found.push(person) }
  }

  found
}

// Who covered each night, where the two diaries disagree. Such a night is one of two kinds:
//
// - A Handover goes by the file unless I keep mine. The file has a swap on it, and I have none.
// - A Dispute goes by my diary, so it's only warned of. We each have a swap on it, or the file has
//   no swap there but adds an interruption.
import time { Date }
import ../diary { Diary }
import ../name { Name, is_among, is_spelling_of, read_name }
import ./choices { Choices, Item }

pub data Handover { key date: Date, mine: Name?, theirs: Name }

pub fn Handover.item(self) -> Item { :night(@date) }

pub data Dispute { key date: Date, mine: Name?, theirs: Name }

// A file can't show whether its swap is new or was called off, so each is listed, oldest first.
pub fn handovers(diary: Diary, theirs: Diary) -> List<Handover> {
  claim every it in result {
    diary.covered_by(it.date) == it.mine and theirs.covered_by(it.date) == it.theirs
  }

  claim every date: Date {
    result.any(it => it.date == date) == (handover_on(date, diary, theirs) is not none)
  }

  theirs.swaps.keys().sorted().filter_map(date => handover_on(date, diary, theirs))
}

fn handover_on(date: Date, diary: Diary, theirs: Diary) -> Handover? {
  (person, mine) = (try theirs.swaps.get(date), diary.covered_by(date))
  if diary.swaps.has(date) or (mine is some(name) and is_among(person, [name])) { return none }
  Handover { date, mine, theirs: person }
}

// Lists the nights to which the file adds an interruption, or on which it has a swap, but which
// would count for someone else than the file says.
pub fn disputes(diary: Diary, theirs: Diary) -> List<Dispute> {
  claim every it in result {
    theirs.covered_by(it.date) == it.theirs and diary.covered_by(it.date) == it.mine
  }

  claim every date: Date {
    result.any(it => it.date == date) == (dispute_on(date, diary, theirs) is not none)
  }

  dates = Set.of(theirs.log.keys() + theirs.swaps.keys()).keys().sorted()
  dates.filter_map(date => dispute_on(date, diary, theirs))
}

pub fn dispute_on(date: Date, diary: Diary, theirs: Diary) -> Dispute? {
  (person, mine) = (try theirs.covered_by(date), diary.covered_by(date))
  if mine is some(name) and is_among(person, [name]) { return none }

  // Their swap is taken in, unless this diary has one of its own.
  is_overruled = if theirs.swaps.has(date) {
    diary.swaps.has(date)
  } else {
    adds_interruption(date, diary, theirs)
  }

  if is_overruled { Dispute { date, mine, theirs: person } } else { none }
}

pub fn adds_interruption(date: Date, diary: Diary, theirs: Diary) -> Bool {
  logged = diary.interruptions_on(date)
  theirs.interruptions_on(date).any(it => logged.all(other => other.id != it.id))
}

// A swap has to arrive as a swap, whoever the rota has, or the next rota would undo it.
pub spec fn is_cover_merged(
  merged: Diary,
  mine: Diary,
  theirs: Diary,
  choices: Choices,
  date: Date,
) -> Bool {
  if theirs.swaps.get(date) is some(person)
      and not mine.swaps.has(date)
      and choices.takes(:night(date)) {
    merged.swaps.get(date) is some(name)
      and is_spelling_of(name, person)
      and (if mine.covered_by(date) is some(own) and is_spelling_of(own, person) { name == own })
  } else {
    merged.swaps.get(date) == mine.swaps.get(date)
  }
}

pub fn merge_swaps(edit diary: Diary, theirs: Diary, choices: Choices) {
  claim every date: Date { is_cover_merged(diary, old diary, theirs, choices, date) }
  claim every date, person in (old diary).swaps { diary.swaps.get(date) == person }
  claim identical(diary, Diary { ..old diary, swaps: diary.swaps })

  for date, person in theirs.swaps {
    invariant identical(diary, Diary { ..old diary, swaps: diary.swaps })
    invariant every night: Date {
      if theirs.swaps.has(night) and not _rest.has(night) {
        is_cover_merged(diary, old diary, theirs, choices, night)
      } else {
        diary.swaps.get(night) == (old diary).swaps.get(night)
      }
    }

    if diary.swaps.has(date) or not choices.takes(:night(date)) { continue }

    // Even a diary that has two spellings of a name must leave the night with the one that has it.
    diary.swaps[date] = if diary.covered_by(date) is some(own) and is_among(person, [own]) {
      own
    } else {
      read_name(person, diary.people()) else person
    }
  }
}

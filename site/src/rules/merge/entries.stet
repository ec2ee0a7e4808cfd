// Lists the entries that two diaries have in different versions, and takes in the file's entries.
import time { Date }
import ../diary { Diary }
import ../name { Name, is_among, is_spelling_of }
import ../night { Interruption }
import ./choices { Choices, Item }
import ./lists { is_merge_of, merge_lists }

pub data EntryDifference { date: Date, mine: Interruption, theirs: Interruption }

pub fn EntryDifference.item(self) -> Item { :entry(@date, @mine.id) }

// This names no other field, so that one that's added later counts as a difference too.
spec fn is_same_version(mine: Interruption, theirs: Interruption) -> Bool {
  mine == Interruption { ..theirs, cause: mine.cause }
    and (is_spelling_of(mine.cause, theirs.cause) or is_spelling_of(theirs.cause, mine.cause))
}

spec fn is_shared(it: EntryDifference, diary: Diary, theirs: Diary) -> Bool {
  diary.interruptions_on(it.date).has(it.mine)
    and theirs.interruptions_on(it.date).has(it.theirs)
    and it.mine.id == it.theirs.id
}

pub spec fn is_entry_difference(it: EntryDifference, diary: Diary, theirs: Diary) -> Bool {
  is_shared(it, diary, theirs) and not is_same_version(it.mine, it.theirs)
}

fn EntryDifference.is_in_time(self) -> Bool {
  claim result
    == (@mine != Interruption { ..@theirs, id: @mine.id, cause: @mine.cause, note: @mine.note })

  @mine.at != @theirs.at
    or @mine.minutes != @theirs.minutes
    or @mine.is_second_time != @theirs.is_second_time
}

fn EntryDifference.is_in_words(self) -> Bool {
  claim @mine.id != @theirs.id or is_same_version(@mine, @theirs) == not (result or @is_in_time())

  is_same_cause = is_among(@mine.cause, [@theirs.cause]) or is_among(@theirs.cause, [@mine.cause])
  not is_same_cause or @mine.note != @theirs.note
}

// Those in time or length come first, and otherwise they're in order of their nights.
pub fn entry_differences(diary: Diary, theirs: Diary) -> List<EntryDifference> {
  claim every it in result { is_entry_difference(it, diary, theirs) }
  claim every it: EntryDifference { result.has(it) or not is_entry_difference(it, diary, theirs) }
  claim every i in 1..result.size { result[i - 1].is_in_time() or not result[i].is_in_time() }

  shared = shared_entries(diary, theirs)
  shared.filter(it => it.is_in_time())
    + shared.filter(it => not it.is_in_time() and it.is_in_words())
}

fn shared_entries(diary: Diary, theirs: Diary) -> List<EntryDifference> {
  claim every it in result { is_shared(it, diary, theirs) }
  claim every it: EntryDifference { result.has(it) or not is_shared(it, diary, theirs) }

  dates = diary.log.keys().sorted()
  var shared = List<EntryDifference>()
  for done, date in dates {
    invariant every it: EntryDifference {
      shared.has(it) or not (dates[..done].has(it.date) and is_shared(it, diary, theirs))
    }

    shared.extend(shared_on(date, diary, theirs))
  }

  shared
}

fn shared_on(date: Date, diary: Diary, theirs: Diary) -> List<EntryDifference> {
  claim every it in result { is_shared(it, diary, theirs) }
  claim every it: EntryDifference {
    result.has(it) or not (it.date == date and is_shared(it, diary, theirs))
  }

  others = theirs.interruptions_on(date)
  diary.interruptions_on(date).flat_map(mine => {
    others.filter(it => it.id == mine.id).map(it => EntryDifference { date, mine, theirs: it })
  })
}

// An interruption arrives whole. Only its cause may take this diary's spelling.
pub spec fn is_copy_of(taken: Interruption, theirs: Interruption) -> Bool {
  taken == Interruption { ..theirs, cause: taken.cause }
    and is_spelling_of(taken.cause, theirs.cause)
}

spec fn kept_of(
  mine: [Interruption],
  theirs: [Interruption],
  choices: Choices,
  date: Date,
) -> List<Interruption> {
  claim if mine.all(it => not choices.takes(:entry(date, it.id))) or theirs.is_empty() {
    result == mine
  }

  mine.filter(
    it => not (choices.takes(:entry(date, it.id)) and theirs.any(other => other.id == it.id))
  )
}

pub spec fn is_night_merged(
  merged: Diary,
  mine: Diary,
  theirs: Diary,
  choices: Choices,
  date: Date,
) -> Bool {
  offered = theirs.interruptions_on(date)
  kept = kept_of(mine.interruptions_on(date), offered, choices, date)
  is_merge_of(
    merged.interruptions_on(date),
    kept,
    offered,
    (a, b) => a.id == b.id,
    (a, b) => is_copy_of(a, b),
  )
}

pub fn merge_log(edit diary: Diary, theirs: Diary, choices: Choices) {
  claim every date: Date { is_night_merged(diary, old diary, theirs, choices, date) }
  claim identical(diary, Diary { ..old diary, log: diary.log })

  var causes = Set.of(diary.causes())
  for date, logged in theirs.log {
    invariant every night: Date {
      if theirs.log.has(night) and not _rest.has(night) {
        is_night_merged(diary, old diary, theirs, choices, night)
      } else {
        diary.interruptions_on(night) == (old diary).interruptions_on(night)
      }
    }

    if logged.is_empty() { continue }
    diary.log[date] = merge_lists(
      diary.interruptions_on(date),
      logged,
      it => choices.takes(:entry(date, it.id)),
      edit causes,
    )
  }
}

// Takes in what a teammate has logged in their own copy of the diary.
import time { Date }
import ./diary { Diary }
import ./merging_records { are_records_merged, merge_records }
import ./name { Name, is_among, is_spelling_of, read_name }
import ./night { Interruption }

// The entries for which their version was chosen, each by its night and its id.
pub type Chosen = Set<(Date, Text)>

// An interruption arrives whole. Only its cause may take this diary's spelling.
spec fn is_copy_of(taken: Interruption, theirs: Interruption) -> Bool {
  taken == Interruption { ..theirs, cause: taken.cause }
    and is_spelling_of(taken.cause, theirs.cause)
}

spec fn is_merge_of(merged: [Interruption], mine: [Interruption], theirs: [Interruption]) -> Bool {
  // All of mine stay as they were, and none of theirs is missed.
  merged.size >= mine.size
    and (every i, it in mine { merged[i] == it })
    and (every it in theirs { merged.any(other => other.id == it.id) })
    // The rest are theirs, and none comes twice.
    and (every i in mine.size..merged.size {
      any it in theirs { is_copy_of(merged[i], it) }
    })
    and (every i in mine.size..merged.size {
      every j in 0..i { merged[j].id != merged[i].id }
    })
}

spec fn is_night_merged(
  merged: Diary,
  mine: Diary,
  theirs: Diary,
  chosen: Chosen,
  date: Date,
) -> Bool {
  offered = theirs.interruptions_on(date)
  kept = kept_of(mine.interruptions_on(date), offered, chosen, date)
  is_merge_of(merged.interruptions_on(date), kept, offered)
}

// A swap has to arrive as a swap, whoever the rota has, or the next rota would undo it.
spec fn is_cover_merged(
  merged: Diary,
  mine: Diary,
  theirs: Diary,
  kept: Set<Date>,
  date: Date,
) -> Bool {
  if theirs.swaps.get(date) is some(person) and not mine.swaps.has(date) and not kept.has(date) {
    merged.swaps.get(date) is some(name)
      and is_spelling_of(name, person)
      and (if mine.covered_by(date) is some(own) and is_spelling_of(own, person) { name == own })
  } else {
    merged.swaps.get(date) == mine.swaps.get(date)
  }
}

// It adds the interruptions, swaps and records of time off that this diary lacks. Where both have
// one, this diary's stays, unless theirs was chosen. It adds no swap on a night that's kept.
pub fn merge(
  edit diary: Diary,
  theirs: Diary,
  chosen: Chosen = Set(),
  chosen_records: Set<Text> = Set(),
  kept_nights: Set<Date> = Set(),
) {
  // An entry of mine changes only where I chose theirs, and then theirs is what's left.
  claim every date: Date {
    every it in (old diary).interruptions_on(date) {
      chosen.has((date, it.id)) or diary.interruptions_on(date).has(it)
    }
  }

  claim every date: Date {
    every it in diary.interruptions_on(date) {
      if chosen.has((date, it.id))
          and theirs.interruptions_on(date).any(other => other.id == it.id) {
        any other in theirs.interruptions_on(date) { is_copy_of(it, other) }
      }
    }
  }

  claim every date: Date { is_night_merged(diary, old diary, theirs, chosen, date) }
  claim every date: Date { is_cover_merged(diary, old diary, theirs, kept_nights, date) }
  claim every date, person in (old diary).swaps { diary.swaps.get(date) == person }
  claim are_records_merged(diary.time_off, (old diary).time_off, theirs.time_off, chosen_records)
  claim identical(diary, Diary {
    ..old diary,
    log: diary.log,
    swaps: diary.swaps,
    time_off: diary.time_off,
  })

  merge_log(edit diary, theirs, chosen)
  merge_swaps(edit diary, theirs, kept_nights)
  diary.time_off = merge_records(diary.time_off, theirs.time_off, chosen_records, diary.people())
}

fn merge_log(edit diary: Diary, theirs: Diary, chosen: Chosen) {
  claim every date: Date { is_night_merged(diary, old diary, theirs, chosen, date) }
  claim identical(diary, Diary { ..old diary, log: diary.log })

  var causes = Set.of(diary.causes())
  for date, logged in theirs.log {
    invariant every night: Date {
      if theirs.log.has(night) and not _rest.has(night) {
        is_night_merged(diary, old diary, theirs, chosen, night)
      } else {
        diary.interruptions_on(night) == (old diary).interruptions_on(night)
      }
    }

    if logged.is_empty() { continue }

    // With mine out of the way, theirs comes in as any entry that this diary lacks.
    kept = kept_of(diary.interruptions_on(date), logged, chosen, date)
    diary.log[date] = merge_night(kept, logged, edit causes)
  }
}

fn kept_of(
  mine: [Interruption],
  theirs: [Interruption],
  chosen: Chosen,
  date: Date,
) -> List<Interruption> {
  claim if mine.all(it => not chosen.has((date, it.id))) or theirs.is_empty() { result == mine }

  mine.filter(it => not (chosen.has((date, it.id)) and theirs.any(other => other.id == it.id)))
}

fn merge_night(
  mine: [Interruption],
  theirs: [Interruption],
  edit causes: Set<Name>,
) -> List<Interruption> {
  claim is_merge_of(result, mine, theirs)

  var merged: List<Interruption> = mine
  for interruption in theirs {
    if merged.any(it => it.id == interruption.id) { continue }
    cause = read_name(interruption.cause, causes.keys()) else interruption.cause
    causes.add(cause)
    merged.push(Interruption { ..interruption, cause })
  }

  merged
}

fn merge_swaps(edit diary: Diary, theirs: Diary, kept_nights: Set<Date>) {
  claim every date: Date { is_cover_merged(diary, old diary, theirs, kept_nights, date) }
  claim every date, person in (old diary).swaps { diary.swaps.get(date) == person }
  claim identical(diary, Diary { ..old diary, swaps: diary.swaps })

  for date, person in theirs.swaps {
    invariant identical(diary, Diary { ..old diary, swaps: diary.swaps })
    invariant every night: Date {
      if theirs.swaps.has(night) and not _rest.has(night) {
        is_cover_merged(diary, old diary, theirs, kept_nights, night)
      } else {
        diary.swaps.get(night) == (old diary).swaps.get(night)
      }
    }

    if diary.swaps.has(date) or kept_nights.has(date) { continue }

    // Even a diary that has two spellings of a name must leave the night with the one that has it.
    diary.swaps[date] = if diary.covered_by(date) is some(own) and is_among(person, [own]) {
      own
    } else {
      read_name(person, diary.people()) else person
    }
  }
}

// Merges two lists by their ids. A night's entries and the records of time off both go this way.
import ../name { Name, is_spelling_of, read_name }
import ../night { Interruption }
import ../time_off { TimeOff }

// Something that has an id, and a name that two diaries may spell differently.
pub trait Named {
  has_id_of(self, other: Self) -> Bool
  name(self) -> read Name
  with_name(self, name: Name) -> Self
}

Interruption is Named {
  fn has_id_of(self, other: Interruption) -> Bool { @id == other.id }
  fn name(self) -> read Name { @cause }
  fn with_name(self, name: Name) -> Interruption { Interruption { ..self, cause: name } }
}

TimeOff is Named {
  fn has_id_of(self, other: TimeOff) -> Bool { @id == other.id }
  fn name(self) -> read Name { @person }
  fn with_name(self, name: Name) -> TimeOff { TimeOff { ..self, person: name } }
}

// Each caller says for itself what an id and a copy are, so that its claims check Named too.
pub spec fn is_merge_of<T: Equal>(
  merged: [T],
  mine: [T],
  theirs: [T],
  share_id: fn(T, T) -> Bool,
  is_copy: fn(T, T) -> Bool,
) -> Bool {
  // All of mine stay as they were, and none of theirs is missed.
  merged.size >= mine.size
    and (every i, it in mine { merged[i] == it })
    and (every it in theirs { merged.any(other => share_id(other, it)) })
    // The rest are theirs, and none comes twice.
    and (every i in mine.size..merged.size {
      any it in theirs { is_copy(merged[i], it) }
    })
    and (every i in mine.size..merged.size {
      every j in 0..i { not share_id(merged[j], merged[i]) }
    })
}

// Adds each of theirs that mine lacks, in a spelling that's already known if there is one. Where
// theirs is taken, mine is first put out of the way, so that theirs comes in like any other.
pub fn merge_lists<T: Named + Equal + Copy + Owned>(
  mine: [T],
  theirs: [T],
  is_taken: fn(T) -> Bool,
  edit known: Set<Name>,
) -> List<T> {
  claim is_merge_of(
    result,
    mine.filter(it => not (is_taken(it) and theirs.any(other => other.has_id_of(it)))),
    theirs,
    (a, b) => a.has_id_of(b),
    (a, b) => a == b.with_name(a.name()) and is_spelling_of(a.name(), b.name()),
  )

  var merged = mine.filter(it => not (is_taken(it) and theirs.any(other => other.has_id_of(it))))
  for offered in theirs {
    if merged.any(it => it.has_id_of(offered)) { continue }
    name = read_name(offered.name(), known.keys()) else offered.name()
    known.add(name)
    merged.push(offered.with_name(name))
  }

  merged
}

// Lists the records of time off that two diaries have in different versions, and takes in the
// file's records.
import ../name { Name, is_among, is_spelling_of }
import ../time_off { TimeOff }
import ./choices { Choices, Item }
import ./lists { is_merge_of, merge_lists }

pub data RecordDifference { mine: TimeOff, theirs: TimeOff }

pub fn RecordDifference.item(self) -> Item { :record(@mine.id) }

// A record arrives whole. Only its person may take this diary's spelling.
spec fn is_copy_of(taken: TimeOff, theirs: TimeOff) -> Bool {
  taken == TimeOff { ..theirs, person: taken.person }
    and is_spelling_of(taken.person, theirs.person)
}

pub spec fn are_records_merged(
  merged: [TimeOff],
  mine: [TimeOff],
  theirs: [TimeOff],
  choices: Choices,
) -> Bool {
  kept = mine.filter(
    it => not (choices.takes(:record(it.id)) and theirs.any(other => other.id == it.id))
  )
  is_merge_of(merged, kept, theirs, (a, b) => a.id == b.id, (a, b) => is_copy_of(a, b))
}

// No limit on a date applies here.
pub fn merge_records(
  mine: [TimeOff],
  theirs: [TimeOff],
  choices: Choices,
  people: [Name],
) -> List<TimeOff> {
  claim are_records_merged(result, mine, theirs, choices)

  var known = Set.of(people)
  merge_lists(mine, theirs, it => choices.takes(:record(it.id)), edit known)
}

pub spec fn is_record_difference(it: RecordDifference, mine: [TimeOff], theirs: [TimeOff]) -> Bool {
  mine.has(it.mine)
    and theirs.has(it.theirs)
    and it.mine.id == it.theirs.id
    and not (is_copy_of(it.mine, it.theirs) or is_copy_of(it.theirs, it.mine))
}

// They're in the order of this diary's dates.
pub fn record_differences(mine: [TimeOff], theirs: [TimeOff]) -> List<RecordDifference> {
  claim every it: RecordDifference { result.has(it) == is_record_difference(it, mine, theirs) }

  in_order = mine.sorted_by(own => own.date)
  var found = List<RecordDifference>()
  for done, own in in_order {
    invariant every it: RecordDifference {
      found.has(it) == is_record_difference(it, in_order[..done], theirs)
    }

    found.extend(other_versions(own, theirs))
  }

  found
}

fn other_versions(mine: TimeOff, theirs: [TimeOff]) -> List<RecordDifference> {
  claim every it: RecordDifference { result.has(it) == is_record_difference(it, [mine], theirs) }

  theirs
    .filter(it => it.id == mine.id and differs(mine, it))
    .map(it => RecordDifference { mine, theirs: it })
}

fn differs(mine: TimeOff, theirs: TimeOff) -> Bool {
  claim result == not (is_copy_of(mine, theirs) or is_copy_of(theirs, mine))

  mine != TimeOff { ..theirs, person: mine.person }
    or not (is_among(mine.person, [theirs.person]) or is_among(theirs.person, [mine.person]))
}

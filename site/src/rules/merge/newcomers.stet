// Finds the people that a merge would add, by a swap or by a record of time off. Any of them may be
// a teammate who has been renamed, so the dialog names them first.
import ../diary { Diary }
import ../name { Name, is_among }
import ../time_off { TimeOff }
import ./choices { Choices }

pub fn newcomers_by_swap(diary: Diary, theirs: Diary, choices: Choices) -> List<Name> {
  claim every date, person in theirs.swaps {
    diary.swaps.has(date)
      or not choices.takes(:night(date))
      or result.has(person)
      or is_among(person, diary.people())
  }

  claim every person in result { not is_among(person, diary.people()) }
  claim every person in result {
    any date, taker in theirs.swaps {
      taker == person and not diary.swaps.has(date) and choices.takes(:night(date))
    }
  }

  people = diary.people()
  var found = List<Name>()
  for date, person in theirs.swaps {
    if diary.swaps.has(date) or not choices.takes(:night(date)) or found.has(person) { continue }
    if not is_among(person, people) { found.push(person) }
  }

  found
}

pub fn newcomers_by_record(diary: Diary, theirs: [TimeOff], choices: Choices) -> List<Name> {
  claim every person: Name {
    result.has(person)
      == (not is_among(person, diary.people()) and any it in theirs {
        it.person == person
          and (choices.takes(:record(it.id)) or diary.time_off.all(own => own.id != it.id))
      })
  }

  (people, ids) = (diary.people(), Set.of(diary.time_off.map(it => it.id)))
  arriving = theirs.filter(it => choices.takes(:record(it.id)) or not ids.has(it.id))
  prove every it in arriving {
    theirs.has(it) and (choices.takes(:record(it.id)) or diary.time_off.all(own => own.id != it.id))
  }

  Set.of(arriving.map(it => it.person)).keys().filter(person => not is_among(person, people))
}

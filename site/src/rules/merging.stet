// Takes in what a teammate has logged in their own copy of the diary.
import ./diary { Diary }
import ./name { read_name }
import ./night { Interruption }

// It adds the interruptions and swaps that this diary lacks. Where both have one, this diary's
// stays.
pub fn merge(edit diary: Diary, theirs: Diary) {
  var causes = Set.of(diary.causes())
  for date, logged in theirs.log {
    for interruption in logged {
      if diary.interruptions_on(date).any(it => it.id == interruption.id) { continue }
      cause = read_name(interruption.cause, causes.keys()) else interruption.cause
      causes.add(cause)
      diary.add(date, Interruption { ..interruption, cause })
    }
  }

  for date, person in theirs.swaps {
    if diary.swaps.has(date) { continue }
    diary.hand_over([date], read_name(person, diary.people()) else person)
  }
}

test "a merge keeps all that was there, and doing it twice adds nothing more" (
  mine: Diary,
  theirs: Diary,
) {
  var merged = copy mine
  merge(edit merged, theirs)
  for date, logged in mine.log { expect merged.interruptions_on(date).starts_with(logged) }
  for date, person in mine.swaps { expect merged.covered_by(date) == person }
  expect (merged.rotas, merged.policies) == (mine.rotas, mine.policies)

  var again = copy merged
  merge(edit again, theirs)
  expect again == merged
}

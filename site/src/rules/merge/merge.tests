import ../clock { ClockChange, at }
import ../fixtures { date, woken }
import ../night { Interruption }
import ../rota { Rota }

fn empty_diary() -> Diary {
  Diary("Europe/London", date("2026-10-01"), Rota { order: ["Ana", "Ben"], nights_each: 7 })
}

test "an interruption arrives whole, even from the hour that's repeated" {
  (night, autumn) = (date("2026-10-24"), ClockChange { at: at(2).in_night(), shift: -60 })
  second = Interruption { ..woken("01:30", 15), note: "Cleared it.", is_second_time: true }
  var mine = empty_diary(), theirs = empty_diary()
  theirs.add(night, second)
  merge(edit mine, theirs)
  expect mine.interruptions_on(night) == [second]
  expect mine.night(night, autumn).assess().rest.longest == 5 * 60
}

test "where both diaries have an interruption or a swap, this one's stays" {
  (night, logged) = (date("2026-10-02"), woken("01:00", 30))
  var mine = empty_diary(), theirs = empty_diary()
  mine.add(night, logged)
  mine.hand_over([night], "Ben")
  theirs.add(night, Interruption { ..logged, minutes: 5 })
  theirs.hand_over([night], "Cy")
  merge(edit mine, theirs)
  expect mine.interruptions_on(night) == [logged] and mine.covered_by(night) == "Ben"
}

test "their version is taken just where it's chosen, with this diary's spelling" {
  (night, next) = (date("2026-10-02"), date("2026-10-03"))
  (first, second) = (woken("01:00", 30, "Outage"), woken("03:00", 30))
  var mine = empty_diary(), theirs = empty_diary()
  mine.log[night] = [first, second]
  mine.log[next] = [Interruption { ..first, cause: "Flap" }]
  corrected = Interruption { ..first, minutes: 5, note: "Shorter." }
  theirs.log[night] = [
    Interruption { ..corrected, cause: "OUTAGE" },
    Interruption { ..second, minutes: 5 },
  ]
  theirs.log[next] = [corrected]
  merge(edit mine, theirs, choices: Choices.of([:entry(night, first.id)], _ => true))
  expect mine.interruptions_on(night) == [second, corrected]
  expect mine.interruptions_on(next) == [Interruption { ..first, cause: "Flap" }]
}

test "a merged swap outlasts a new rota, even if the old one gave that person the night" {
  (night, rota) = (date("2026-10-02"), Rota { order: ["Cy", "Ana"], nights_each: 7 })
  var mine = empty_diary(), theirs = empty_diary()
  theirs.set_rota(night, rota)
  theirs.hand_over([night], "Ana")
  merge(edit mine, theirs)
  mine.set_rota(night, rota)
  expect mine.covered_by(night) == "Ana"
}

test "a night whose interruptions were all removed doesn't move the diary's first date" {
  (night, logged) = (date("2026-01-01"), woken("01:00", 30))
  var mine = empty_diary(), theirs = empty_diary()
  theirs.add(night, logged)
  theirs.remove(night, logged.id)
  merge(edit mine, theirs)
  expect mine == empty_diary()
}

test "a merge keeps all that was there, and doing it twice adds nothing more" (
  mine: Diary,
  theirs: Diary,
) {
  var merged = copy mine
  merge(edit merged, theirs)
  for date, logged in mine.log { expect merged.interruptions_on(date).starts_with(logged) }
  for date, person in mine.swaps { expect merged.covered_by(date) == person }
  expect (merged.rotas, merged.policies) == (mine.rotas, mine.policies)

  var again = copy merged
  merge(edit again, theirs)
  expect again == merged
}

// One person takes some of another's nights, and may give some in return.
import time { Date }
import ./diary { Diary }
import ./name { Name }

const longest_swap = 28

pub data Swap { giver: Name?, taker: Name, given: List<Date>, returned: List<Date> }

pub fn Swap.apply(self, edit diary: Diary) {
  claim every date in @given { diary.covered_by(date) == @taker }
  claim every date in @returned {
    @giver is none or @given.has(date) or diary.covered_by(date) == @giver
  }

  claim every date: Date {
    @given.has(date)
      or @returned.has(date)
      or diary.covered_by(date) == (old diary).covered_by(date)
  }

  claim identical(diary, Diary { ..old diary, swaps: diary.swaps })

  if @giver is some(giver) { diary.hand_over(@returned, giver) }
  diary.hand_over(@given, @taker)
}

// Lists this night and those that follow it, for as long as the same person has them.
pub fn stint_from(diary: Diary, first: Date) -> List<Date> {
  var stint: List<Date> = [first]
  while stint.size < longest_swap and first.plus_days(stint.size) is some(next) {
    if diary.covered_by(next) != diary.covered_by(first) { break }
    stint.push(next)
  }

  stint
}

// Lists the runs of `count` nights that the taker could give in return, from two weeks before a
// date to three months after it.
pub fn possible_returns(diary: Diary, taker: Name, near: Date, count: Int) -> List<List<Date>> {
  var runs = List<List<Date>>()
  for days in -14..=91 {
    first = near.plus_days(days) else continue
    if diary.covered_by(first) != taker { continue }
    stint = stint_from(diary, first)
    if stint.size >= count { runs.push(stint[..count]) }
  }

  runs
}

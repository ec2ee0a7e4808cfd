// Finds the entries that two diaries have in different versions. Only the team knows which is
// right, so these are shown before a merge.
import time { Date }
import ./diary { Diary }
import ./name { is_spelling_of }
import ./night { Interruption }

pub data Difference { date: Date, mine: Interruption, theirs: Interruption }

// This names no other field, so that one that's added later counts as a difference too.
spec fn is_same_version(mine: Interruption, theirs: Interruption) -> Bool {
  mine == Interruption { ..theirs, cause: mine.cause }
    and (is_spelling_of(mine.cause, theirs.cause) or is_spelling_of(theirs.cause, mine.cause))
}

spec fn is_difference(it: Difference, diary: Diary, theirs: Diary) -> Bool {
  diary.interruptions_on(it.date).has(it.mine)
    and theirs.interruptions_on(it.date).has(it.theirs)
    and it.mine.id == it.theirs.id
    and not is_same_version(it.mine, it.theirs)
}

pub fn differences(diary: Diary, theirs: Diary) -> List<Difference> {
  claim every it: Difference { result.has(it) == is_difference(it, diary, theirs) }

  []
}

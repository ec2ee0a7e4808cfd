import ../clock { at }
import ../fixtures { date, woken }
import ../rota { Rota }
import ./merge { Differences, MergePlan, merge_as_shown }

fn diary_of(logged: [(Str, Interruption)]) -> Diary {
  var diary = Diary("UTC", date("2026-10-01"), Rota { order: ["Ana"], nights_each: 7 })
  for (night, interruption) in logged { diary.add(date(night), interruption) }
  diary
}

test "differences in time or length come first, and two spellings of a cause aren't one" {
  logged = woken("01:30", 10)
  corrected: List<(Str, Interruption)> = [
    ("2026-10-07", Interruption { ..logged, is_second_time: true }),
    ("2026-10-06", Interruption { ..logged, minutes: 100, note: "Longer." }),
    ("2026-10-05", Interruption { ..logged, at: at(2) }),
    ("2026-10-04", Interruption { ..logged, cause: "disk  FULL" }),
    ("2026-10-03", Interruption { ..logged, cause: "Flap" }),
    ("2026-10-02", Interruption { ..logged, note: "Cleared it." }),
    ("2026-10-01", logged),
    ("2026-10-08", woken("01:30", 20)),
  ]

  (mine, theirs) = (diary_of(corrected.map(it => (it.0, logged))), diary_of(corrected))
  expect entry_differences(mine, theirs).map(it => it.date.day) == [5, 6, 7, 2, 3]
  expect entry_differences(theirs, mine).map(it => it.date.day) == [5, 6, 7, 2, 3]
}

test "what still differs after a merge is just what wasn't chosen" (
  a: Interruption,
  b: Interruption,
  c: Interruption,
  takes_first: Bool,
  takes_second: Bool,
) {
  night = "2026-10-02"
  var mine =
    diary_of([(night, Interruption { ..a, id: "1" }), (night, Interruption { ..b, id: "2" })])
  theirs =
    diary_of([(night, Interruption { ..b, id: "1" }), (night, Interruption { ..c, id: "2" })])
  shown = entry_differences(mine, theirs)
  taken = shown.filter(it => if it.mine.id == "1" { takes_first } else { takes_second })
  choices = Choices.of(taken.map(it => it.item()), _ => true)
  expect merge_as_shown(edit mine, MergePlan {
    theirs,
    shown: Differences { entries: shown },
    choices,
  })

  expect entry_differences(mine, theirs) == shown.filter(it => not taken.has(it))
  expect mine.count_interruptions() == 2
}

import ./fixtures { date, woken }

// Ana and Ben take three nights each from the 1st, and Cy and Dee take two each from the 7th.
fn two_rotas() -> Diary {
  var diary = Diary("UTC", date("2026-03-01"), Rota { order: ["Ana", "Ben"], nights_each: 3 })
  diary.set_rota(date("2026-03-07"), Rota { order: ["Cy", "Dee"], nights_each: 2 })
  diary
}

fn cover(diary: Diary) -> Text {
  date("2026-03-01").through(date("2026-03-11")).map(it => diary.covered_by(it) else "-").join(" ")
}

test "the first night can be moved again and again, into a turn or past a whole rota" {
  var diary = two_rotas()
  diary.hand_over([date("2026-03-02")], "Eve")
  move_first_night(edit diary, date("2026-03-03"))
  expect cover(diary) == "- Eve Ana Ben Ben Ben Cy Cy Dee Dee Cy"
  move_first_night(edit diary, date("2026-03-05"))
  expect cover(diary) == "- Eve - - Ben Ben Cy Cy Dee Dee Cy"
  move_first_night(edit diary, date("2026-03-08"))
  expect cover(diary) == "- Eve - - - - - Cy Dee Dee Cy"
  expect diary.people() == ["Cy", "Dee", "Eve"]
}

test "a rota that's then saved from an earlier date applies from that date" {
  var diary = two_rotas()
  move_first_night(edit diary, date("2026-03-05"))
  diary.set_rota(date("2026-03-03"), Rota { order: ["Eve", "Ana"], nights_each: 4 })
  expect cover(diary) == "- - Eve Eve Eve Eve Ana Ana Ana Ana Eve"
}

test "the first earlier night with an interruption is named, even if it was swapped" {
  var diary = two_rotas()
  for night in ["2026-03-05", "2026-03-03"] { diary.add(date(night), woken("01:00", 5)) }
  diary.hand_over([date("2026-03-03")], "Eve")
  expect move_first_night(edit diary, date("2026-03-08")) fails Interrupted {
    night: date("2026-03-03"),
  }

  move_first_night(edit diary, date("2026-03-03"))
  expect first_night(diary) == date("2026-03-03")
}

test "a night whose interruptions were all removed doesn't hold the first night back" {
  var diary = two_rotas()
  (night, logged) = (date("2026-03-02"), woken("01:00", 5))
  diary.add(night, logged)
  diary.remove(night, logged.id)
  move_first_night(edit diary, date("2026-03-05"))
  expect diary.first_date() == date("2026-03-05")
}

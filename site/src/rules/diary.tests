import ./fixtures { date, woken }

fn two_nights_each() -> Diary {
  Diary("UTC", date("2026-03-02"), Rota { order: ["Ana", "Ben", "Cy"], nights_each: 2 })
}

fn cover(diary: Diary) -> Text {
  date("2026-03-01").through(date("2026-03-09")).map(it => diary.covered_by(it) else "-").join(" ")
}

test "the rota repeats, and covers nothing before it begins" {
  expect cover(two_nights_each()) == "- Ana Ana Ben Ben Cy Cy Ana Ana"
}

test "a night that's handed over and handed back is no longer a swap" {
  var diary = two_nights_each()
  diary.hand_over([date("2026-03-03")], "Dee")
  expect cover(diary) == "- Ana Dee Ben Ben Cy Cy Ana Ana"
  diary.hand_over([date("2026-03-03")], "Ana")
  expect diary == two_nights_each()
}

test "a new rota leaves earlier nights and agreed swaps alone" {
  var diary = two_nights_each()
  diary.hand_over([date("2026-03-08")], "Ben")
  diary.set_rota(date("2026-03-05"), Rota { order: ["Dee", "Ana"], nights_each: 1 })
  expect cover(diary) == "- Ana Ana Ben Dee Ana Dee Ben Dee"
}

test "saving an interruption again replaces it" {
  var diary = two_nights_each()
  (night, first, second) = (date("2026-03-02"), woken("01:00", 10), woken("03:00", 10))
  diary.save(night, first)
  diary.save(night, second)
  diary.save(night, Interruption { ..first, minutes: 25 })
  expect diary.interruptions_on(night).map(it => it.minutes) == [10, 25]
  diary.remove(night, first.id)
  expect diary.interruptions_on(night) == [second]
}

test "any diary reads back from its JSON" (diary: Diary) {
  expect json.try_decode<Diary>(json.encode(diary)) == diary
}

import ./diary { earliest_date }
import ./fixtures { date, off, two_earnings, weekdays, woken }
import ./ledger { Lapse, Statement, earned_in, lapsed_in, taken_in }
import ./policy { Policy }
import ./renaming { rename_person }

fn statement(diary: Diary, person: Name = "Ana", on: Str = "2027-03-01") -> Statement {
  ledger_of(diary, person, Map()).statement(date(on))
}

// Earned, taken, lapsed, the balance, and booked.
fn figures(it: Statement) -> List<Int> {
  [earned_in(it.past), taken_in(it.past), lapsed_in(it.past), it.balance, taken_in(it.to_come)]
}

fn lapse(minutes: Int, last_day: Str) -> Lapse { Lapse { minutes, last_day: date(last_day) } }

test "a booking stays out of the balance until its date" {
  diary = two_earnings([off("2027-03-03", 60), off("2027-02-25", 90)])
  expect figures(statement(diary)) == [180, 90, 0, 90, 60]
  expect statement(diary).next_lapse() is none
  expect figures(statement(diary, on: "2027-03-03")) == [180, 150, 0, 30, 0]
}

test "what's left lapses the day after its last day, unless it's booked by then" {
  var diary = two_earnings([off("2027-02-25", 90)], lapses_after: 7)
  expect statement(diary).past.map(it => "{it.date.day}: {it.balance}")
    == ["18: 120", "24: 180", "25: 90", "26: 60"]
  expect statement(diary).next_lapse() == lapse(60, "2027-03-03")
  diary.time_off.push(off("2027-03-03", 45))
  expect statement(diary).next_lapse() == lapse(15, "2027-03-03")
  diary.time_off[0].date = date("2027-02-26")
  expect figures(statement(diary)) == [180, 90, 120, -30, 45]
}

test "a later earning that lapses sooner is used first" {
  var diary = two_earnings([off("2027-02-25", 90)], lapses_after: 30)
  diary.set_policy(date("2027-02-23"), Policy { ..weekdays, lapses_after: 2 })
  expect figures(statement(diary)) == [180, 90, 0, 90, 0]
  expect statement(diary).next_lapse() == lapse(90, "2027-03-20")
}

test "what repays an overdraft doesn't lapse" {
  diary = two_earnings([off("2027-02-17", 150)], lapses_after: 7)
  expect figures(statement(diary)) == [180, 150, 0, 30, 0]
  expect statement(diary).next_lapse() == lapse(30, "2027-03-03")
}

test "records still count once their date is no longer a working day" {
  var diary = two_earnings([off("2027-02-25", 300), off("2027-02-25", 120)])
  diary.set_policy(earliest_date, Policy {
    ..weekdays,
    working_days: [:monday, :tuesday, :wednesday, :friday],
  })

  expect figures(statement(diary)) == [300, 420, 0, -120, 0]
}

test "a swap moves what was earned and not what was taken, and a rename moves both" {
  var diary = two_earnings([off("2027-02-25", 90)])
  diary.hand_over([date("2027-02-17")], "Anna")
  expect (statement(diary).balance, statement(diary, "Anna").balance) == (-30, 120)
  diary.time_off.push(off("2027-02-26", 15, "Anna"))
  expect rename_person(edit diary, "Anna", "Ana")
  expect figures(statement(diary)) == [180, 105, 0, 75, 0]
}

test "tonight's time off comes tomorrow, and the ends of the calendar do no harm" {
  var diary = two_earnings([off("0000-01-01", 5), off("9999-12-31", 10)], lapses_after: 730)
  for night in ["2027-03-01", "9999-12-30", "9999-12-31"].map(date) {
    diary.hand_over([night], "Ana")
    diary.add(night, woken("02:00", 45))
  }

  expect figures(statement(diary)) == [180, 5, 0, 175, 10]
  expect statement(diary, on: "2027-03-02").balance == 235
}

fn balances(diary: Diary) -> List<Int> { statement(diary).past.map(it => it.balance) }

test "a balance can reach the limit, and only what's over it lapses" {
  expect statement(two_earnings([], most_saved: 180)) == statement(two_earnings([]))
  expect figures(statement(two_earnings([]))) == [180, 0, 0, 180, 0]
  expect figures(statement(two_earnings([], most_saved: 150))) == [180, 0, 30, 150, 0]
}

test "time taken makes room under the limit only if it's before the morning" {
  (on, expected) = each(
    ("2027-02-23", [180, 30, 0, 150, 0]),
    ("2027-02-24", [180, 30, 30, 120, 0]),
    ("2027-03-03", [180, 0, 30, 150, 30]),
  )

  expect figures(statement(two_earnings([off(on, 30)], most_saved: 150))) == expected
}

test "an earning repays an overdraft before the limit applies" {
  diary = two_earnings([off("2027-02-17", 30)], most_saved: 60)
  expect balances(diary) == [-30, 90, 60, 120, 60]
  expect lapsed_in(statement(diary).past) == 90
}

test "a balance above a new limit isn't cut, and can't grow from that night on" {
  (from, expected) = each(("2027-02-23", [180, 0, 60, 120, 0]), ("2027-02-24", [180, 0, 0, 180, 0]))
  var diary = two_earnings([])
  diary.set_policy(date(from), Policy { ..weekdays, most_saved: 60 })
  expect figures(statement(diary)) == expected
}

test "time that lapses on a morning makes room for that morning's earning" {
  diary = two_earnings([], lapses_after: 5, most_saved: 90)
  expect statement(diary).past.map(it => (Int(it.date.day), it.minutes, it.balance))
    == [(18, 120, 120), (18, 30, 90), (24, 90, 0), (24, 60, 60)]
  expect statement(diary).next_lapse() == lapse(60, "2027-03-01")
}

// If the 30m came out of the second night's 1h, the first night would leave her worse off today.
test "an earlier interruption that fills the limit doesn't lower a later balance" {
  var diary = two_earnings([], lapses_after: 7, most_saved: 150)
  expect balances(diary) == [120, 180, 150, 60]
  diary.remove(date("2027-02-17"), woken("02:00", 100).id)
  expect balances(diary) == [60]
}

// These are few and small, so that earnings, takings and lapses often meet.
type Day = Int where 0 <= it <= 9
type Minutes = Int where 1 <= it <= 150
type Life = Int where 1 <= it <= 5
type Limit = Int where 60 <= it <= 300

type Step =
  | wake(Day, Minutes)
  | rest(Day, Minutes, Bool)
  | set_terms(Day, Life?, Limit?)
  | give_away(Day)

fn day(number: Int) -> Date {
  date("2027-02-16").plus_days(number) else panic("it's in 2027")
}

fn diary_after(steps: [Step]) -> Diary {
  var diary = two_earnings([], lapses_after: 3)
  diary.hand_over(day(0).through(day(9)), "Ana")
  for step in steps {
    match step {
      :wake(on, minutes) => diary.add(day(on), woken("02:00", minutes))
      :rest(on, minutes, is_ben) =>
        diary.time_off.push(off("{day(on)}", minutes, if is_ben { "Ben" } else { "Ana" }))
      :set_terms(on, lapses_after, most_saved) =>
        diary.set_policy(day(on), Policy { ..weekdays, lapses_after, most_saved })
      :give_away(on) => diary.hand_over([day(on)], "Ben")
    }
  }

  diary
}

// Follows each of Ana's minutes through every day. Gives each change, and the balance after it.
fn slow_statement(diary: Diary) -> List<(Date, Text, Int, Int)> {
  var lines = List<(Date, Text, Int, Int)>(), last_days = List<Int>(), owing = 0
  for today in 0..20 {
    gone = last_days.count(last => last < today)
    last_days.retain(last => last >= today)
    if gone > 0 {
      lines.push((day(today), "lapsed", gone, last_days.size - owing))
    }

    night = diary.night(day(today - 1), ClockChange {})
    earned = if night.covered_by == "Ana" { night.assess().recovery.time_off } else { 0 }
    last_day = today + (night.policy.lapses_after else 99)
    var over = 0
    for _ in 0..earned {
      if owing > 0 {
        owing -= 1
      } else if night.policy.most_saved is some(limit) and last_days.size >= limit {
        // One minute goes. The new one stays only if it's among the longest-lasting that fit.
        over += 1
        last_days.sort_by(last => -last)
        last_days[limit - 1] = max(last_days[limit - 1], last_day)
      } else {
        last_days.push(last_day)
      }
    }

    if earned > 0 {
      lines.push((day(today), "earned", earned, last_days.size - owing + over))
    }

    if over > 0 {
      lines.push((day(today), "lapsed over the limit", over, last_days.size))
    }

    last_days.sort_by(last => -last)
    for record in diary.time_off.filter(it => it.person == "Ana" and it.date == day(today)) {
      for _ in 0..record.minutes {
        if last_days.pop() is none { owing += 1 }
      }

      lines.push((day(today), "taken", record.minutes, last_days.size - owing))
    }
  }

  lines
}

test "a statement agrees with one that follows every minute" (steps: List<Step>, today: Day) {
  diary = diary_after(steps)
  (found, slow) = (statement(diary, on: "{day(today)}"), slow_statement(diary))
  expect (found.past + found.to_come).map(it => (it.date, it.minutes, it.balance))
    == slow.map(it => (it.0, it.2, it.3))

  (past, to_come) = (slow.filter(it => it.0 <= day(today)), slow.filter(it => it.0 > day(today)))
  totals = ["earned", "taken", "lapsed"].map(
    kind => past.filter(it => it.1.starts_with(kind)).sum(it => it.2)
  )
  booked = to_come.filter(it => it.1 == "taken").sum(it => it.2)
  expect figures(found) == totals + [past.last()?.3 else 0, booked]
  expect found.next_lapse().map(it => (it.last_day.plus_days(1), it.minutes))
    == to_come.first_where(it => it.1 == "lapsed").map(it => (some(it.0), it.2))
}

test "one more interruption never lowers a balance" (steps: List<Step>, on: Day, minutes: Minutes) {
  (before, after) = (diary_after(steps), diary_after(steps + [:wake(on, minutes)]))
  for today in day(0).through(day(16)) {
    expect statement(after, on: "{today}").balance >= statement(before, on: "{today}").balance
  }
}

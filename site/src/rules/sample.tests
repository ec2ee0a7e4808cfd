import ./balance { ledger_of }
import ./fixtures { date, weekdays }
import ./ledger { taken_in }
import ./time_off { save_time_off }

test "on any day of the week, the sample team has taken time off that the form would accept" {
  today = days_after(date("2027-03-01"), each(0..7))
  var diary = sample_diary("UTC", days_after(today, -1))
  expect diary.policy_on(today) == Policy { ..weekdays, lapses_after: 90 }
  for record in copy diary.time_off { save_time_off(edit diary, record, today) }
  for person in team {
    statement = ledger_of(diary, person, Map()).statement(today)
    expect taken_in(statement.past) > 0 and statement.balance >= 0
  }
}

// Finds what each person has earned and taken in the whole diary.
import time { Date }
import ./clock { ClockChange }
import ./diary { Diary }
import ./ledger { Earning, Ledger }
import ./name { Name }
import ./night { Night }
import ./time_off { TimeOff, save_time_off }

pub fn ledger_of(diary: Diary, person: Name, changes: Map<Date, ClockChange>) -> Ledger {
  var earnings = Map<Date, Earning>()
  for date, _ in diary.log {
    if diary.covered_by(date) != person { continue }
    morning = date.plus_days(1) else continue
    earnings[morning] = earning_of(diary.night(date, changes.get(date) else ClockChange {}))
  }

  records = diary.time_off.filter(it => it.person == person).group_by(it => it.date)
  Ledger { earnings, records }
}

fn earning_of(night: Night) -> Earning {
  last_day = if night.policy.lapses_after is some(days) {
    night.date.plus_days(1 + days)
  } else {
    none
  }

  Earning {
    night: night.date,
    minutes: night.assess().recovery.time_off,
    last_day,
    limit: night.policy.most_saved,
  }
}

// What its person's balance would be at the end of a record's date. Fails if it couldn't be saved.
pub fn balance_with(
  diary: Diary,
  record: TimeOff,
  today: Date,
  changes: Map<Date, ClockChange>,
) -> Int {
  var changed = copy diary
  save_time_off(edit changed, record, today)
  ledger_of(changed, record.person, changes).statement(record.date).balance
}

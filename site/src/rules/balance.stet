// Finds what each person has earned and taken in the whole diary.
import time { Date }
import ./clock { ClockChange }
import ./diary { Diary }
import ./ledger { Earning, Ledger }
import ./name { Name }
import ./night { Night }
import ./time_off { TimeOff, save_time_off }

// Each night in the log goes to whoever covered it, on its morning, and nothing else is earned.
pub spec fn are_earnings_of(
  earnings: Map<Date, Earning>,
  diary: Diary,
  person: Name,
  clock_changes: Map<Date, ClockChange>,
) -> Bool {
  has_all = every date, _ in diary.log {
    if diary.covered_by(date) == person and date.plus_days(1) is some(morning) {
      earnings.has(morning)
    }
  }

  has_all and every morning, it in earnings {
    diary.covered_by(it.night) == person
      and it.night.plus_days(1) == morning
      and it == earning_of(diary.night(it.night, clock_changes.get(it.night) else ClockChange {}))
  }
}

pub fn ledger_of(diary: Diary, person: Name, clock_changes: Map<Date, ClockChange>) -> Ledger {
  claim are_earnings_of(result.earnings, diary, person, clock_changes)
  claim identical(result.records, records_of(diary.time_off, person))

  var earnings = Map<Date, Earning>()
  for date, _ in diary.log {
    invariant every day, it in earnings {
      diary.covered_by(it.night) == person
        and it.night.plus_days(1) == day
        and it == earning_of(diary.night(it.night, clock_changes.get(it.night) else ClockChange {}))
    }

    if diary.covered_by(date) != person { continue }
    morning = date.plus_days(1) else continue
    earnings[morning] = earning_of(diary.night(date, clock_changes.get(date) else ClockChange {}))
  }

  Ledger { earnings, records: records_of(diary.time_off, person) }
}

fn records_of(records: [TimeOff], person: Name) -> Map<Date, List<TimeOff>> {
  records.filter(it => it.person == person).group_by(it => it.date)
}

pub fn earning_of(night: Night) -> Earning {
  claim result.minutes == night.assess().recovery.time_off
    and result.limit == night.policy.most_saved

  last_day = if night.policy.lapses_after is some(days) {
    night.date.plus_days(1 + days)
  } else {
    none
  }

  Earning {
    night: night.date,
    minutes: night.assess().recovery.time_off,
    last_day,
    limit: night.policy.most_saved,
  }
}

// What its person's balance would be at the end of a record's date. Fails if it couldn't be saved.
pub fn balance_with(
  diary: Diary,
  record: TimeOff,
  today: Date,
  clock_changes: Map<Date, ClockChange>,
) -> Int {
  var changed = copy diary
  save_time_off(edit changed, record, today)
  ledger_of(changed, record.person, clock_changes).statement(record.date).balance
}

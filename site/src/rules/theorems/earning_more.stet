// Adding an interruption never lowers anyone's balance, whatever the limits and lapses.
import time { Date }
import ../balance { are_earnings_of, earning_of, ledger_of }
import ../clock { ClockChange }
import ../diary { Diary }
import ../ledger { Ledger, is_in_order }
import ../name { Name }
import ../night { Interruption }
import ./changing_a_diary { after_saving }
import ./owing_recovery { adding_never_helps, quiet_night_owes_nothing }

pub proof fn adding_never_lowers_a_balance(
  diary: Diary,
  date: Date,
  interruption: Interruption,
  person: Name,
  today: Date,
  clock_changes: Map<Date, ClockChange>,
) {
  require diary.interruptions_on(date).all(logged => logged.id != interruption.id)

  spec changed = after_saving(diary, date, interruption)
  spec less = ledger_of(diary, person, clock_changes)
  spec more = ledger_of(changed, person, clock_changes)
  claim more.statement(today).balance >= less.statement(today).balance

  prove every day: Date { earns_as_much_on(less, more, day) } by {
    fuller_log_earns_as_much(diary, changed, less, more, person, clock_changes, day)
  }

  earning_more_never_lowers_a_balance(less, more, today)
}

proof fn fuller_log_earns_as_much(
  diary: Diary,
  fuller: Diary,
  less: Ledger,
  more: Ledger,
  person: Name,
  clock_changes: Map<Date, ClockChange>,
  morning: Date,
) {
  require identical(fuller, Diary { ..diary, log: fuller.log })
  require every date: Date {
    every it in diary.interruptions_on(date) { fuller.interruptions_on(date).has(it) }
  }

  require are_earnings_of(less.earnings, diary, person, clock_changes)
  require are_earnings_of(more.earnings, fuller, person, clock_changes)
  claim earns_as_much_on(less, more, morning)

  date = less.earnings.get(morning)?.night else return
  clocks = clock_changes.get(date) else ClockChange {}
  (before, after) = (diary.night(date, clocks), fuller.night(date, clocks))
  prove less.earnings.get(morning) == earning_of(before)
  if before.interruptions.is_empty() {
    quiet_night_owes_nothing(before)
  } else {
    prove fuller.interruptions_on(date).has(diary.interruptions_on(date)[0])
    prove fuller.log.has(date) and fuller.covered_by(date) == person
    prove more.earnings.get(morning)?.night == date
    prove more.earnings.get(morning) == earning_of(after)
    prove every it in diary.interruptions_on(date) { fuller.interruptions_on(date).has(it) }
    adding_never_helps(before, after)
  }
}

pub proof fn earning_more_never_lowers_a_balance(less: Ledger, more: Ledger, today: Date) {
  require every day: Date { earns_as_much_on(less, more, day) }
  require identical(less.records, more.records)
  claim more.statement(today).balance >= less.statement(today).balance

  earning_more_leaves_more(less, more, less.dates_before(today), more.dates_before(today), today)
}

spec fn earns_as_much_on(less: Ledger, more: Ledger, day: Date) -> Bool {
  small = less.earnings.get(day) else return true
  large = more.earnings.get(day) else return small.minutes == 0
  large.minutes >= small.minutes and large.last_day == small.last_day and large.limit == small.limit
}

// Each ledger goes through its own days, and skips only those on which it's idle.
proof fn earning_more_leaves_more(
  less: Ledger,
  more: Ledger,
  less_days: [Date],
  more_days: [Date],
  date: Date,
) {
  require every day: Date { earns_as_much_on(less, more, day) }
  require every day: Date { less.taken_on(day) == more.taken_on(day) }
  require is_in_order(less_days), is_in_order(more_days)
  require every day in less_days { day <= date and (more_days.has(day) or more.is_idle_on(day)) }
  require every day in more_days { day <= date and (less_days.has(day) or less.is_idle_on(day)) }
  claim less.left_after(less_days, date) <= more.left_after(more_days, date)
  decreases less_days.size + more_days.size

  if less_days.is_empty() and more_days.is_empty() { return }
  one = less_days.last() else more_days[more_days.size - 1]
  day = max(one, more_days.last() else one)
  less_earlier = if less_days.last() == day { less_days[..less_days.size - 1] } else { less_days }
  more_earlier = if more_days.last() == day { more_days[..more_days.size - 1] } else { more_days }
  earning_more_leaves_more(less, more, less_earlier, more_earlier, day)
  earning_more_leaves_more(less, more, less_earlier, more_earlier, date)
  waiting_adds_nothing(less, less_earlier, day, date)
}

proof fn waiting_adds_nothing(ledger: Ledger, days: [Date], sooner: Date, later: Date) {
  require sooner <= later
  claim ledger.left_after(days, later) <= ledger.left_after(days, sooner)

  day = days.last() else return
  waiting_adds_nothing(ledger, days[..days.size - 1], max(sooner, day), max(later, day))
}

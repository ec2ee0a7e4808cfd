// Goes through what one person has earned and taken, in date order.
import time { Date }
import ./account { Account }
import ./recovery { Owed }
import ./time_off { TimeOff }

pub data Earning { night: Date, minutes: Owed, last_day: Date? }

// Both are kept by the date on which they count.
pub data Ledger { earnings: Map<Date, Earning>, records: Map<Date, List<TimeOff>> }

pub type Change = lapsed | earned(night: Date) | taken(TimeOff)

// `balance` is the balance after it.
pub data Line { date: Date, change: Change, minutes: Int, balance: Int }

pub data Lapse { minutes: Int, last_day: Date }

// The lines are oldest first. Those to come are what happens after today, if nothing is changed.
pub data Statement { past: List<Line>, balance: Int, to_come: List<Line> }

pub fn earned_in(lines: [Line]) -> Int {
  lines.sum(line => if line.change is :earned(_) { line.minutes } else { 0 })
}

pub fn taken_in(lines: [Line]) -> Int {
  lines.sum(line => if line.change is :taken(_) { line.minutes } else { 0 })
}

pub fn lapsed_in(lines: [Line]) -> Int {
  lines.sum(line => if line.change is :lapsed { line.minutes } else { 0 })
}

pub fn Statement.next_lapse(self) -> Lapse? {
  line = try @to_come.first_where(it => it.change is :lapsed)
  Lapse { minutes: line.minutes, last_day: try line.date.plus_days(-1) }
}

pub fn Ledger.statement(self, today: Date) -> Statement {
  claim result.balance == earned_in(result.past) - taken_in(result.past) - lapsed_in(result.past)

  dates = @dates()
  var account = Account()
  past = @post(edit account, dates.filter(date => date <= today))
  balance = account.balance()
  Statement { past, balance, to_come: @post(edit account, dates.filter(date => date > today)) }
}

// Lists each date on which something is earned or taken, or may lapse.
fn Ledger.dates(self) -> List<Date> {
  lapses = @earnings.values().filter_map(earning => (try earning.last_day).plus_days(1))
  Set.of(@earnings.keys() + @records.keys() + lapses).keys().sorted()
}

fn Ledger.post(self, edit account: Account, dates: [Date]) -> List<Line> {
  var lines = List<Line>()
  for date in dates { lines.append(@post_day(edit account, date)) }
  lines
}

fn Ledger.post_day(self, edit account: Account, date: Date) -> List<Line> {
  var lines = List<Line>()
  lapsed = account.lapse(date)
  if lapsed > 0 {
    lines.push(Line { date, change: :lapsed, minutes: lapsed, balance: account.balance() })
  }

  if @earnings.get(date) is some(it) and it.minutes > 0 {
    account.earn(it.minutes, it.last_day)
    lines.push(Line {
      date,
      change: :earned(it.night),
      minutes: it.minutes,
      balance: account.balance(),
    })
  }

  for it in @records.get(date) else [] {
    account.spend(it.minutes)
    lines.push(Line { date, change: :taken(it), minutes: it.minutes, balance: account.balance() })
  }

  lines
}

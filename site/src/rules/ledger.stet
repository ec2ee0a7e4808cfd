// Goes through what one person has earned and taken, in date order.
import time { Date }
import ./account { Account }
import ./policy { MostSaved }
import ./recovery { Owed }
import ./time_off { TimeOff }

pub data Earning { night: Date, minutes: Owed, last_day: Date?, limit: MostSaved? }

// Both are kept by the date on which they count.
pub data Ledger { earnings: Map<Date, Earning>, records: Map<Date, List<TimeOff>> }

pub type Change = lapsed | earned(night: Date) | over_limit(MostSaved) | taken(TimeOff)

// `balance` is the balance after it.
pub data Line { date: Date, change: Change, minutes: Int, balance: Int }

pub data Lapse { minutes: Int, last_day: Date }

// The lines are oldest first. Those to come are what happens after today, if nothing is changed.
pub data Statement { past: List<Line>, balance: Int, to_come: List<Line> }

// Claims use these three, since their sums can't overflow.
spec fn total_earned(lines: [Line]) -> Int {
  lines.sum(line => if line.change is :earned(_) { line.minutes } else { 0 })
}

spec fn total_taken(lines: [Line]) -> Int {
  lines.sum(line => if line.change is :taken(_) { line.minutes } else { 0 })
}

spec fn total_lapsed(lines: [Line]) -> Int {
  lines.sum(line => if line.change is :lapsed | :over_limit(_) { line.minutes } else { 0 })
}

pub fn earned_in(lines: [Line]) -> Int {
  claim result == total_earned(lines)

  lines.sum(line => if line.change is :earned(_) { line.minutes } else { 0 })
}

pub fn taken_in(lines: [Line]) -> Int {
  claim result == total_taken(lines)

  lines.sum(line => if line.change is :taken(_) { line.minutes } else { 0 })
}

pub fn lapsed_in(lines: [Line]) -> Int {
  claim result == total_lapsed(lines)

  lines.sum(line => if line.change is :lapsed | :over_limit(_) { line.minutes } else { 0 })
}

pub fn Statement.next_lapse(self) -> Lapse? {
  line = try @to_come.first_where(it => it.change is :lapsed)
  Lapse { minutes: line.minutes, last_day: try line.date.plus_days(-1) }
}

pub spec fn Ledger.earned_on(self, date: Date) -> Int { @earnings.get(date)?.minutes else 0 }

pub spec fn Ledger.taken_on(self, date: Date) -> Int {
  records = @records.get(date) else return 0
  records.sum(record => record.minutes)
}

pub spec fn Ledger.is_idle_on(self, date: Date) -> Bool {
  @earned_on(date) == 0 and @taken_on(date) == 0
}

pub spec fn is_in_order(dates: [Date]) -> Bool {
  every later in 0..dates.size {
    every earlier in 0..later { dates[earlier] < dates[later] }
  }
}

spec fn net_of(lines: [Line]) -> Int {
  total_earned(lines) - total_taken(lines) - total_lapsed(lines)
}

// If a minute that had been taken could lapse too, a lapse could overdraw the balance.
spec fn lapses_only_what_is_left(line: Line) -> Bool {
  if line.change is :lapsed | :over_limit(_) { line.minutes > 0 and line.balance >= 0 }
}

pub fn Ledger.statement(self, today: Date) -> Statement {
  claim result.balance
    == total_earned(result.past) - total_taken(result.past) - total_lapsed(result.past)
  claim every line in result.past { lapses_only_what_is_left(line) }

  // Everything up to today is counted once, and nothing later is.
  spec earlier = @dates_before(today)
  claim total_earned(result.past) == earlier.sum(date => @earned_on(date)) + @earned_on(today)
  claim total_taken(result.past) == earlier.sum(date => @taken_on(date)) + @taken_on(today)

  var account = Account()
  var past = @post(edit account, @dates_before(today))
  past.append(@post_day(edit account, today))
  balance = account.balance()
  Statement { past, balance, to_come: @post(edit account, @dates().filter(date => date > today)) }
}

pub fn Ledger.dates_before(self, today: Date) -> List<Date> {
  claim is_in_order(result) and every date in result { date < today }
  claim every date: Date { result.has(date) or date >= today or @is_idle_on(date) }

  @dates().filter(date => date < today)
}

// Lists each date on which something is earned or taken, or may lapse.
fn Ledger.dates(self) -> List<Date> {
  claim is_in_order(result)
  claim every date: Date { result.has(date) or @is_idle_on(date) }

  lapses = @earnings.values().filter_map(earning => (try earning.last_day).plus_days(1))
  Set.of(@earnings.keys() + @records.keys() + lapses).keys().sorted()
}

fn Ledger.post(self, edit account: Account, dates: [Date]) -> List<Line> {
  claim account.total() == old account.total() + net_of(result)
  claim total_earned(result) == dates.sum(date => @earned_on(date))
  claim total_taken(result) == dates.sum(date => @taken_on(date))
  claim every line in result { lapses_only_what_is_left(line) }

  var lines = List<Line>()
  for done, date in dates {
    invariant account.total() == old account.total() + net_of(lines)
    invariant total_earned(lines) == dates[..done].sum(it => @earned_on(it))
    invariant total_taken(lines) == dates[..done].sum(it => @taken_on(it))

    lines.append(@post_day(edit account, date))
  }

  lines
}

fn Ledger.post_day(self, edit account: Account, date: Date) -> List<Line> {
  claim account.total() == old account.total() + net_of(result)
  claim total_earned(result) == @earned_on(date) and total_taken(result) == @taken_on(date)
  claim every line in result { lapses_only_what_is_left(line) }

  var lines = List<Line>()
  lapsed = account.lapse(date)
  if lapsed > 0 {
    lines.push(Line { date, change: :lapsed, minutes: lapsed, balance: account.balance() })
  }

  if @earnings.get(date) is some(it) and it.minutes > 0 {
    over = account.earn_up_to(it.limit, it.minutes, it.last_day)
    balance = account.balance()
    lines.push(Line { date, change: :earned(it.night), minutes: it.minutes, balance: balance + over })
    if it.limit is some(limit) and over > 0 {
      lines.push(Line { date, change: :over_limit(limit), minutes: over, balance })
    }
  }

  records = @records.get(date) else []
  for done, it in records {
    invariant account.total() == old account.total() + net_of(lines)
    invariant total_earned(lines) == @earned_on(date) and total_lapsed(lines) == lapsed
    invariant total_taken(lines) == records[..done].sum(record => record.minutes)
    invariant every line in lines { lapses_only_what_is_left(line) }

    account.spend(it.minutes)
    lines.push(Line { date, change: :taken(it), minutes: it.minutes, balance: account.balance() })
  }

  lines
}

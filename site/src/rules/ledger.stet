// Goes through what one person has earned and taken, in date order.
import time { Date }
import ./account { Account, after_earning, grown_within }
import ./policy { MostSaved }
import ./recovery { Owed }
import ./time_off { TimeOff }

pub data Earning { night: Date, minutes: Owed, last_day: Date?, limit: MostSaved? }

// Both are kept by the date on which they count.
pub data Ledger { earnings: Map<Date, Earning>, records: Map<Date, List<TimeOff>> }

pub type LineKind = lapsed | earned(night: Date) | over_limit(MostSaved) | taken(TimeOff)

// `balance` is the balance after it.
pub data Line { date: Date, kind: LineKind, minutes: Int, balance: Int }

pub data Lapse { minutes: Int, last_day: Date }

// The lines are oldest first. Those to come are what happens after today, if nothing is changed.
pub data Statement { past: List<Line>, balance: Int, to_come: List<Line> }

// Claims use these three, since their sums can't overflow.
spec fn total_earned(lines: [Line]) -> Int {
  lines.sum(line => if line.kind is :earned(_) { line.minutes } else { 0 })
}

spec fn total_taken(lines: [Line]) -> Int {
  lines.sum(line => if line.kind is :taken(_) { line.minutes } else { 0 })
}

spec fn total_lapsed(lines: [Line]) -> Int {
  lines.sum(line => if line.kind is :lapsed | :over_limit(_) { line.minutes } else { 0 })
}

pub fn earned_in(lines: [Line]) -> Int {
  claim result == total_earned(lines)

  lines.sum(line => if line.kind is :earned(_) { line.minutes } else { 0 })
}

pub fn taken_in(lines: [Line]) -> Int {
  claim result == total_taken(lines)

  lines.sum(line => if line.kind is :taken(_) { line.minutes } else { 0 })
}

pub fn lapsed_in(lines: [Line]) -> Int {
  claim result == total_lapsed(lines)

  lines.sum(line => if line.kind is :lapsed | :over_limit(_) { line.minutes } else { 0 })
}

pub fn Statement.next_lapse(self) -> Lapse? {
  line = try @to_come.first_where(it => it.kind is :lapsed)
  Lapse { minutes: line.minutes, last_day: try line.date.plus_days(-1) }
}

pub spec fn Ledger.earned_on(self, date: Date) -> Int { @earnings.get(date)?.minutes else 0 }

pub spec fn Ledger.taken_on(self, date: Date) -> Int {
  records = @records.get(date) else return 0
  records.sum(record => record.minutes)
}

pub spec fn Ledger.is_idle_on(self, date: Date) -> Bool {
  @earned_on(date) == 0 and @taken_on(date) == 0
}

pub spec fn is_in_order(dates: [Date]) -> Bool {
  every later in 0..dates.size {
    every earlier in 0..later { dates[earlier] < dates[later] }
  }
}

spec fn net_of(lines: [Line]) -> Int {
  total_earned(lines) - total_taken(lines) - total_lapsed(lines)
}

// If a minute that had been taken could lapse too, a lapse could overdraw the balance.
spec fn lapses_only_what_is_left(line: Line) -> Bool {
  if line.kind is :lapsed | :over_limit(_) { line.minutes > 0 and line.balance >= 0 }
}

// The balance at the end of a day, given what was left of it that morning.
pub spec fn Ledger.closing_balance(self, day: Date, opening: Int) -> Int {
  earning = @earnings.get(day) else return opening - @taken_on(day)
  grown_within(earning.limit, opening, opening + earning.minutes) - @taken_on(day)
}

// How a day's earning changes what will be left on a date.
pub spec fn Ledger.after_morning(self, day: Date, left: Int, date: Date) -> Int {
  it = @earnings.get(day) else return left
  grown_within(it.limit, left, after_earning(left, it.minutes, it.last_day, date))
}

// What would be left on a date, if only these days were counted.
pub spec fn Ledger.left_after(self, days: [Date], date: Date) -> Int {
  day = days.last() else return 0
  earlier = days[..days.size - 1]
  min(
    @after_morning(day, @left_after(earlier, max(date, day)), date),
    @closing_balance(day, @left_after(earlier, day)),
  )
}

pub fn Ledger.statement(self, today: Date) -> Statement {
  claim result.balance
    == total_earned(result.past) - total_taken(result.past) - total_lapsed(result.past)
  claim every line in result.past { lapses_only_what_is_left(line) }

  // Everything up to today is counted once, and nothing later is.
  spec earlier = @dates_before(today)
  claim total_earned(result.past) == earlier.sum(date => @earned_on(date)) + @earned_on(today)
  claim total_taken(result.past) == earlier.sum(date => @taken_on(date)) + @taken_on(today)

  claim result.balance == @closing_balance(today, @left_after(earlier, today))

  var account = Account()
  var past = @post(edit account, @dates_before(today))
  past.append(@post_day(edit account, today))
  balance = account.balance()
  Statement { past, balance, to_come: @post(edit account, @dates().filter(date => date > today)) }
}

pub fn Ledger.dates_before(self, today: Date) -> List<Date> {
  claim is_in_order(result) and every date in result { date < today }
  claim every date: Date { result.has(date) or date >= today or @is_idle_on(date) }

  @dates().filter(date => date < today)
}

// Lists each date on which something is earned or taken, or may lapse.
fn Ledger.dates(self) -> List<Date> {
  claim is_in_order(result)
  claim every date: Date { result.has(date) or @is_idle_on(date) }

  lapses = @earnings.values().filter_map(earning => (try earning.last_day).plus_days(1))
  Set.of(@earnings.keys() + @records.keys() + lapses).keys().sorted()
}

fn Ledger.post(self, edit account: Account, dates: [Date]) -> List<Line> {
  claim account.total() == old account.total() + net_of(result)
  claim total_earned(result) == dates.sum(date => @earned_on(date))
  claim total_taken(result) == dates.sum(date => @taken_on(date))
  claim every line in result { lapses_only_what_is_left(line) }
  spec was_empty = every date: Date { (old account).left_on(date) == 0 }
  claim if was_empty {
    every date: Date { account.left_on(date) == @left_after(dates, date) }
  }

  var lines = List<Line>()
  for done, date in dates {
    // The lines so far account for all that has happened to the balance.
    invariant account.total() == old account.total() + net_of(lines)
    invariant total_earned(lines) == dates[..done].sum(it => @earned_on(it))
    invariant total_taken(lines) == dates[..done].sum(it => @taken_on(it))
    invariant if was_empty {
      every it: Date { account.left_on(it) == @left_after(dates[..done], it) }
    }

    lines.append(@post_day(edit account, date))
  }

  lines
}

fn Ledger.post_day(self, edit account: Account, date: Date) -> List<Line> {
  claim account.total() == old account.total() + net_of(result)
  claim total_earned(result) == @earned_on(date) and total_taken(result) == @taken_on(date)
  claim every line in result { lapses_only_what_is_left(line) }
  claim account.total() == @closing_balance(date, (old account).left_on(date))
  claim every later: Date {
    left = (old account).left_on(max(later, date))
    account.left_on(later) == min(@after_morning(date, left, later), account.total())
  }

  var lines = List<Line>()
  lapsed = account.lapse(date)
  if lapsed > 0 {
    lines.push(Line { date, kind: :lapsed, minutes: lapsed, balance: account.balance() })
  }

  if @earnings.get(date) is some(it) and it.minutes > 0 {
    over = account.earn_up_to(it.limit, it.minutes, it.last_day)
    balance = account.balance()
    lines.push(Line { date, kind: :earned(it.night), minutes: it.minutes, balance: balance + over })

    if it.limit is some(limit) and over > 0 {
      lines.push(Line { date, kind: :over_limit(limit), minutes: over, balance })
    }
  }

  spec morning = account
  records = @records.get(date) else []
  for done, it in records {
    invariant account.total() == old account.total() + net_of(lines)
    invariant total_earned(lines) == @earned_on(date)
    invariant account.total() == morning.total() - total_taken(lines)
    invariant every later: Date {
      account.left_on(later) == min(morning.left_on(later), account.total())
    }

    invariant total_taken(lines) == records[..done].sum(record => record.minutes)
    invariant every line in lines { lapses_only_what_is_left(line) }

    account.spend(it.minutes)
    lines.push(Line { date, kind: :taken(it), minutes: it.minutes, balance: account.balance() })
  }

  lines
}

// The time off that one person has in hand, and when each part of it lapses.
import time { Date }
import ./policy { MostSaved }
import ./recovery { Owed }

data Lot { minutes: Owed, last_day: Date }

pub type Account {
  lapsing: List<Lot>,
  lasting: Int,  // What never lapses. It's negative when the account is overdrawn.
}
  // Nothing is left to lapse while anything is overdrawn.
  claim @lasting >= 0 or @lapsing.is_empty()

pub fn Account.new() -> Account { Account { lapsing: [], lasting: 0 } }

// Claims use this, since its sum can't overflow.
pub spec fn Account.total(self) -> Int { @lasting + @lapsing.sum(lot => lot.minutes) }

pub fn Account.balance(self) -> Int {
  claim result == @total()

  @lasting + @lapsing.sum(lot => lot.minutes)
}

// What the balance would be on a date, if nothing more were earned or taken.
pub spec fn Account.left_on(self, date: Date) -> Int { @lasting + unlapsed(@lapsing, date) }

spec fn unlapsed(lots: [Lot], date: Date) -> Int {
  lots.sum(lot => if lot.last_day >= date { lot.minutes } else { 0 })
}

// Returns how much has lapsed by this date.
pub fn Account.lapse(edit self, today: Date) -> Int {
  claim @total() == old @left_on(today) and result == old @total() - @total()
  claim every date: Date { @left_on(date) == (old self).left_on(max(date, today)) }

  // Only time that's still in hand can lapse, so no minute is both taken and lapsed.
  claim 0 <= result <= max(0, old @total())

  before = @balance()
  @lapsing.retain(lot => lot.last_day >= today)
  before - @balance()
}

// Once an earning has lapsed, all that remains of it is what it repaid.
pub spec fn after_earning(left: Int, minutes: Int, last_day: Date?, date: Date) -> Int {
  if last_day is some(last) and last < date {
    max(left, min(left + minutes, 0))
  } else {
    left + minutes
  }
}

pub fn Account.earn(edit self, minutes: Owed, last_day: Date?) {
  claim @total() == old @total() + minutes
  claim every date: Date {
    @left_on(date) == after_earning((old self).left_on(date), minutes, last_day, date)
  }

  repaid = min(minutes, max(0, -@lasting))
  if last_day is some(last) and repaid < minutes {
    @lasting += repaid
    @lapsing.push(Lot { minutes: minutes - repaid, last_day: last })
  } else {
    @lasting += minutes
  }
}

// An amount can grow as far as the limit, and one that's already above it stays as it was.
pub spec fn grown_within(limit: MostSaved?, from: Int, to: Int) -> Int {
  if limit is some(most) { max(from, min(to, most)) } else { to }
}

// Earns it all, and returns how much then lapses for being over the limit.
pub fn Account.earn_up_to(edit self, limit: MostSaved?, minutes: Owed, last_day: Date?) -> Int {
  claim @total() == old @total() + minutes - result and 0 <= result <= minutes

  // It leaves no balance above the limit, unless it was at least that high already.
  claim if limit is some(most) { @total() <= most or @total() <= old @total() }

  // The limit takes no more than it has to, and without one nothing is taken.
  claim result == 0 or (limit is some(most) and @total() >= most)

  // The same goes for what will be left on every date.
  claim every date: Date {
    left = (old self).left_on(date)
    @left_on(date) == grown_within(limit, left, after_earning(left, minutes, last_day, date))
  }

  @earn(minutes, last_day)
  most = limit else return 0
  over = min(minutes, @balance() - most)
  if over <= 0 { return 0 }

  prove every date: Date { @left_on(date) <= @total() }
  prove every date: Date {
    if last_day is some(last) and last < date {
      @left_on(date) <= @lasting_until(last_day) - minutes or @left_on(date) <= 0
    } else {
      @left_on(date) >= @lasting_until(last_day)
    }
  }

  // The earning gives way to time that lasts at least as long, but not to time that lapses sooner,
  // or an earlier interruption could leave less on a later date.
  @cut(over, max(most, @lasting_until(last_day) - minutes))
  over
}

fn Account.lasting_until(self, last_day: Date?) -> Int {
  last = last_day else return @lasting
  @lasting + @lapsing.sum(lot => if lot.last_day >= last { lot.minutes } else { 0 })
}

// Going from what lasts longest to what lapses soonest, it passes over `spared` minutes and then
// takes out the next `minutes`.
fn Account.cut(edit self, minutes: Int, spared: Int) {
  proved require minutes >= 0 and spared >= 0
  claim @total() == uncut(old @total(), minutes, spared)
  claim every date: Date {
    @left_on(date) == uncut((old self).left_on(date), minutes, spared)
  }

  var passed = @lasting
  var kept = List<Lot>()
  lots = @lapsing.sorted_by(lot => lot.last_day).reversed()
  for done, lot in lots {
    invariant passed == @lasting + lots[..done].sum(it => it.minutes)
    invariant uncut(@lasting, minutes, spared) + kept.sum(it => it.minutes)
      == uncut(passed, minutes, spared)
    invariant every date: Date {
      uncut(@lasting, minutes, spared) + unlapsed(kept, date)
        == uncut(@lasting + unlapsed(lots[..done], date), minutes, spared)
    }

    invariant every date: Date {
      if done > 0 and date <= lots[done - 1].last_day {
        @lasting + unlapsed(lots[..done], date) == passed
      }
    }

    left = after_cut(passed + lot.minutes, minutes, spared) - after_cut(passed, minutes, spared)
    if left > 0 { kept.push(Lot { ..lot, minutes: left }) }
    passed += lot.minutes
  }

  @lasting = after_cut(@lasting, minutes, spared)
  @lapsing = kept
}

// How many of the first `count` minutes a cut leaves.
fn after_cut(count: Int, minutes: Int, spared: Int) -> Int {
  min(count, max(spared, count - minutes))
}

// Claims use this, since its numbers can't overflow.
spec fn uncut(count: Int, minutes: Int, spared: Int) -> Int {
  count - min(minutes, max(0, count - spared))
}

pub fn Account.spend(edit self, minutes: Owed) {
  claim @total() == old @total() - minutes

  // It uses what would lapse soonest, so as much as possible is left on every date.
  claim every date: Date { @left_on(date) == min((old self).left_on(date), @total()) }

  var wanted: Owed = minutes
  while wanted > 0 and @lapsing.min_by(lot => lot.last_day) is some(soonest) {
    invariant @lasting == old @lasting and (@lasting >= 0 or @lapsing.is_empty())
    invariant @lapsing.sum(lot => lot.minutes) - wanted
      == (old @lapsing).sum(lot => lot.minutes) - minutes
    invariant every date: Date {
      unlapsed(@lapsing, date)
        == min(unlapsed(old @lapsing, date), @lapsing.sum(lot => lot.minutes))
    }

    lot = @lapsing.remove(@lapsing.find(soonest) else panic("it came from this list"))
    used = min(wanted, lot.minutes)
    if used < lot.minutes { @lapsing.push(Lot { ..lot, minutes: lot.minutes - used }) }
    wanted -= used
  }

  @lasting -= wanted
}

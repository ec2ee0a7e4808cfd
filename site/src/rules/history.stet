// A setting that changes on given dates, so that changing it doesn't rewrite earlier nights.
import time { Date }

pub data Dated<T> { from: Date, value: T }

pub data History<T> { changes: List<Dated<T>> = [] }

pub fn History.on<T: Copy>(self, date: Date) -> Dated<T>? {
  @changes.last_where(change => change.from <= date)
}

// Lists the first dates of the values that a new one from this date would discard.
pub fn History.discarded_by<T: Copy>(self, from: Date) -> List<Date> {
  claim every date in result { date > from and @changes.any(change => change.from == date) }

  @changes.map(change => change.from).filter(date => date > from)
}

// The value holds from this date on, in place of any that were to begin later.
pub fn History.set_from<T: Copy + Owned + Equal>(edit self, from: Date, value: T) {
  claim every date: Date {
    @on(date) == if date >= from { some(Dated { from, value }) } else { (old self).on(date) }
  }

  // Apart from one that it corrects, each value is either kept or was listed as discarded.
  claim every change in old @changes {
    change.from == from or @changes.has(change) != (old self).discarded_by(from).has(change.from)
  }

  @changes.retain(change => change.from < from)
  @changes.push(Dated { from, value })
}

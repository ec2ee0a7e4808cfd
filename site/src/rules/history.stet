// A setting that changes on given dates, so that changing it doesn't rewrite earlier nights.
import json { Json }
import time { Date }

pub data Dated<T> { from: Date, value: T }

pub data History<T> { by_date: List<Dated<T>> = [] }

// Saved diaries and files know it by this name.
pub History<T: Json> is Json { by_date as "changes" }

pub fn History.on<T: Copy>(self, date: Date) -> Dated<T>? {
  @by_date.last_where(it => it.from <= date)
}

// Lists the first dates of the values that a new one from this date would discard.
pub fn History.discarded_by<T: Copy>(self, from: Date) -> List<Date> {
  claim every date in result { date > from and @by_date.any(it => it.from == date) }

  @by_date.map(it => it.from).filter(date => date > from)
}

// The value holds from this date on, in place of any that were to begin later.
pub fn History.set_from<T: Copy + Owned + Equal>(edit self, from: Date, value: T) {
  claim every date: Date {
    @on(date) == if date >= from { some(Dated { from, value }) } else { (old self).on(date) }
  }

  // Apart from one that it corrects, each value is either kept or was listed as discarded.
  claim every it in old @by_date {
    it.from == from or @by_date.has(it) != (old self).discarded_by(from).has(it.from)
  }

  @by_date.retain(it => it.from < from)
  @by_date.push(Dated { from, value })
}

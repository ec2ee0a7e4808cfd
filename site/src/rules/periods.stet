// The stretches of the diary that people and causes are compared over.
import time { Date }
import ./diary { Diary, earliest_date }

pub table Period | label: Str | nights: Int? {
  month          | "30 days"  | 30
  quarter        | "3 months" | 91
  half_year      | "6 months" | 182
  year           | "1 year"   | 365
  whole          | "All"      | none
}

// It goes by the button's words, and not by the table's numbers, so a slip in either is refused.
spec fn is_within(period: Period, nights_ago: Int) -> Bool {
  match period.label {
    "30 days" => nights_ago < 30
    "3 months" => nights_ago < 13 * 7
    "6 months" => nights_ago < 26 * 7
    "1 year" => nights_ago < 365
    else => period.label == "All"
  }
}

// Tonight and the nights that are still to come aren't covered yet, so they're never counted.
pub fn Period.dates(self, diary: Diary, last_night: Date) -> List<Date> {
  claim every date in result {
    date <= last_night and is_within(self, time.days_between(date, last_night))
  }

  // No night of the period that was covered or has an interruption is left out, or comes twice.
  claim every date: Date {
    if earliest_date <= date <= last_night
        and is_within(self, time.days_between(date, last_night)) {
      result.has(date) or not diary.has_record_of(date)
    }
  }

  claim every i in 1..result.size { time.days_between(result[i - 1], result[i]) == 1 }

  begun = diary.first_date() else return []
  first = if @nights is some(count) { last_night.plus_days(1 - count) else begun } else { begun }
  max(begun, first).through(last_night)
}

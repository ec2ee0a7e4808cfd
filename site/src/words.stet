// How lengths of time and dates are written, everywhere on the page.
import locale
import time { Date }
import ./local_time { shifted }
import ./rules/clock { ClockChange }
import ./rules/span { Span }

pub fn duration(minutes: Int) -> Text {
  match (minutes / 60, minutes % 60) {
    (0, rest) => "{rest}m"
    (hours, 0) => "{hours}h"
    (hours, rest) => "{hours}h {rest}m"
  }
}

expect [0, 45, 60, 125].map(duration) == ["0m", "45m", "1h", "2h 5m"]

pub fn short_date(date: Date) -> Text {
  "{locale.date(date, :short_weekday)}, {locale.date(date, :month_and_day)}"
}

pub fn morning_name(night: Date) -> Text { locale.date(shifted(night, 1), :weekday) }

pub fn times(span: Span, clocks: ClockChange) -> Text {
  "{clocks.time_at(span.from)}–{clocks.time_at(span.to)}"
}

pub fn date_range(dates: [Date]) -> Text {
  (first, last) = (dates.first() else return "", dates[dates.size - 1])
  if first == last { short_date(first) } else { "{short_date(first)} to {short_date(last)}" }
}

pub fn date_list(dates: [Date]) -> Text { dates.map(date => locale.date(date)).join(" and ") }

pub fn record_count(count: Int) -> Text { "{count.with_noun("record", "records")} of time off" }

pub fn percent(part: Int, whole: Int) -> Text { "{(part * 100 + whole / 2) / max(whole, 1)}%" }

expect [percent(1, 3), percent(2, 3), percent(0, 0)] == ["33%", "67%", "0%"]

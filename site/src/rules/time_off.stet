// The records of time off that people have taken or booked.
import time { Date }
import unicode
import ./diary { Diary, earliest_date }
import ./entry { read_duration }
import ./name { Name }
import ./night { Length }
import ./policy { Policy }

pub const most_days_ahead = 365

// A Length is up to 12 hours, which is the longest that a working day can be.
pub data TimeOff { key id: Text, person: Name, date: Date, minutes: Length, note: Text = "" }

pub table RecordMistake | field: Str {
  unknown_person        | "person"
  date_out_of_range     | "date"
  not_a_working_day     | "date"
  no_length             | "length"
  over_a_working_day    | "length"
}

// A record as it's being typed.
pub data Draft { id: Text, person: Text, date: Date?, length: Text = "", note: Text = "" }

pub fn Draft.read(self) -> TimeOff {
  person = Name.of(@person) else fail RecordMistake.unknown_person
  date = @date else fail RecordMistake.date_out_of_range
  typed = read_duration(@length) else fail RecordMistake.no_length
  if typed < 1 { fail RecordMistake.no_length }
  minutes = Length.of(typed) else fail RecordMistake.over_a_working_day
  TimeOff { id: @id, person, date, minutes, note: unicode.trim(@note) }
}

// A day goes by the policy of the night before it.
pub fn policy_for_day(diary: Diary, date: Date) -> Policy {
  claim every night: Date {
    if night.plus_days(1) == date { result == diary.policy_on(night) }
  }

  diary.policy_on(date.plus_days(-1) else date)
}

// This takes the place of any record that has its id.
pub fn save_time_off(edit diary: Diary, record: TimeOff, today: Date) {
  spec policy = policy_for_day(old diary, record.date)
  spec others = (old diary).time_off.filter(it => it.id != record.id)
  claim succeeds
    == ((old diary).people().has(record.person)
      and record.date.year >= 2000
      and time.days_between(today, record.date) <= 365
      and policy.is_working_day(record.date)
      and taken_on(others, record.person, record.date) + record.minutes <= policy.day_length)
  claim if fails { identical(diary, old diary) }

  // Nobody is left with more than a working day off on that date.
  claim if succeeds {
    taken_on(diary.time_off, record.person, record.date) <= policy.day_length
  }

  claim if succeeds { diary.time_off == others + [record] }
  claim identical(diary, Diary { ..old diary, time_off: diary.time_off })

  if not diary.people().has(record.person) { fail RecordMistake.unknown_person }
  if record.date < earliest_date or time.days_between(today, record.date) > most_days_ahead {
    fail RecordMistake.date_out_of_range
  }

  terms = policy_for_day(diary, record.date)
  if not terms.is_working_day(record.date) { fail RecordMistake.not_a_working_day }
  records = diary.time_off.filter(it => it.id != record.id) + [record]
  if taken_on(records, record.person, record.date) > terms.day_length {
    fail RecordMistake.over_a_working_day
  }

  diary.time_off = records
}

fn taken_on(records: [TimeOff], person: Name, date: Date) -> Int {
  records.sum(it => if it.person == person and it.date == date { it.minutes } else { 0 })
}

pub fn remove_time_off(edit diary: Diary, id: Str) {
  claim diary.time_off == (old diary).time_off.filter(it => it.id != id)
  claim identical(diary, Diary { ..old diary, time_off: diary.time_off })

  diary.time_off.retain(it => it.id != id)
}

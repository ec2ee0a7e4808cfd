// A policy as it's being typed.
import ../rules/clock { ClockTime }
import ../rules/entry { read_duration }
import ../rules/policy {
  DayLength, Flaw, Hours, LapseDays, LeastTimeOff, MostSaved, NeededRest, Percent, Policy, Step,
  Weekday, WorkingDays, find_flaw,
}
import ../rules/rest { Settling, ShortestSleep }
import ../words { duration }

pub table Field    | label: Str                  | allowed: Str                     | hint: Str {
  bedtime          | "Bedtime"                   | "a time, such as 23:00"          | ""
  get_up           | "Getting up"                | "a time, such as 07:00"          | ""
  settling         | "Time to fall asleep again" | "from 0m to 2h"                  | "It's added after each interruption."
  shortest_sleep   | "Shortest real sleep"       | "from 1m to 2h"                  | "Interruptions with less between them are merged."
  usual_start      | "Usual start"               | "a time, such as 09:00"          | ""
  latest_start     | "Latest start"              | "a time, such as 13:00"          | "Any later, and the day is off."
  needed_rest      | "Unbroken rest needed"      | "from 0m to 12h"                 | "A night without it is bad, and work starts later by at least the shortfall."
  time_off_percent | "Share of lost rest"        | "from 0% to 500%"                | "150% is time and a half."
  least_time_off   | "Least time off"            | "from 0m to 8h"                  | "It's owed for any night that lost rest."
  step             | "Round up to"               | "from 1m to 1h"                  | "Late starts are rounded up too."
  day_length       | "Length of a working day"   | "from 1h to 12h"                 | "It's the most that can be taken off on one date."
  lapses_after     | "Lapses after"              | "from 1 to 730 days, or “never”" | "Give a number of days, or “never”."
  most_saved       | "Most saved up"             | "from 1h to 400h, or “no limit”" | "Give a length, or “no limit”. What's earned above it lapses."
}

// One with no field is about the working days, which are ticked and not typed.
pub data Problem { field: Field?, message: Text }

// It has a text for each Field, in their order.
pub data Typed { texts: List<Text>, working_days: List<Weekday> }

pub fn Typed.of(policy: Policy) -> Typed {
  Typed { texts: Field.all.map(field => text_of(field, policy)), working_days: policy.working_days }
}

pub fn Typed.set_working(edit self, day: Weekday, is_working: Bool) {
  @working_days =
    Weekday.all.filter(it => if it == day { is_working } else { @working_days.has(it) })
}

fn text_of(field: Field, policy: Policy) -> Text {
  match field {
    :bedtime => "{policy.hours.bedtime}"
    :get_up => "{policy.hours.get_up}"
    :settling => duration(policy.settling)
    :shortest_sleep => duration(policy.shortest_sleep)
    :usual_start => "{policy.hours.usual_start}"
    :latest_start => "{policy.hours.latest_start}"
    :needed_rest => duration(policy.needed_rest)
    :time_off_percent => "{policy.time_off_percent}%"
    :least_time_off => duration(policy.least_time_off)
    :step => duration(policy.step)
    :day_length => duration(policy.day_length)
    :lapses_after => if policy.lapses_after is some(days) {
      days.with_noun("day", "days")
    } else {
      "never"
    }
    :most_saved => if policy.most_saved is some(limit) { duration(limit) } else { "no limit" }
  }
}

pub fn Typed.read(self) -> Policy {
  hours = Hours {
    bedtime: @time(:bedtime),
    get_up: @time(:get_up),
    usual_start: @time(:usual_start),
    latest_start: @time(:latest_start),
  }

  needed_rest = NeededRest.of(@minutes(:needed_rest)) else fail misfit(:needed_rest)
  if find_flaw(hours, needed_rest) is some(flaw) { fail explain(flaw) }
  Policy {
    hours,
    settling: Settling.of(@minutes(:settling)) else fail misfit(:settling),
    shortest_sleep: ShortestSleep.of(@minutes(:shortest_sleep)) else fail misfit(:shortest_sleep),
    needed_rest,
    time_off_percent: Percent.of(@percent(:time_off_percent)) else fail misfit(:time_off_percent),
    least_time_off: LeastTimeOff.of(@minutes(:least_time_off)) else fail misfit(:least_time_off),
    step: Step.of(@minutes(:step)) else fail misfit(:step),
    working_days: WorkingDays.of(@working_days)
      else fail Problem { field: none, message: "Choose at least one working day." },
    day_length: DayLength.of(@minutes(:day_length)) else fail misfit(:day_length),
    lapses_after: @lapse(),
    most_saved: @limit(),
  }
}

fn Typed.lapse(self) -> LapseDays? {
  typed = @texts[Int(Field.lapses_after)].trim().lower_ascii()
  if typed == "never" { return none }
  (digits, unit) = typed.cut('d')
  if (unit else "") is not ("" | "ay" | "ays") { fail misfit(:lapses_after) }
  days = digits.trim().parse_digits(10) else fail misfit(:lapses_after)
  some(LapseDays.of(days) else fail misfit(:lapses_after))
}

fn Typed.limit(self) -> MostSaved? {
  if @texts[Int(Field.most_saved)].trim().lower_ascii() == "no limit" { return none }
  some(MostSaved.of(@minutes(:most_saved)) else fail misfit(:most_saved))
}

fn Typed.time(self, field: Field) -> ClockTime {
  ClockTime.read(@texts[Int(field)]) else fail misfit(field)
}

fn Typed.minutes(self, field: Field) -> Int {
  read_duration(@texts[Int(field)]) else fail misfit(field)
}

fn Typed.percent(self, field: Field) -> Int {
  @texts[Int(field)].replace("%", "").trim().parse_digits(10) else fail misfit(field)
}

fn misfit(field: Field) -> Problem {
  Problem { field, message: "This has to be {field.allowed}." }
}

fn explain(flaw: Flaw) -> Problem {
  match flaw {
    :gets_up_after_noon => Problem { field: :get_up, message: "A night has to end by 12:00." }
    :too_little_sleep => Problem {
      field: :bedtime,
      message: "This has to be at least 4h before getting up. Is it on the 24-hour clock?",
    }
    :starts_in_bed => Problem {
      field: :usual_start,
      message: "Work can't start before getting up.",
    }
    :latest_before_usual => Problem {
      field: :latest_start,
      message: "This can't be before the usual start.",
    }
    :rest_cannot_fit => Problem {
      field: :needed_rest,
      message: "That's longer than the whole night.",
    }
  }
}

test "any policy reads back from its texts" (policy: Policy) {
  expect Typed.of(policy).read() == policy
}

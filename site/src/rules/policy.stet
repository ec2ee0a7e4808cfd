// A team's own terms for rest and recovery.
import time { Date }
import ./clock { ClockChange, ClockTime, at, noon }
import ./rest { Settling, ShortestSleep, Sleep }
import ./span { Span }

pub const shortest_night = 4 * 60

pub type NeededRest = Int where 0 <= it <= 720, "must be from 0 to 720 minutes"
pub type Percent = Int where 0 <= it <= 500, "must be from 0 to 500 percent"
pub type LeastTimeOff = Int where 0 <= it <= 480, "must be from 0 to 480 minutes"
pub type Step = Int where 1 <= it <= 60, "must be from 1 to 60 minutes"
pub type DayLength = Int where 60 <= it <= 720, "must be from 60 to 720 minutes"
pub type LapseDays = Int where 1 <= it <= 730, "must be from 1 to 730 days"
pub type MostSaved = Int where 60 <= it <= 24_000, "must be from 60 to 24000 minutes"

pub table Weekday | label: Str {
  monday          | "Mon"
  tuesday         | "Tue"
  wednesday       | "Wed"
  thursday        | "Thu"
  friday          | "Fri"
  saturday        | "Sat"
  sunday          | "Sun"
}

pub type WorkingDays = List<Weekday> where it.size > 0, "must have at least one day"

pub const monday_to_friday: WorkingDays = [:monday, :tuesday, :wednesday, :thursday, :friday]

pub data Hours {
  bedtime: ClockTime,
  get_up: ClockTime,
  usual_start: ClockTime,
  latest_start: ClockTime,
}

pub type Flaw =
  | gets_up_after_noon
  | too_little_sleep
  | starts_in_bed
  | latest_before_usual
  | rest_cannot_fit

pub fn Hours.in_bed(self) -> Int { @get_up.next_day() - @bedtime.in_night() }

pub fn find_flaw(hours: Hours, needed_rest: NeededRest) -> Flaw? {
  if hours.get_up.since_midnight > noon { return :gets_up_after_noon }
  if hours.in_bed() < shortest_night { return :too_little_sleep }
  if hours.usual_start.next_day() < hours.get_up.next_day() { return :starts_in_bed }
  if hours.latest_start.next_day() < hours.usual_start.next_day() { return :latest_before_usual }
  if needed_rest > hours.in_bed() { return :rest_cannot_fit }
  none
}

pub data Policy {
  hours: Hours,
  settling: Settling,
  shortest_sleep: ShortestSleep,
  needed_rest: NeededRest,       // A night with no stretch this long is a bad one.
  time_off_percent: Percent,     // Time off is this share of the rest that was lost,
  least_time_off: LeastTimeOff,  // and at least this much if any was.
  step: Step,                    // Late starts and time off are rounded up to this.
  // An older policy lacks some of these, and its answers stay the same with their defaults.
  working_days: WorkingDays = [
    :monday, :tuesday, :wednesday, :thursday, :friday, :saturday, :sunday,
  ],
  day_length: DayLength = 8 * 60,
  lapses_after: LapseDays? = none,
  most_saved: MostSaved? = none,
} where find_flaw(hours, needed_rest) is none

pub const standard = Policy {
  hours: Hours { bedtime: at(23), get_up: at(7), usual_start: at(9), latest_start: at(13) },
  settling: 15,
  shortest_sleep: 45,
  needed_rest: 5 * 60,
  time_off_percent: 100,
  least_time_off: 30,
  step: 15,
}

pub fn Policy.sleep(self, clocks: ClockChange) -> Sleep {
  from = clocks.minute_of(@hours.bedtime.in_night())
  to = clocks.minute_of(@hours.get_up.next_day())
  Sleep { hours: Span { from, to }, settling: @settling, shortest: @shortest_sleep }
}

pub fn Policy.is_working_day(self, date: Date) -> Bool {
  @working_days.any(day => Int(day) + 1 == date.weekday())
}

pub fn Policy.works_morning_after(self, night: Date) -> Bool {
  claim if night.plus_days(1) is some(morning) { result == @is_working_day(morning) }

  @working_days.any(day => Int(day) == night.weekday() % 7)
}

test "a policy whose hours make no sense has a flaw" {
  hours = standard.hours
  expect find_flaw(hours, 480) is none
  expect find_flaw(hours, 481) == :rest_cannot_fit
  expect find_flaw(Hours { ..hours, get_up: at(19) }, 0) == :gets_up_after_noon
  expect find_flaw(Hours { ..hours, bedtime: at(3, 1) }, 0) == :too_little_sleep
  expect find_flaw(Hours { ..hours, bedtime: at(11) }, 0) == :too_little_sleep
  expect find_flaw(Hours { ..hours, usual_start: at(6, 59) }, 0) == :starts_in_bed
  expect find_flaw(Hours { ..hours, latest_start: at(8, 59) }, 0) == :latest_before_usual
}

// What a policy owes for a night. Nothing here depends on how many times someone was woken, since
// one more incident can merge two wake-ups into one, and would then reduce what's owed.
import ./clock { ClockChange, ClockTime }
import ./policy { Policy, Step }
import ./span { Minute, Span, goes_on_through, is_inside }

// The three things that can each put off the start of work.
pub data Toll {
  lost: Minute,       // The rest that was lost.
  shortfall: Minute,  // How far the longest rest fell short of what's needed.
  overrun: Minute,    // How long an incident went on past the usual start.
}

pub type Owed = Int where 0 <= it <= 20_000

pub type Morning =
  | start(ClockTime)
  | day_off  // The start would be past the latest one.
  | no_work  // It isn't a working day.

pub data Recovery {
  delay: Owed,
  waited: Owed = 0,  // The part of the delay that's only there to get clear of an incident.
  morning: Morning,
  time_off: Owed,
  in_lieu: Owed = 0,  // The part of the time off that stands in for a late start.
}

pub fn round_up(minutes: Int, step: Step) -> Int {
  require 0 <= minutes <= 15_000
  claim minutes <= result < minutes + step and result % step == 0

  minutes.ceil_div(step) * step
}

pub spec fn starts_after_delay(policy: Policy, recovery: Recovery) -> Bool {
  start = policy.hours.usual_start.next_day() + recovery.delay
  match recovery.morning {
    :start(time) => time.next_day() == start and start <= policy.hours.latest_start.next_day()
    :day_off => start > policy.hours.latest_start.next_day()
    :no_work => false
  }
}

pub fn recover(policy: Policy, toll: Toll) -> Recovery {
  // Work is put off by the largest of the three, and by less than a step more.
  spec largest = max(toll.lost, max(toll.shortfall, toll.overrun))
  claim largest <= result.delay < largest + policy.step
  claim starts_after_delay(policy, result)
  claim result.in_lieu == 0

  // Rounding never costs the person who was woken.
  claim result.time_off * 100 >= toll.lost * policy.time_off_percent
  claim if toll.lost > 0 { result.time_off >= policy.least_time_off } else { result.time_off == 0 }

  // Nor does it ever add a whole step.
  claim (result.time_off - policy.step) * 100
    < max(toll.lost * policy.time_off_percent, policy.least_time_off * 100)

  delay = round_up(max(toll.lost, max(toll.shortfall, toll.overrun)), policy.step)
  Recovery {
    delay,
    morning: morning_after(policy, delay),
    time_off: time_off_for(policy, toll.lost),
  }
}

fn morning_after(policy: Policy, delay: Owed) -> Morning {
  reading = policy.hours.usual_start.next_day() + delay
  is_day_off = reading > policy.hours.latest_start.next_day()
  if is_day_off { :day_off } else { :start(ClockTime.from_reading(reading)) }
}

spec fn starts_inside(policy: Policy, delay: Owed, clocks: ClockChange, incidents: [Span]) -> Bool {
  morning_after(policy, delay) is :start(start)
    and is_inside(clocks.minute_of(start.next_day()), incidents)
}

// Moves the start a step later for as long as it falls inside an incident.
pub fn wait_out(
  policy: Policy,
  owed: Recovery,
  clocks: ClockChange,
  incidents: [Span],
) -> Recovery {
  require owed.delay % policy.step == 0
  claim result.delay == owed.delay + result.waited and result.time_off == owed.time_off
  claim result.in_lieu == owed.in_lieu
  claim starts_after_delay(policy, result)

  // It stops at the first step that's clear, or that's past the latest start.
  claim result.delay % policy.step == 0
  claim not starts_inside(policy, result.delay, clocks, incidents)
  claim every delay in owed.delay..result.delay {
    delay % policy.step != 0 or starts_inside(policy, delay, clocks, incidents)
  }

  var delay = owed.delay
  while morning_after(policy, delay) is :start(start)
      and goes_on_through(incidents, clocks.minute_of(start.next_day())) {
    delay += policy.step
  }

  Recovery { ..owed, delay, waited: delay - owed.delay, morning: morning_after(policy, delay) }
}

// With no work, it says whether the day would have been off.
pub fn Recovery.is_past_latest_start(self, policy: Policy) -> Bool {
  morning_after(policy, @delay) == :day_off
}

// A morning that isn't a working day has no start, so its late start is owed as time off.
pub fn without_work(policy: Policy, owed: Recovery) -> Recovery {
  claim result.morning == :no_work and result.delay == owed.delay and result.waited == owed.waited
  claim result.time_off == owed.time_off + result.in_lieu
  claim result.in_lieu
    == if owed.morning == :day_off or owed.delay > policy.day_length {
      policy.day_length
    } else {
      owed.delay
    }

  in_lieu = if owed.morning == :day_off {
    policy.day_length
  } else {
    min(owed.delay, policy.day_length)
  }

  Recovery { ..owed, morning: :no_work, time_off: owed.time_off + in_lieu, in_lieu }
}

fn time_off_for(policy: Policy, lost: Minute) -> Owed {
  if lost == 0 { return 0 }
  earned = (lost * policy.time_off_percent).ceil_div(100)
  round_up(max(earned, policy.least_time_off), policy.step)
}

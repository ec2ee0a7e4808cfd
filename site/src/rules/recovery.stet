// What a policy owes for a night. Nothing here depends on how many times someone was woken, since
// one more incident can merge two wake-ups into one, and would then reduce what's owed.
import ./clock { ClockTime }
import ./policy { Policy, Step }
import ./span { Minute }

// The three things that can each put off the start of work.
pub data Toll {
  lost: Minute,       // The rest that was lost.
  shortfall: Minute,  // How far the longest rest fell short of what's needed.
  overrun: Minute,    // How long an incident went on past the usual start.
}

pub type Owed = Int where 0 <= it <= 20_000

pub data Recovery {
  delay: Owed,
  start: ClockTime?,  // It's none if work would start so late that the day is off.
  time_off: Owed,
}

pub fn round_up(minutes: Int, step: Step) -> Int {
  require 0 <= minutes <= 15_000
  claim minutes <= result < minutes + step and result % step == 0

  minutes.ceil_div(step) * step
}

pub fn recover(policy: Policy, toll: Toll) -> Recovery {
  // Work is put off by the largest of the three, and by less than a step more.
  spec largest = max(toll.lost, max(toll.shortfall, toll.overrun))
  claim largest <= result.delay < largest + policy.step

  spec start = policy.hours.usual_start.next_day() + result.delay
  claim match result.start {
    some(time) => time.next_day() == start and start <= policy.hours.latest_start.next_day()
    none => start > policy.hours.latest_start.next_day()
  }

  // Rounding never costs the person who was woken.
  claim result.time_off * 100 >= toll.lost * policy.time_off_percent
  claim if toll.lost > 0 { result.time_off >= policy.least_time_off } else { result.time_off == 0 }

  // Nor does it ever add a whole step.
  claim (result.time_off - policy.step) * 100
    < max(toll.lost * policy.time_off_percent, policy.least_time_off * 100)

  delay = round_up(max(toll.lost, max(toll.shortfall, toll.overrun)), policy.step)
  reading = policy.hours.usual_start.next_day() + delay
  is_day_off = reading > policy.hours.latest_start.next_day()
  Recovery {
    delay,
    start: if is_day_off { none } else { ClockTime.from_reading(reading) },
    time_off: time_off_for(policy, toll.lost),
  }
}

fn time_off_for(policy: Policy, lost: Minute) -> Owed {
  if lost == 0 { return 0 }
  earned = (lost * policy.time_off_percent).ceil_div(100)
  round_up(max(earned, policy.least_time_off), policy.step)
}

pub spec fn owes_no_less(after: Recovery, before: Recovery) -> Bool {
  after.time_off >= before.time_off
    and after.delay >= before.delay
    and if after.start is some(later) {
      before.start is some(earlier) and later.since_midnight >= earlier.since_midnight
    }
}

pub proof fn heavier_toll_owes_no_less(policy: Policy, light: Toll, heavy: Toll) {
  require heavy.lost >= light.lost,
    heavy.shortfall >= light.shortfall,
    heavy.overrun >= light.overrun
  claim owes_no_less(recover(policy, heavy), recover(policy, light))
}

// What more interruptions, repeated ones or none at all do to what a night is owed.
import ../night { Night, Outcome }
import ../policy { Policy, standard }
import ../recovery { Recovery, Toll, recover }
import ./losing_rest {
  is_covered_by, more_incidents_never_add_rest, overlap_counts_once, quiet_night_is_whole,
}

spec fn owes_no_less(after: Recovery, before: Recovery) -> Bool {
  after.time_off >= before.time_off and after.delay >= before.delay and match after.morning {
    :start(later) =>
      before.morning is :start(earlier) and later.since_midnight >= earlier.since_midnight
    :day_off => before.morning != :no_work
    :no_work => before.morning == :no_work
  }
}

pub spec fn is_no_better(after: Outcome, before: Outcome) -> Bool {
  after.rest.longest <= before.rest.longest
    and after.rest.lost >= before.rest.lost
    and owes_no_less(after.recovery, before.recovery)
    and Int(after.grade) >= Int(before.grade)
}

// Adding interruptions never lengthens the rest that's recorded, or reduces the recovery that's
// owed.
pub proof fn adding_never_helps(night: Night, more: Night) {
  require more.date == night.date, more.policy == night.policy, more.clocks == night.clocks
  require every interruption in night.interruptions { more.interruptions.has(interruption) }
  claim is_no_better(more.assess(), night.assess())

  more_incidents_never_add_rest(night.sleep(), night.incidents(), more.incidents())
  heavier_toll_owes_no_less(night.policy, night.assess().toll, more.assess().toll)
  prove owes_no_less(
    more.owed_on_working_day(more.assess().toll),
    night.owed_on_working_day(night.assess().toll),
  )
}

// Nobody earns anything from an interruption that repeats another, or falls within it.
pub proof fn repeats_earn_nothing(night: Night, more: Night) {
  require more.date == night.date, more.policy == night.policy, more.clocks == night.clocks
  require is_covered_by(night.incidents(), more.incidents())
  require is_covered_by(more.incidents(), night.incidents())
  claim more.assess().recovery == night.assess().recovery

  overlap_counts_once(night.sleep(), night.incidents(), more.incidents())
  toll = night.assess().toll
  prove more.assess().toll == toll
  prove more.owed_on_working_day(toll) == night.owed_on_working_day(toll)
}

pub proof fn quiet_night_owes_nothing(night: Night) {
  require night.interruptions.is_empty()
  claim night.assess().grade == :quiet
  claim night.assess().recovery.time_off == 0
  claim night.assess().recovery.morning
    == if night.ends_on_working_day() { :start(night.policy.hours.usual_start) } else { :no_work }

  quiet_night_is_whole(night.sleep(), night.incidents())
}

// An older policy has the suggested working days, so each of its nights is owed what it always was.
pub proof fn older_policies_owe_the_same(night: Night) {
  require night.policy.working_days == standard.working_days
  claim night.assess().recovery == night.owed_on_working_day(night.assess().toll)
}

pub proof fn heavier_toll_owes_no_less(policy: Policy, light: Toll, heavy: Toll) {
  require heavy.lost >= light.lost,
    heavy.shortfall >= light.shortfall,
    heavy.overrun >= light.overrun
  claim owes_no_less(recover(policy, heavy), recover(policy, light))
}

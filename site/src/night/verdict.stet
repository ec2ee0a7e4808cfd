// The answers that someone wants first thing in the morning.
import ../rules/night { Night, Outcome }
import ../rules/recovery { Recovery }
import ../words { duration, morning_name }

pub view Verdict(night: Night, outcome: Outcome) {
  <div class="verdict">
    <div class="start" role="status">
      <h2>
        match outcome.recovery.morning {
          :start(time) => { "Start work at " <strong>"{time}"</strong> }
          :day_off => { "Take " <strong>"the day off"</strong> }
          :no_work => {
            "{morning_name(night.date)} is " <strong>"not a working day"</strong>
          }
        }
      </h2>
      <p>{reason(night, outcome)}</p>
    </div>
    <dl class="figures">
      <div><dt>"Longest unbroken rest"</dt><dd>{duration(outcome.rest.longest)}</dd></div>
      <div><dt>"Rest lost"</dt><dd>{duration(outcome.rest.lost)}</dd></div>
      <div><dt>"Time off earned"</dt><dd>{duration(outcome.recovery.time_off)}</dd></div>
    </dl>
  </div>
}

// It names whatever decided the start.
fn reason(night: Night, outcome: Outcome) -> Text {
  if outcome.recovery.morning == :no_work { return reason_without_work(night, outcome.recovery) }
  toll = outcome.toll
  if outcome.recovery.delay == 0 { return "No rest was lost, so it's the usual start." }
  if outcome.recovery.waited > 0 {
    return "The start was put off, since it fell inside an incident."
  }

  if toll.overrun > max(toll.lost, toll.shortfall) {
    return "An incident ran {duration(toll.overrun)} past the usual start."
  }

  if toll.shortfall > toll.lost {
    return "The longest rest was {duration(toll.shortfall)} short of the {duration(night.needed_rest())} that's needed."
  }

  "That makes up for {duration(toll.lost)} of lost rest."
}

pub fn reason_without_work(night: Night, recovery: Recovery) -> Text {
  if recovery.delay == 0 { return "No rest was lost, so there's nothing to make up." }
  missed = if recovery.is_past_latest_start(night.policy) { "a day off" } else { "a late start" }
  "In place of {missed}, {duration(recovery.in_lieu)} is added to the time off."
}

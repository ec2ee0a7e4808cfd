// Shows how the policy led to the verdict, so that anyone can check it.
import icons { Icon }
import widgets/toasts
import ../rules/night { Night, Outcome }
import ../rules/recovery { Toll }
import ../words { duration, morning_name, short_date }
import ./verdict { reason_without_work }

pub view Working(night: Night, outcome: Outcome) {
  <dl class="working">
    for (step, explanation) in steps(night, outcome) key step {
      <div><dt>{step}</dt><dd>{explanation}</dd></div>
    }
  </dl>
  <div class="row">
    <button on.click={await copy_message(message(night, outcome))}>
      <Icon name={icons.clipboard}/>"Copy a note for the team"
    </button>
    <a href="/policy">"See the policy"</a>
  </div>
}

fn steps(night: Night, outcome: Outcome) -> List<(Text, Text)> {
  [
    ("Rest", rest_step(night, outcome)),
    ("Start", start_step(night, outcome)),
    ("Time off", time_off_step(night, outcome)),
  ]
}

fn rest_step(night: Night, outcome: Outcome) -> Text {
  comparison = if outcome.toll.shortfall > 0 {
    "which is {duration(outcome.toll.shortfall)} short of"
  } else {
    "which meets"
  }

  clocks = if night.clocks.shift == 0 {
    ""
  } else {
    " The clocks changed, so these are real hours."
  }

  "{outcome.grade.label} night. The longest stretch was {duration(outcome.rest.longest)}, {comparison} the {duration(night.needed_rest())} that's needed.{clocks}"
}

// A morning with no work goes through the same steps, to say what its start would have been.
fn start_step(night: Night, outcome: Outcome) -> Text {
  (policy, recovery) = (night.policy, outcome.recovery)
  (usual, waited) = (policy.hours.usual_start, duration(recovery.waited))
  owed = recovery.delay - recovery.waited
  why = "which is {rivals(outcome.toll)}, rounded up."
  (opening, moved, too_late): (Text, Text, Text) = match recovery.morning {
    :start(_) | :day_off => (
      match (owed, recovery.waited) {
        (0, 0) => "Nothing puts off the usual {usual}."
        (0, _) => "Nothing is owed beyond the usual {usual}."
        else => "{usual} plus {duration(owed)}, {why}"
      },
      "That falls inside an incident, so it moves {waited} later, in steps of {duration(policy.step)}.",
      "That's after {policy.hours.latest_start}, so the day is off.",
    )
    :no_work => (
      "There's none, since {morning_name(night.date)} isn't a working day."
        + if owed == 0 { "" } else { " It would have been {duration(owed)} late, {why}" },
      "It would have fallen inside an incident, and moved {waited} later.",
      "That's past the latest start.",
    )
  }

  var sentences: List<Text> = [opening]
  if recovery.waited > 0 { sentences.push(moved) }
  if recovery.is_past_latest_start(policy) { sentences.push(too_late) }
  sentences.join(" ")
}

fn rivals(toll: Toll) -> Text {
  lost = "the rest lost ({duration(toll.lost)})"
  shortfall = "the shortfall ({duration(toll.shortfall)})"
  if toll.overrun == 0 { return "the longer of {lost} and {shortfall}" }
  "the longest of {lost}, {shortfall} and the incident's overrun ({duration(toll.overrun)})"
}

fn time_off_step(night: Night, outcome: Outcome) -> Text {
  (policy, recovery) = (night.policy, outcome.recovery)
  for_rest = "{duration(recovery.time_off - recovery.in_lieu)}, which is {policy.time_off_percent}% of the rest lost, at least {duration(policy.least_time_off)}, rounded up in steps of {duration(policy.step)}."
  if recovery.in_lieu == 0 {
    return if outcome.rest.lost == 0 { "None is earned, since no rest was lost." } else { for_rest }
  }

  why = if recovery.is_past_latest_start(policy) {
    "the day off, which is a whole working day"
  } else if recovery.in_lieu < recovery.delay {
    "the late start, up to one working day"
  } else {
    "the late start"
  }

  for_start = "{duration(recovery.in_lieu)} in place of {why}."
  if outcome.rest.lost == 0 { return "{for_start} No rest was lost." }
  "{for_rest} Another {for_start} That's {duration(recovery.time_off)} in all."
}

fn message(night: Night, outcome: Outcome) -> Text {
  plan = match outcome.recovery.morning {
    :start(time) => "Starting at {time}"
    :day_off => "Taking the day off"
    :no_work => "{morning_name(night.date)} isn't a working day"
  }

  var lines: List<Text> = [
    "On call {short_date(night.date)}: {night.covered_by else "nobody"}. {plan}.",
  ]
  for it in night.in_order() { lines.push("- {it.at}, {duration(it.minutes)}: {it.cause}") }
  if outcome.recovery.in_lieu > 0 { lines.push(reason_without_work(night, outcome.recovery)) }
  lines.push(
    "Longest rest {duration(outcome.rest.longest)}, time off earned {duration(outcome.recovery.time_off)}."
  )
  lines.join("\n")
}

fn copy_message(text: Text) {
  if await Clipboard.write(text) {
    toasts.show("The note is ready to paste.", kind: :success)
  } else {
    toasts.show("This browser wouldn't copy the note.", kind: :error)
  }
}

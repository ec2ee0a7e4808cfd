// Shows how the policy led to the verdict, so that anyone can check it.
import icons { Icon }
import widgets/toasts
import ../rules/night { Night, Outcome }
import ../rules/recovery { Toll }
import ../words { duration, short_date }

pub view Working(night: Night, outcome: Outcome) {
  <dl class="working">
    for (step, explanation) in steps(night, outcome) key step {
      <div><dt>{step}</dt><dd>{explanation}</dd></div>
    }
  </dl>
  <div class="row">
    <button on.click={await copy_message(message(night, outcome))}>
      <Icon name={icons.clipboard}/>"Copy a note for the team"
    </button>
    <a href="/policy">"See the policy"</a>
  </div>
}

fn steps(night: Night, outcome: Outcome) -> List<(Text, Text)> {
  [
    ("Rest", rest_step(night, outcome)),
    ("Start", start_step(night, outcome)),
    ("Time off", time_off_step(night, outcome)),
  ]
}

fn rest_step(night: Night, outcome: Outcome) -> Text {
  comparison = if outcome.toll.shortfall > 0 {
    "which is {duration(outcome.toll.shortfall)} short of"
  } else {
    "which meets"
  }

  clocks = if night.clocks.shift == 0 {
    ""
  } else {
    " The clocks changed, so these are real hours."
  }

  "{outcome.grade.label} night. The longest stretch was {duration(outcome.rest.longest)}, {comparison} the {duration(night.needed_rest())} that's needed.{clocks}"
}

fn start_step(night: Night, outcome: Outcome) -> Text {
  (hours, recovery) = (night.policy.hours, outcome.recovery)
  if recovery.delay == 0 { return "Nothing puts off the usual {hours.usual_start}." }
  owed = recovery.delay - recovery.waited
  opening = if owed == 0 {
    "Nothing is owed beyond the usual {hours.usual_start}."
  } else {
    "{hours.usual_start} plus {duration(owed)}, which is {rivals(outcome.toll)}, rounded up."
  }

  moved = if recovery.waited == 0 {
    ""
  } else {
    " That falls inside an incident, so it moves {duration(recovery.waited)} later, in steps of {duration(night.policy.step)}."
  }

  ending = if recovery.start is none {
    " That's after {hours.latest_start}, so the day is off."
  } else {
    ""
  }

  "{opening}{moved}{ending}"
}

fn rivals(toll: Toll) -> Text {
  lost = "the rest lost ({duration(toll.lost)})"
  shortfall = "the shortfall ({duration(toll.shortfall)})"
  if toll.overrun == 0 { return "the longer of {lost} and {shortfall}" }
  "the longest of {lost}, {shortfall} and the incident's overrun ({duration(toll.overrun)})"
}

fn time_off_step(night: Night, outcome: Outcome) -> Text {
  policy = night.policy
  if outcome.rest.lost == 0 { return "None is earned, since no rest was lost." }
  "{duration(outcome.recovery.time_off)}, which is {policy.time_off_percent}% of the rest lost, at least {duration(policy.least_time_off)}, rounded up in steps of {duration(policy.step)}."
}

fn message(night: Night, outcome: Outcome) -> Text {
  plan = if outcome.recovery.start is some(start) {
    "Starting at {start}"
  } else {
    "Taking the day off"
  }

  var lines: List<Text> = [
    "On call {short_date(night.date)}: {night.covered_by else "nobody"}. {plan}.",
  ]
  for it in night.in_order() { lines.push("- {it.at}, {duration(it.minutes)}: {it.cause}") }
  lines.push(
    "Longest rest {duration(outcome.rest.longest)}, time off earned {duration(outcome.recovery.time_off)}."
  )
  lines.join("\n")
}

fn copy_message(text: Text) {
  if await Clipboard.write(text) {
    toasts.show("The note is ready to paste.", kind: :success)
  } else {
    toasts.show("This browser wouldn't copy the note.", kind: :error)
  }
}

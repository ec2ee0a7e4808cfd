// One night on call, and all that follows from it.
import time { Date }
import ./clock { ClockChange, ClockTime }
import ./name { Name }
import ./policy { Policy }
import ./recovery { Recovery, Toll, recover, wait_out, without_work }
import ./rest { Rest, Sleep, measure }
import ./span { Minute, Span, is_inside }

pub type Length = Int where 1 <= it <= 720, "must be from 1 to 720 minutes"

pub data Interruption {
  key id: Text,
  at: ClockTime,
  minutes: Length,
  cause: Name,
  note: Text = "",
  is_second_time: Bool = false,  // Whether `at` is in the hour that's repeated when clocks go back.
}

pub fn Interruption.span(self, clocks: ClockChange) -> Span {
  claim result.to - result.from == @minutes and result.length() == @minutes

  // It begins when the clock showed its time, and in the right hour of two that look the same.
  claim clocks.skips(@at.in_night()) or clocks.reading_at(result.from) == @at.in_night()
  claim if clocks.repeats(@at.in_night()) { @is_second_time == (result.from >= clocks.at) }

  from = clocks.minute_of(@at.in_night(), is_second_time: @is_second_time)
  Span { from, to: from + @minutes }
}

pub data Night {
  key date: Date,     // The date of its evening.
  rostered: Name?,    // Whose turn it was.
  covered_by: Name?,  // Who really had the pager.
  policy: Policy,
  clocks: ClockChange,
  interruptions: List<Interruption>,
}

pub table Grade | label: Str {
  quiet         | "Quiet"
  disturbed     | "Disturbed"
  bad           | "Bad"
}

pub data Outcome { rest: Rest, toll: Toll, recovery: Recovery, grade: Grade }

pub fn Night.sleep(self) -> Sleep {
  spec bedtime = @policy.hours.bedtime.in_night()
  spec get_up = @policy.hours.get_up.next_day()
  claim @clocks.skips(bedtime) or @clocks.reading_at(result.hours.from) == bedtime
  claim @clocks.skips(get_up) or @clocks.reading_at(result.hours.to) == get_up
  claim result.settling == @policy.settling and result.shortest == @policy.shortest_sleep

  @policy.sleep(@clocks)
}

pub fn Night.incidents(self) -> List<Span> {
  claim result.size == @interruptions.size
  claim every i, interruption in @interruptions { result[i] == interruption.span(@clocks) }

  @interruptions.map(it => it.span(@clocks))
}

pub fn Night.in_order(self) -> List<Interruption> {
  @interruptions.sorted_by(it => it.span(@clocks).from)
}

pub fn Night.is_swapped(self) -> Bool { @rostered is not none and @covered_by != @rostered }

// A night that nobody covered wasn't a quiet one, and has no figures unless something is logged.
pub fn Night.is_recorded(self) -> Bool { @covered_by is not none or not @interruptions.is_empty() }

pub fn Night.ends_on_working_day(self) -> Bool { @policy.works_morning_after(@date) }

// The clocks going forward can't turn a quiet night into a bad one.
pub fn Night.needed_rest(self) -> Minute {
  claim result == @policy.needed_rest
    or (@clocks.shift > 0 and result == @sleep().hours.length() and result < @policy.needed_rest)

  min(@policy.needed_rest, @sleep().hours.length())
}

fn Night.usual_start(self) -> Minute {
  spec reading = @policy.hours.usual_start.next_day()
  claim @clocks.skips(reading) or @clocks.reading_at(result) == reading

  @clocks.minute_of(@policy.hours.usual_start.next_day())
}

pub spec fn Night.owed_on_working_day(self, toll: Toll) -> Recovery {
  wait_out(@policy, recover(@policy, toll), @clocks, @incidents())
}

pub fn Night.assess(self) -> Outcome {
  // Nobody is told to start work while they're still on an incident from before the usual start.
  claim every incident in @incidents() {
    if incident.from < @usual_start() { incident.to <= @usual_start() + result.recovery.delay }
  }

  // That holds of the time that they're given too, whatever the clocks do in between.
  claim every incident in @incidents() {
    if incident.from < @usual_start() and result.recovery.morning is :start(start) {
      incident.to <= @clocks.minute_of(start.next_day())
    }
  }

  // Nor is that time ever inside an incident, whenever it began and however it was logged.
  claim if result.recovery.morning is :start(start) {
    not is_inside(@clocks.minute_of(start.next_day()), @incidents())
  }

  claim (result.recovery.morning == :no_work) == not @ends_on_working_day()
  claim result.rest == measure(@sleep(), @incidents())
  claim result.toll.lost == result.rest.lost
  claim result.toll.shortfall == max(0, @needed_rest() - result.rest.longest)
  claim result.toll.overrun == @overrun(@incidents())
  claim result.recovery
    == if @ends_on_working_day() {
      @owed_on_working_day(result.toll)
    } else {
      without_work(@policy, @owed_on_working_day(result.toll))
    }

  claim (result.grade == :bad) == (result.rest.longest < @needed_rest())
  claim (result.grade == :disturbed)
    == (result.rest.longest >= @needed_rest() and result.rest.lost > 0)

  incidents = @incidents()
  rest = measure(@sleep(), incidents)
  toll = Toll {
    lost: rest.lost,
    shortfall: max(0, @needed_rest() - rest.longest),
    overrun: @overrun(incidents),
  }

  owed = wait_out(@policy, recover(@policy, toll), @clocks, incidents)
  recovery = if @ends_on_working_day() { owed } else { without_work(@policy, owed) }
  Outcome { rest, toll, recovery, grade: grade_of(toll) }
}

// The start is a time on the clock, so an hour that's skipped after the usual start counts too.
fn Night.overrun(self, incidents: [Span]) -> Minute {
  spec real = overrun_past(@usual_start(), incidents)
  spec skipped = max(0, @clocks.shift)
  claim real <= result <= real + skipped
  claim result == real
    or (real > 0
      and @policy.hours.usual_start.next_day() < @clocks.at + skipped
      and @clocks.at <= @usual_start() + real)

  minutes = overrun_past(@usual_start(), incidents)
  if minutes == 0 { return 0 }
  max(minutes, @clocks.reading_at(@usual_start() + minutes) - @policy.hours.usual_start.next_day())
}

fn overrun_past(start: Minute, incidents: [Span]) -> Minute {
  claim every incident in incidents {
    if incident.from < start { incident.to <= start + result }
  }

  claim result == 0
    or incidents.any(incident => incident.from < start and incident.to == start + result)

  var end = start
  for incident in incidents {
    if incident.from < start { end = max(end, incident.to) }
  }

  end - start
}

fn grade_of(toll: Toll) -> Grade {
  if toll.shortfall > 0 { :bad } else if toll.lost > 0 { :disturbed } else { :quiet }
}

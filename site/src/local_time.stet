// The only file that asks the device what time it is, and when a zone's clocks change.
import locale
import time { Date, TimeOfDay }
import ./rules/clock { ClockChange, ClockTime, MinuteOfDay, Shift, day, noon }

// From this hour on, the page opens at tonight and no longer at last night.
const evening_hour = 20

var now = Clock.now()
var holds = 0

pub live today = wall_date(@now)
pub live last_night = shifted(@today, -1)

// The latest night that has begun, and so can have interruptions.
pub live current_night = if wall_hour(@now) >= evening_hour { @today } else { @last_night }

// A page that's left open overnight has to be right in the morning.
task keep_time {
  loop {
    await sleep(1m)
    read_clock()
  }
}

// That timer stands still while a laptop is shut, and can wake up a whole night behind.
task read_clock_on_return {
  loop {
    await Window.wait_for(["visibilitychange", "focus", "pointerdown", "keydown"])
    read_clock()
  }
}

// Keeps the screen on its dates for as long as it's drawn. A dialog needs this if it belongs to a
// night or a row, since it would close when that moved on.
pub view HoldDates() {
  task hold {
    @holds += 1
    on_exit(() => {
      @holds -= 1
      read_clock()
    })

    loop { await sleep(24h) }
  }
}

fn read_clock() {
  if @holds == 0 { @now = Clock.now() }
}

fn wall_date(moment: Moment) -> Date { locale.local_date(moment) else time.date(moment) }

fn wall_hour(moment: Moment) -> Int {
  time.time_of_day(moment + (locale.utc_offset(moment) else 0s)).hour
}

pub fn device_zone() -> Text { locale.zone_name() else "UTC" }

// It stops at the ends of the calendar.
pub fn shifted(date: Date, days: Int) -> Date { date.plus_days(days) else date }

pub fn is_still_to_come(night: Date, at: ClockTime) -> Bool {
  date = if at.since_midnight < noon { shifted(night, 1) } else { night }
  locale.moment_at(date, time_of_day(at.since_midnight)) is some(moment) and moment > Clock.now()
}

fn time_of_day(minute: MinuteOfDay) -> TimeOfDay {
  TimeOfDay.from_ms_since_midnight(minute * 60_000)
}

// A zone that this browser doesn't know is taken to have no changes.
pub fn clocks_on(date: Date, zone: Str) -> ClockChange {
  find_change(date, zone) else ClockChange {}
}

fn find_change(date: Date, zone: Str) -> ClockChange? {
  start = try locale.moment_at(date, time_of_day(noon), zone)
  before = try locale.utc_offset(start, zone)
  after = try locale.utc_offset(start + 1m * (day - 1), zone)
  if after == before { return none }

  var minute = 0
  while locale.utc_offset(start + 1m * minute, zone) == before { minute += 1 }
  ClockChange {
    at: try MinuteOfDay.of(minute),
    shift: try Shift.of((after - before).ms() / 60_000),
  }
}

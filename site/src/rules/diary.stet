// All that a team has recorded. The figures are never stored, and are always worked out from this.
import json { Json }
import time { Date }
import ./clock { ClockChange }
import ./history { History }
import ./name { Name }
import ./night { Interruption, Night }
import ./policy { Policy, standard }
import ./rota { Rota }
import ./time_off { TimeOff }

// No diary goes back further than this, which keeps a mistyped year from making the page crawl.
pub const earliest_date = Date { year: 2000, month: 1, day: 1 }

pub data Diary {
  zone: Text,  // The time zone whose clock changes the nights follow.
  rotas: History<Rota>,
  policies: History<Policy> = History {},
  swaps: Map<Date, Name> = Map(),
  log: Map<Date, List<Interruption>> = Map(),
  time_off: List<TimeOff> = [],
  is_sample: Bool = false,
}

pub Diary is Json

pub fn Diary.new(zone: Str, start: Date, rota: Rota) -> Diary {
  claim every date: Date {
    result.covered_by(date) == if date >= start { some(rota.person_on(start, date)) } else { none }
  }

  var rotas = History<Rota> {}
  rotas.set_from(start, rota)
  Diary { zone, rotas }
}

pub fn Diary.rostered(self, date: Date) -> Name? {
  rota = try @rotas.on(date)
  rota.value.person_on(rota.from, date)
}

pub fn Diary.covered_by(self, date: Date) -> Name? {
  if @swaps.get(date) is some(person) { person } else { @rostered(date) }
}

pub fn Diary.policy_on(self, date: Date) -> Policy { @policies.on(date)?.value else standard }

pub fn Diary.interruptions_on(self, date: Date) -> List<Interruption> { @log.get(date) else [] }

pub fn Diary.night(self, date: Date, clocks: ClockChange) -> Night {
  claim result.date == date and result.clocks == clocks
  claim result.interruptions == (@log.get(date) else [])
  claim result.policy == (@policies.on(date)?.value else standard)

  // A swap overrides the rota.
  claim result.rostered == @rostered(date)
  claim result.covered_by == if @swaps.has(date) { @swaps.get(date) } else { @rostered(date) }

  Night {
    date,
    rostered: @rostered(date),
    covered_by: @covered_by(date),
    policy: @policy_on(date),
    clocks,
    interruptions: @interruptions_on(date),
  }
}

pub fn Diary.nights(self, dates: [Date], clock_changes: Map<Date, ClockChange>) -> List<Night> {
  claim result.map(night => night.date) == dates

  // Each is the very night that the Night screen shows, so no two screens can disagree.
  claim every night in result {
    night == @night(night.date, clock_changes.get(night.date) else ClockChange {})
  }

  // A swap overrides the rota.
  claim every night in result {
    night.covered_by
      == if @swaps.has(night.date) { @swaps.get(night.date) } else { @rostered(night.date) }
  }

  claim every night in result { night.interruptions == (@log.get(night.date) else []) }

  dates.map(date => @night(date, clock_changes.get(date) else ClockChange {}))
}

pub spec fn Diary.has_record_of(self, date: Date) -> Bool {
  @covered_by(date) is not none or not @interruptions_on(date).is_empty()
}

pub fn Diary.first_date(self) -> Date? {
  claim every date: Date {
    if date >= earliest_date and @has_record_of(date) { result is some(first) and first <= date }
  }

  dates = @rotas.by_date.map(rota => rota.from) + @swaps.keys() + @log.keys()
  max(earliest_date, try dates.min())
}

// Everyone who has been on a rota, taken a swap or has a record of time off, in alphabetical order.
pub fn Diary.people(self) -> List<Name> {
  claim every date: Date {
    if @covered_by(date) is some(person) { result.has(person) }
  }

  claim every record in @time_off { result.has(record.person) }

  names = @rotas.by_date.flat_map(rota => rota.value.order)
    + @swaps.values()
    + @time_off.map(record => record.person)
  Set.of(names).keys().sorted()
}

pub fn Diary.count_interruptions(self) -> Int { @log.values().sum(logged => logged.size) }

// The causes that have been logged, with the commonest first.
pub fn Diary.causes(self) -> List<Name> {
  var counts = Map<Name, Int>()
  for _, logged in @log {
    for interruption in logged { counts.get_or_insert(interruption.cause, 0) += 1 }
  }

  counts.keys().sorted_by(cause => -counts[cause])
}

// Whether all that differs is the interruptions on one date.
spec fn is_same_apart_from(date: Date, after: Diary, before: Diary) -> Bool {
  identical(after, Diary { ..before, log: after.log }) and every other: Date {
    other == date or after.interruptions_on(other) == before.interruptions_on(other)
  }
}

pub fn Diary.add(edit self, date: Date, interruption: Interruption) {
  claim @interruptions_on(date) == (old self).interruptions_on(date) + [interruption]
  claim is_same_apart_from(date, self, old self)

  @log[date] = @interruptions_on(date) + [interruption]
}

pub fn Diary.remove(edit self, date: Date, id: Str) {
  claim @interruptions_on(date) == (old self).interruptions_on(date).filter(it => it.id != id)
  claim is_same_apart_from(date, self, old self)

  if edit @log.get(date) is some(logged) { logged.retain(it => it.id != id) }
}

// This takes the place of any interruption that has its id, so doing it twice does no harm.
pub fn Diary.save(edit self, date: Date, interruption: Interruption) {
  claim @interruptions_on(date)
    == (old self).interruptions_on(date).filter(it => it.id != interruption.id) + [interruption]
  claim is_same_apart_from(date, self, old self)

  @remove(date, interruption.id)
  @add(date, interruption)
}

pub fn Diary.hand_over(edit self, dates: [Date], person: Name) {
  claim every date: Date {
    @covered_by(date) == if dates.has(date) { some(person) } else { (old self).covered_by(date) }
  }

  claim every date: Date {
    dates.has(date) or @swaps.get(date) == (old self).swaps.get(date)
  }

  claim identical(self, Diary { ..old self, swaps: @swaps })

  for date in dates {
    if @rostered(date) == person { _ = @swaps.swap_remove(date) } else { @swaps[date] = person }
  }
}

pub fn Diary.set_rota(edit self, from: Date, rota: Rota) {
  claim every date: Date {
    @rostered(date)
      == if date >= from { some(rota.person_on(from, date)) } else { (old self).rostered(date) }
  }

  // A new rota changes no earlier night, and undoes no swap.
  claim every date: Date {
    if date < from or @swaps.has(date) { @covered_by(date) == (old self).covered_by(date) }
  }

  claim identical(self, Diary { ..old self, rotas: @rotas })

  @rotas.set_from(from, rota)
}

pub fn Diary.set_policy(edit self, from: Date, policy: Policy) {
  claim every date: Date {
    @policy_on(date) == if date >= from { policy } else { (old self).policy_on(date) }
  }

  claim identical(self, Diary { ..old self, policies: @policies })

  @policies.set_from(from, policy)
}

// `agreed` has the first dates of the terms that may be discarded. Returns false if others would
// be, as when another tab has just saved some.
pub fn Diary.set_policy_as_agreed(edit self, from: Date, policy: Policy, agreed: [Date]) -> Bool {
  // Terms from any other date stay, unless they were agreed to.
  claim every terms in (old self).policies.by_date {
    terms.from == from or agreed.has(terms.from) or @policies.by_date.has(terms)
  }

  claim result
    == every terms in (old self).policies.by_date { terms.from <= from or agreed.has(terms.from) }

  claim result or identical(self, old self)

  if not @policies.discarded_by(from).all(date => agreed.has(date)) { return false }
  @set_policy(from, policy)
  true
}

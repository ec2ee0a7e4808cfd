// Adds up what each problem has cost.
import fields
import time { Date }
import ./blame { costs, due_from }
import ./name { Name }
import ./night { Night }

pub data Cause { name: Name, lost: Int = 0, times: Int = 0, nights: Int = 0, last_seen: Date }

pub Cause is fields.Fields

pub fn Cause.is_recurring(self) -> Bool { @nights > 1 }

spec fn times_in(night: Night, name: Name) -> Int {
  night.interruptions.count(it => it.cause == name)
}

// Adds up the minutes that are due from this cause, among the night's first `count` interruptions.
spec fn lost_to(name: Name, night: Night, count: Int) -> Int {
  require 0 <= count <= night.interruptions.size
  claim result == 0 or night.interruptions[..count].any(it => it.cause == name)

  if count == 0 { return 0 }
  last = count - 1
  due = if night.interruptions[last].cause == name {
    due_from(night.sleep(), night.incidents(), last)
  } else {
    0
  }

  lost_to(name, night, last) + due
}

spec fn is_true_to(cause: Cause, nights: [Night]) -> Bool {
  cause.lost == nights.sum(night => lost_to(cause.name, night, night.interruptions.size))
    and cause.times == nights.sum(night => times_in(night, cause.name))
    and cause.nights == nights.count(night => times_in(night, cause.name) > 0)
    and (any night in nights {
      times_in(night, cause.name) > 0 and night.date == cause.last_seen
    })
    and every night in nights {
      times_in(night, cause.name) == 0 or night.date <= cause.last_seen
    }
}

spec fn is_tally_of(tally: Map<Name, Cause>, nights: [Night]) -> Bool {
  (every name, cause in tally { cause.name == name and is_true_to(cause, nights) })
    and every night in nights {
      every it in night.interruptions { tally.has(it.cause) }
    }
}

// The costliest comes first.
pub fn causes(nights: [Night]) -> List<Cause> {
  claim every cause in result { is_true_to(cause, nights) }

  // No cause is left out, and none is listed twice.
  claim every night in nights {
    every it in night.interruptions { result.any(cause => cause.name == it.cause) }
  }

  claim every i, a in result {
    every j, b in result { i == j or a.name != b.name }
  }

  // Between them they account for all the rest that was lost, and for no minute twice.
  claim result.sum(cause => cause.lost) == nights.sum(night => night.assess().rest.lost)
  claim every i in 1..result.size { result[i - 1].lost >= result[i].lost }

  var tally = Map<Name, Cause>()
  for done, night in nights {
    invariant is_tally_of(tally, nights[..done])

    spec before = tally
    add_night(edit tally, night)
    prove every name, cause in tally {
      cause.name == name and is_true_to(cause, nights[..done + 1])
    } by {
      stays_true(cause, before.get(name), name, nights[..done], night)
    }
  }

  tally.values().sorted_by(cause => -cause.lost)
}

// Whether `after` is `before` with the night's first `count` interruptions added.
spec fn is_added(after: Cause?, before: Cause?, name: Name, night: Night, count: Int) -> Bool {
  require 0 <= count <= night.interruptions.size

  times = night.interruptions[..count].count(it => it.cause == name)
  if times == 0 { return after == before }
  start = before else Cause { name, last_seen: night.date }
  after is some(cause)
    and cause.name == start.name
    and cause.lost == start.lost + lost_to(name, night, count)
    and cause.times == start.times + times
    and cause.nights == start.nights + 1
    and cause.last_seen == max(start.last_seen, night.date)
}

fn add_night(edit tally: Map<Name, Cause>, night: Night) {
  claim every name: Name {
    is_added(tally.get(name), (old tally).get(name), name, night, night.interruptions.size)
  }

  claim tally.values().sum(cause => cause.lost)
    == (old tally).values().sum(cause => cause.lost) + night.assess().rest.lost

  charged = costs(night)
  for i, interruption in night.interruptions {
    invariant every name: Name {
      is_added(tally.get(name), (old tally).get(name), name, night, i)
    }

    invariant tally.values().sum(cause => cause.lost)
      == (old tally).values().sum(cause => cause.lost) + charged[..i].sum()

    edit cause = tally.get_or_insert(interruption.cause, Cause {
      name: interruption.cause,
      last_seen: night.date,
    })

    cause.lost += charged[i]
    cause.times += 1
    if not night.interruptions[..i].any(it => it.cause == interruption.cause) { cause.nights += 1 }
    cause.last_seen = max(cause.last_seen, night.date)
  }
}

// A cause that was true to some nights is true to one more, once that night is added.
proof fn stays_true(after: Cause, before: Cause?, name: Name, nights: [Night], night: Night) {
  require is_added(after, before, name, night, night.interruptions.size)
  require match before {
    some(cause) => cause.name == name and is_true_to(cause, nights)
    none => every earlier in nights { times_in(earlier, name) == 0 }
  }

  claim after.name == name and is_true_to(after, nights + [night])

  if before is none {
    prove every earlier in nights { lost_to(name, earlier, earlier.interruptions.size) == 0 }
  }
}

// Picks the problem to fix first. Of two that cost the same, it's the one that's listed first.
pub fn costliest_recurring(listed: [Cause]) -> Cause? {
  claim match result {
    some(worst) => listed.has(worst)
      and worst.nights >= 2
      and worst.lost > 0
      and every cause in listed { cause.nights < 2 or cause.lost <= worst.lost }
    none => every cause in listed { cause.nights < 2 or cause.lost <= 0 }
  }

  listed.filter(cause => cause.is_recurring() and cause.lost > 0).min_by(cause => -cause.lost)
}

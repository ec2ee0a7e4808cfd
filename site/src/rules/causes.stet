// Adds up what each problem has cost.
import fields
import time { Date }
import ./blame { costs }
import ./name { Name }
import ./night { Night }

pub data Cause { name: Name, lost: Int = 0, times: Int = 0, nights: Int = 1, last_seen: Date }

pub Cause is fields.Fields

pub fn Cause.is_recurring(self) -> Bool { @nights > 1 }

// The costliest comes first. The nights have to be in order of date.
pub fn causes(nights: [Night]) -> List<Cause> {
  // Between them they account for all the rest that was lost, and for no minute twice.
  claim result.sum(cause => cause.lost) == nights.sum(night => night.assess().rest.lost)
  claim every i in 1..result.size { result[i - 1].lost >= result[i].lost }

  var tally = Map<Name, Cause>()
  for night in nights { add_night(edit tally, night) }
  tally.values().sorted_by(cause => -cause.lost)
}

fn add_night(edit tally: Map<Name, Cause>, night: Night) {
  claim tally.values().sum(cause => cause.lost)
    == (old tally).values().sum(cause => cause.lost) + night.assess().rest.lost

  charged = costs(night)
  for i, interruption in night.interruptions {
    invariant tally.values().sum(cause => cause.lost)
      == (old tally).values().sum(cause => cause.lost) + charged[..i].sum()

    edit cause = tally.get_or_insert(interruption.cause, Cause {
      name: interruption.cause,
      last_seen: night.date,
    })

    cause.lost += charged[i]
    cause.times += 1
    if cause.last_seen != night.date { cause.nights += 1 }
    cause.last_seen = night.date
  }
}

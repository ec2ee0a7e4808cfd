// Corrects a name everywhere that the diary has it.
import time { Date }
import ./diary { Diary }
import ./history { Dated, History }
import ./name { Name }
import ./night { Interruption }
import ./rota { Rota }
import ./time_off { TimeOff }

spec fn renamed(name: Name, from: Name, to: Name) -> Name {
  if name == from { to } else { name }
}

// Lists the others who have been on a rota with this person, and so can't be the same one.
pub fn rota_mates(diary: Diary, person: Name) -> List<Name> {
  claim every other: Name {
    result.has(other)
      == (other != person and any rota in diary.rotas.by_date {
        rota.value.order.has(person) and rota.value.order.has(other)
      })
  }

  orders = diary.rotas.by_date.map(rota => rota.value.order).filter(order => order.has(person))
  orders.flat_map(order => order.filter(other => other != person))
}

// Giving someone another's name merges the two. Returns false if a rota has them both.
pub fn rename_person(edit diary: Diary, from: Name, to: Name) -> Bool {
  claim result == not rota_mates(old diary, from).has(to)
  claim result or identical(diary, old diary)

  // All their nights follow them, under every rota that there has been, and nobody else's moves.
  claim not result or every date: Date {
    diary.rostered(date) == (old diary).rostered(date).map(person => renamed(person, from, to))
  }

  claim not result or every date: Date {
    diary.covered_by(date) == (old diary).covered_by(date).map(person => renamed(person, from, to))
  }

  // So do their records of time off, whatever those then add up to.
  claim diary.time_off.size == (old diary).time_off.size
  claim not result or every i, it in (old diary).time_off {
    diary.time_off[i] == TimeOff { ..it, person: renamed(it.person, from, to) }
  }

  claim identical(diary, Diary {
    ..old diary,
    rotas: diary.rotas,
    swaps: diary.swaps,
    time_off: diary.time_off,
  })

  if rota_mates(diary, from).has(to) { return false }
  rename_in_rotas(edit diary.rotas, from, to)
  rename_in_swaps(edit diary.swaps, from, to)
  for edit record in diary.time_off {
    if record.person == from { record.person = to }
  }

  true
}

fn rename_in_rotas(edit rotas: History<Rota>, from: Name, to: Name) {
  claim every date: Date {
    rotas.on(date) == (old rotas).on(date).map(it => with_person_renamed(it, from, to))
  }

  rotas.by_date = rotas.by_date.map(rota => with_person_renamed(rota, from, to))
}

fn with_person_renamed(rota: Dated<Rota>, from: Name, to: Name) -> Dated<Rota> {
  order = rota.value.order.map(person => if person == from { to } else { person })
  Dated { ..rota, value: Rota { ..rota.value, order } }
}

fn rename_in_swaps(edit swaps: Map<Date, Name>, from: Name, to: Name) {
  claim every date: Date {
    swaps.get(date) == (old swaps).get(date).map(person => renamed(person, from, to))
  }

  for _, edit person in swaps {
    if person == from { person = to }
  }
}

// Giving a cause the name of another counts the two together from then on.
pub fn rename_cause(edit diary: Diary, from: Name, to: Name) {
  claim every date: Date {
    diary.interruptions_on(date) == with_cause_renamed((old diary).interruptions_on(date), from, to)
  }

  claim identical(diary, Diary { ..old diary, log: diary.log })

  for _, edit logged in diary.log { logged = with_cause_renamed(logged, from, to) }
}

fn with_cause_renamed(logged: [Interruption], from: Name, to: Name) -> List<Interruption> {
  claim result.size == logged.size
  claim every i, it in logged {
    result[i] == Interruption { ..it, cause: renamed(it.cause, from, to) }
  }

  logged.map(it => Interruption { ..it, cause: if it.cause == from { to } else { it.cause } })
}

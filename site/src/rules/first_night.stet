// Takes back the start of a diary whose first rota was dated too early.
import time { Date }
import ./diary { Diary }
import ./history { Dated, History }
import ./rota { Rota }

pub data Interrupted { night: Date }

// The first night that a rota gives to anyone.
pub fn first_night(diary: Diary) -> Date? {
  claim every date: Date {
    (diary.rostered(date) is not none) == (result is some(first) and first <= date)
  }

  diary.rotas.by_date.map(rota => rota.from).min()
}

// Fails with the first earlier night that has an interruption, if there is one.
pub fn move_first_night(edit diary: Diary, first: Date) {
  claim fails == any date: Date {
    date < first and not (old diary).interruptions_on(date).is_empty()
  }

  claim if fails { identical(diary, old diary) }

  // Earlier nights belong to nobody unless they were swapped, and the rest keep their person.
  claim fails or every date: Date {
    diary.rostered(date) == if date < first { none } else { (old diary).rostered(date) }
  }

  claim fails or every date: Date {
    diary.covered_by(date)
      == if date < first { (old diary).swaps.get(date) } else { (old diary).covered_by(date) }
  }

  claim every date: Date {
    diary.interruptions_on(date) == (old diary).interruptions_on(date)
  }

  claim identical(diary, Diary { ..old diary, rotas: diary.rotas, log: diary.log })

  if first_interrupted(diary) is some(night) and night < first { fail Interrupted { night } }
  cut_before(edit diary.rotas, first)

  // A night whose interruptions were all removed would still set where the periods begin.
  diary.log.retain((date, _) => date >= first)
}

fn first_interrupted(diary: Diary) -> Date? {
  claim if result is some(night) { not diary.interruptions_on(night).is_empty() }
  claim every date: Date {
    diary.interruptions_on(date).is_empty() or (result is some(night) and night <= date)
  }

  diary.log.keys().filter(date => not diary.interruptions_on(date).is_empty()).min()
}

fn cut_before(edit rotas: History<Rota>, first: Date) {
  place = rotas.by_date.find_last_where(rota => rota.from <= first) else return
  current = rotas.by_date[place]
  cut = Rota { ..current.value, counted_from: current.value.first_turn(current.from) }
  rotas.by_date = [Dated { from: first, value: cut }] + rotas.by_date[place + 1..]
}

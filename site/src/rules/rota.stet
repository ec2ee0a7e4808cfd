// Whose turn it is, before any swaps.
import time { Date }
import ./history { Dated }
import ./name { Name }

pub type TurnLength = Int where 1 <= it <= 28, "must be from 1 to 28 nights"

pub data Rota { order: List<Name>, nights_each: TurnLength } where order.size > 0

// The first person's turn begins on `start`, and the order repeats from there.
pub fn Rota.person_on(self, start: Date, date: Date) -> Name {
  claim every turn: Size {
    if turn * @nights_each <= time.days_between(start, date) < (turn + 1) * @nights_each {
      result == @order[turn % @order.size]
    }
  }

  turn = time.days_between(start, date).floor_div(@nights_each)
  @order[turn.floor_mod(@order.size)]
}

// Gives the same rota as it would be written from the first handover that's on or after a date.
pub fn Rota.from_next_handover(self, start: Date, date: Date) -> Dated<Rota> {
  turns = max(0, time.days_between(start, date)).ceil_div(@nights_each)
  from = start.plus_days(turns * @nights_each) else return Dated { from: start, value: self }
  first = turns % @order.size
  Dated { from, value: Rota { ..self, order: @order[first..] + @order[..first] } }
}

test "writing a rota from its next handover changes nobody's turn" (
  rota: Rota,
  start: Date,
  date: Date,
  later: u8,
) {
  next = rota.from_next_handover(start, date)
  night = next.from.plus_days(later) else return
  expect next.value.person_on(next.from, night) == rota.person_on(start, night)
}

// Whose turn it is, before any swaps.
import time { Date }
import ./history { Dated }
import ./name { Name }

pub type TurnLength = Int where 1 <= it <= 28, "must be from 1 to 28 nights"

pub data Rota {
  order: List<Name>,
  nights_each: TurnLength,
  counted_from: Date? = none,  // Where its turns began, if its first nights have been taken back.
} where order.size > 0

// `start` is the first night that the rota applies to.
pub fn Rota.first_turn(self, start: Date) -> Date { @counted_from else start }

// The first person has the first turn, and the order repeats from there.
pub fn Rota.person_on(self, start: Date, date: Date) -> Name {
  spec nights = time.days_between(@counted_from else start, date)
  claim every turn: Size {
    if turn * @nights_each <= nights < (turn + 1) * @nights_each {
      result == @order[turn % @order.size]
    }
  }

  turn = time.days_between(@first_turn(start), date).floor_div(@nights_each)
  @order[turn.floor_mod(@order.size)]
}

// Gives the same rota as it would be written from the first handover that's on or after a date.
pub fn Rota.from_next_handover(self, start: Date, date: Date) -> Dated<Rota> {
  begun = @first_turn(start)
  turns = max(0, time.days_between(begun, max(start, date))).ceil_div(@nights_each)
  from = begun.plus_days(turns * @nights_each) else return Dated { from: start, value: self }
  first = turns % @order.size
  Dated {
    from,
    value: Rota { ..self, order: @order[first..] + @order[..first], counted_from: none },
  }
}

test "writing a rota from its next handover changes nobody's turn" (
  rota: Rota,
  start: Date,
  date: Date,
  later: u8,
) {
  next = rota.from_next_handover(start, date)
  night = next.from.plus_days(later) else return
  expect next.value.person_on(next.from, night) == rota.person_on(start, night)
}

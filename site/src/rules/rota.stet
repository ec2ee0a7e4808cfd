// Whose turn it is, before any swaps.
import time { Date }
import ./name { Name }

pub type TurnLength = Int where 1 <= it <= 28, "must be from 1 to 28 nights"

pub data Rota { order: List<Name>, nights_each: TurnLength } where order.size > 0

// The first person's turn begins on `start`, and the order repeats from there.
pub fn Rota.person_on(self, start: Date, date: Date) -> Name {
  turn = time.days_between(start, date).floor_div(@nights_each)
  @order[turn.floor_mod(@order.size)]
}

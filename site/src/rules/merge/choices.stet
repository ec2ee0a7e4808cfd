// Whose version a merge takes, for each thing on which two diaries differ.
import time { Date }

// An entry's id is only unique on its own night.
pub type Item = night(Date) | entry(Date, id: Text) | record(id: Text)

pub data Choices { is_taken: Map<Item, Bool> = Map() }

pub fn Choices.of(items: [Item], is_taken: fn(Item) -> Bool) -> Choices {
  Choices { is_taken: Map.of(items, item => (item, is_taken(item))) }
}

// Whether theirs is taken. With no choice made, a swap comes in like anything else that my diary
// lacks, while their version of an entry or a record, which would overwrite mine, doesn't.
pub fn Choices.takes(self, item: Item) -> Bool {
  claim if @is_taken.has(item) { result == @is_taken[item] } else { result == (item is :night(_)) }

  @is_taken.get(item) else (item is :night(_))
}

pub fn Choices.count_taken(self) -> Int { @is_taken.count((_, is_taken) => is_taken) }

pub fn Choices.count_nights_taken(self) -> Int {
  @is_taken.count((item, is_taken) => is_taken and item is :night(_))
}

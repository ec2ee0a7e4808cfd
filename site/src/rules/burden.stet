// Compares people by the nights that they really covered.
import fields
import ./name { Name }
import ./night { Night }

pub data Burden {
  person: Name,
  nights: Int = 0,
  swapped_in: Int = 0,  // How many of those nights were someone else's turn.
  bad: Int = 0,
  lost: Int = 0,
  time_off: Int = 0,
}

pub Burden is fields.Fields

// These are per night covered, so that taking more turns doesn't look like having worse luck.
pub fn Burden.bad_per_million(self) -> Int {
  claim if @nights > 0 and @bad >= 0 { 0 <= @bad * 1_000_000 - result * @nights < @nights }

  @bad * 1_000_000 / max(@nights, 1)
}

pub fn Burden.lost_per_night(self) -> Int {
  claim if @nights > 0 and @lost >= 0 { -@nights < 2 * (result * @nights - @lost) <= @nights }

  (@lost + @nights / 2) / max(@nights, 1)
}

pub spec fn is_bad(night: Night) -> Bool { night.assess().grade == :bad }

pub spec fn is_true_to(burden: Burden, nights: [Night]) -> Bool {
  covered = nights.filter(night => night.covered_by == burden.person)
  burden.nights == covered.size
    and burden.swapped_in
      == covered.count(night => night.rostered is some(other) and other != burden.person)
    and burden.bad == covered.count(night => is_bad(night))
    and burden.lost == covered.sum(night => night.assess().rest.lost)
    and burden.time_off == covered.sum(night => night.assess().recovery.time_off)
}

fn burden_of(person: Name, nights: [Night]) -> Burden {
  claim result.person == person and is_true_to(result, nights)

  covered = nights.filter(night => night.covered_by == person)
  outcomes = covered.map(night => night.assess())
  Burden {
    person,
    nights: covered.size,
    swapped_in: covered.count(night => night.is_swapped()),
    bad: outcomes.count(outcome => outcome.grade == :bad),
    lost: outcomes.sum(outcome => outcome.rest.lost),
    time_off: outcomes.sum(outcome => outcome.recovery.time_off),
  }
}

// The person with the largest share of bad nights comes first, and lost rest breaks a tie.
pub fn burdens(nights: [Night]) -> List<Burden> {
  claim every burden in result { is_true_to(burden, nights) }

  // No covered night is left out, and nobody is listed twice.
  claim every night in nights {
    night.covered_by is none or result.any(burden => night.covered_by == burden.person)
  }

  claim every i, a in result {
    every j, b in result { i == j or a.person != b.person }
  }

  // So the totals are those of all the nights that were covered.
  claim result.sum(burden => burden.nights) == nights.count(night => night.covered_by is not none)
  claim result.sum(burden => burden.bad)
    == nights.count(night => night.covered_by is not none and is_bad(night))

  claim every i in 1..result.size {
    result[i - 1].bad_per_million() >= result[i].bad_per_million()
  }

  people = Set.of(nights.filter_map(night => night.covered_by)).keys()
  var found = people.map(person => burden_of(person, nights))
  spec unsorted = found
  found.sort_by(burden => -burden.lost_per_night())
  found.sort_by(burden => -burden.bad_per_million())
  prove is_permutation(found, unsorted)
  prove every person in people { unsorted.any(burden => burden.person == person) }
  prove every person in people { found.any(burden => burden.person == person) }
  proof totals_add_up(found, nights)
  found
}

proof fn totals_add_up(people: [Burden], nights: [Night]) {
  require every burden in people { is_true_to(burden, nights) }
  require every night in nights {
    night.covered_by is none or people.any(burden => night.covered_by == burden.person)
  }

  require every i, a in people {
    every j, b in people { i == j or a.person != b.person }
  }

  claim people.sum(burden => burden.nights) == nights.count(night => night.covered_by is not none)
  claim people.sum(burden => burden.bad)
    == nights.count(night => night.covered_by is not none and is_bad(night))

  counts_add_up(people, nights, burden => burden.nights, night => true)
  counts_add_up(people, nights, burden => burden.bad, night => is_bad(night))
}

// A night has one person, so adding up each person's count is the same as counting all their
// nights.
proof fn counts_add_up(
  people: [Burden],
  nights: [Night],
  figure: fn(Burden) -> Int,
  is_counted: fn(Night) -> Bool,
) {
  require every i, a in people {
    every j, b in people { i == j or a.person != b.person }
  }

  require every burden in people {
    figure(burden) == nights.count(night => night.covered_by == burden.person and is_counted(night))
  }

  claim people.sum(figure) == nights.count(
    night => people.any(burden => night.covered_by == burden.person) and is_counted(night)
  )

  if people.size > 0 {
    counts_add_up(people[..people.size - 1], nights, figure, is_counted)
  }
}

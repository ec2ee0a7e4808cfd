// Who is said to keep getting the bad nights.
import ../burden { burdens, is_bad }
import ../name { Name }
import ../night { Night }
import ../standout { find_standout, is_clear_margin, stands_out }

spec fn count_bad(nights: [Night]) -> Int { nights.count(night => is_bad(night)) }

spec fn own_nights(person: Name, nights: [Night]) -> [Night] {
  nights.filter(night => night.covered_by == person)
}

spec fn others_nights(person: Name, nights: [Night]) -> [Night] {
  nights.filter(night => night.covered_by is not none and night.covered_by != person)
}

spec fn keeps_getting_bad_nights(person: Name, nights: [Night]) -> Bool {
  (own, others) = (own_nights(person, nights), others_nights(person, nights))
  is_clear_margin(count_bad(own), own.size, count_bad(others), others.size)
}

// This follows the headline all the way from the nights that were covered.
pub proof fn headline_follows_the_rule(nights: [Night], anyone: Name) {
  spec ranked = burdens(nights)
  claim match find_standout(ranked) {
    some(found) => keeps_getting_bad_nights(found.burden.person, nights)
      and found.others_nights == others_nights(found.burden.person, nights).size
      and found.others_bad == count_bad(others_nights(found.burden.person, nights))
    none => not keeps_getting_bad_nights(anyone, nights)
  }

  prove every burden in ranked {
    own_nights(burden.person, nights).size == burden.nights
      and count_bad(own_nights(burden.person, nights)) == burden.bad
  }

  prove every burden in ranked {
    others_nights(burden.person, nights).size == ranked.sum(it => it.nights) - burden.nights
  }

  prove every burden in ranked {
    count_bad(others_nights(burden.person, nights)) == ranked.sum(it => it.bad) - burden.bad
  }

  prove every burden in ranked {
    stands_out(burden, ranked) == keeps_getting_bad_nights(burden.person, nights)
  }

  if own_nights(anyone, nights).first() is some(night) {
    prove nights.has(night) and night.covered_by == anyone
    prove ranked.any(burden => burden.person == anyone)
  }
}

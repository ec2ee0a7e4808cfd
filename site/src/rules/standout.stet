// Finds who keeps getting the bad nights.
import ./burden { Burden }

// With fewer nights than this, one unlucky one would decide the comparison.
const fewest_to_compare = 5

pub data Standout { burden: Burden, others_bad: Int, others_nights: Int }

// This is README.md's rule, with its own numbers, which the claims hold the code to.
pub spec fn is_clear_margin(bad: Int, nights: Int, others_bad: Int, others_nights: Int) -> Bool {
  bad >= 2
    and nights >= 5
    and others_nights >= 5
    and 2 * bad * others_nights >= 3 * others_bad * nights
}

pub spec fn stands_out(burden: Burden, all: [Burden]) -> Bool {
  is_clear_margin(
    burden.bad,
    burden.nights,
    all.sum(it => it.bad) - burden.bad,
    all.sum(it => it.nights) - burden.nights,
  )
}

// Each person is set against all the rest, since the one with the largest share may not stand out
// where the next does. If several do, it's the first in the order that `burdens` gives.
pub fn find_standout(ranked: [Burden]) -> Standout? {
  claim result?.burden == ranked.first_where(burden => stands_out(burden, ranked))
  claim if result is some(found) {
    found.others_bad == ranked.sum(it => it.bad) - found.burden.bad
      and found.others_nights == ranked.sum(it => it.nights) - found.burden.nights
  }

  (bad, nights) = (ranked.sum(burden => burden.bad), ranked.sum(burden => burden.nights))
  for burden in ranked {
    found = Standout { burden, others_bad: bad - burden.bad, others_nights: nights - burden.nights }
    if found.is_clear() { return found }
  }

  none
}

fn Standout.is_clear(self) -> Bool {
  if @burden.bad <= 1 or min(@burden.nights, @others_nights) < fewest_to_compare { return false }
  @burden.bad * @others_nights * 2 >= @others_bad * @burden.nights * 3
}

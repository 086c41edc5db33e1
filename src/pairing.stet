// The two ways of pairing records, behind the calls that runner.stet makes as output arrives.
import ./comparison { Comparison }
import ./findings { Findings }
import ./pool { Pool }
import ./records { Record }
import ./side { Side }
import ./tolerances { Tolerances }

pub type Pairing = in_order(Comparison) | any_order(Pool)

pub spec fn Pairing.tolerances(self) -> Tolerances {
  match self {
    :in_order(compared) => compared.tolerances
    :any_order(pooled) => pooled.tolerances
  }
}

pub spec fn Pairing.is_set_up_as(self, other: Pairing) -> Bool {
  identical(@tolerances(), other.tolerances()) and (self is :in_order(_)) == (other is :in_order(_))
}

// Whether it's waiting for this version.
pub fn Pairing.needs(self, side: Side) -> Bool {
  match self {
    :in_order(compared) => compared.needs(side)
    :any_order(pooled) => pooled.needs(side)
  }
}

// `is_last` says that this version's output ends with these records.
pub fn Pairing.add(edit self, side: Side, take records: List<Record>, is_last: Bool) {
  proved require @needs(side)
  claim @is_set_up_as(old self)

  match edit self {
    :in_order(compared) => compared.add(side, records, is_last)
    :any_order(pooled) => pooled.add(side, records, is_last)
  }
}

pub fn Pairing.is_finished(self) -> Bool {
  match self {
    :in_order(compared) => compared.is_finished()
    :any_order(pooled) => pooled.is_finished()
  }
}

pub fn Pairing.findings(take self) -> Findings {
  proved require @is_finished()
  claim if succeeds {
    identical(result.tolerances, (old self).tolerances()) and match old self {
      :in_order(compared) => result.is_in_order
        and result.olds == compared.olds.history
        and result.news == compared.news.history
      :any_order(pooled) => not result.is_in_order
        and every side: Side { result.size(side) == pooled.size(side) }
    }
  }

  match take self {
    :in_order(compared) => Findings.of(compared)
    :any_order(pooled) => pooled.pair_up()
  }
}

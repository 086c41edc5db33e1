// The two ways of pairing records, behind the calls that the event loop makes.
import ./comparison { Comparison }
import ./findings { Findings }
import ./pool { Pool }
import ./records { Record }
import ./tally { Side }
import ./tolerances { Tolerances }

pub type Pairing = in_order(Comparison) | any_order(Pool)

pub spec fn Pairing.tolerances(self) -> Tolerances {
  match self {
    :in_order(compared) => compared.tolerances
    :any_order(pooled) => pooled.tolerances
  }
}

// Whether it's waiting for this version.
pub fn Pairing.needs(self, side: Side) -> Bool {
  match self {
    :in_order(compared) => compared.needs(side)
    :any_order(pooled) => pooled.needs(side)
  }
}

// `is_last` says that this version's output ends with these records.
pub fn Pairing.add(edit self, side: Side, take records: List<Record>, is_last: Bool) {
  proved require @needs(side)

  match edit self {
    :in_order(compared) => compared.add(side, records, is_last)
    :any_order(pooled) => pooled.add(side, records, is_last)
  }
}

pub fn Pairing.is_finished(self) -> Bool {
  match self {
    :in_order(compared) => compared.is_finished()
    :any_order(pooled) => pooled.is_finished()
  }
}

pub fn Pairing.findings(take self) -> Findings {
  proved require @is_finished()

  match take self {
    :in_order(compared) => Findings.of(compared)
    :any_order(pooled) => pooled.pair_up()
  }
}

// What the counts mean, in terms of the two whole outputs. Only claims use this module.
import ./changes { matches }
import ./records { Record }
import ./side { Side }
import ./tally { Counts }
import ./tolerances { Tolerances }

// `Counts`, with numbers that can't overflow.
pub spec data Totals { matched: Int = 0, changed: Int = 0, old_only: Int = 0, new_only: Int = 0 }

pub spec fn totals_of(counts: Counts) -> Totals {
  Totals {
    matched: counts.matched,
    changed: counts.changed,
    old_only: counts.old_only,
    new_only: counts.new_only,
  }
}

// Whether the two lists can be lined up, in order, to give these totals. Each record is used once,
// alone or in a pair, and a pair is among the matched if it matches and the changed if it doesn't.
pub spec fn Totals.account_for(
  self,
  olds: [Record],
  news: [Record],
  tolerances: Tolerances,
) -> Bool {
  opaque

  decreases olds.size + news.size

  if olds.is_empty() and news.is_empty() { return self == Totals {} }
  (last_old, last_new) = (olds.size - 1, news.size - 1)
  (olds.size > 0
      and Totals { ..self, old_only: @old_only - 1 }.account_for(
        olds[..last_old],
        news,
        tolerances,
      ))
    or (news.size > 0
      and Totals { ..self, new_only: @new_only - 1 }.account_for(
        olds,
        news[..last_new],
        tolerances,
      ))
    or (olds.size > 0
      and news.size > 0
      and @without_pair(matches(olds[last_old], news[last_new], tolerances))
        .account_for(olds[..last_old], news[..last_new], tolerances))
}

spec fn Totals.without_pair(self, is_match: Bool) -> Totals {
  if is_match {
    Totals { ..self, matched: @matched - 1 }
  } else {
    Totals { ..self, changed: @changed - 1 }
  }
}

// Whether the two lists match record for record.
pub spec fn all_match(olds: [Record], news: [Record], tolerances: Tolerances) -> Bool {
  olds.size == news.size and every at in 0..olds.size { matches(olds[at], news[at], tolerances) }
}

// Whether the first `count` records match with no need of a tolerance.
pub spec fn begin_the_same(olds: [Record], news: [Record], count: Int) -> Bool {
  count <= min(olds.size, news.size) and every at in 0..count { olds[at].fields == news[at].fields }
}

// The two cases in which the alignment has to be exactly right.
pub spec type Likeness =
  | all_match
  | one_extra(Side, Int)  // All match but the record at this position in this version's output.

// The records of one output that have arrived so far.
pub spec data Output { records: List<Record>, has_ended: Bool }

// Whether the outputs are alike in this way, as far as they've arrived.
pub spec fn Likeness.fits(self, olds: Output, news: Output, tolerances: Tolerances) -> Bool {
  opaque

  @fits_sizes(olds, news) and every i in 0..olds.records.size, j in 0..news.records.size {
    if @are_partners(i, j) { matches(olds.records[i], news.records[j], tolerances) }
  }
}

pub spec fn Likeness.are_partners(self, old_at: Int, new_at: Int) -> Bool {
  match self {
    :all_match => old_at == new_at
    :one_extra(:old_version, at) => old_at == if new_at < at { new_at } else { new_at + 1 }
    :one_extra(:new_version, at) => new_at == if old_at < at { old_at } else { old_at + 1 }
  }
}

pub spec fn Likeness.fits_sizes(self, olds: Output, news: Output) -> Bool {
  match self {
    :all_match => has_surplus(olds, news, 0)
    :one_extra(:old_version, at) => has_surplus(olds, news, 1) and may_reach(news, at)
    :one_extra(:new_version, at) => has_surplus(news, olds, 1) and may_reach(olds, at)
  }
}

// Whether `longer` can still end up with this many more records than `shorter`.
spec fn has_surplus(longer: Output, shorter: Output, surplus: Int) -> Bool {
  (not longer.has_ended or longer.records.size >= shorter.records.size + surplus)
    and (not shorter.has_ended or longer.records.size <= shorter.records.size + surplus)
}

spec fn may_reach(output: Output, size: Int) -> Bool {
  not output.has_ended or size <= output.records.size
}

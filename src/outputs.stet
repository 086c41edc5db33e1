// What the counts mean, in terms of the two whole outputs. Only claims use this module.
import ./changes { matches }
import ./records { Record }
import ./tally { Counts }
import ./tolerances { Tolerances }

// `Counts`, with numbers that can't overflow.
pub spec data Totals { matched: Int = 0, changed: Int = 0, old_only: Int = 0, new_only: Int = 0 }

pub spec fn totals_of(counts: Counts) -> Totals {
  Totals {
    matched: counts.matched,
    changed: counts.changed,
    old_only: counts.old_only,
    new_only: counts.new_only,
  }
}

// Whether the two lists can be lined up, in order, to give these totals. Each record is used once,
// alone or in a pair, and a pair is among the matched if it matches and the changed if it doesn't.
pub spec fn Totals.account_for(
  self,
  olds: [Record],
  news: [Record],
  tolerances: Tolerances,
) -> Bool {
  opaque

  decreases olds.size + news.size

  if olds.is_empty() and news.is_empty() { return self == Totals {} }
  (last_old, last_new) = (olds.size - 1, news.size - 1)
  (olds.size > 0
      and Totals { ..self, old_only: @old_only - 1 }.account_for(
        olds[..last_old],
        news,
        tolerances,
      ))
    or (news.size > 0
      and Totals { ..self, new_only: @new_only - 1 }.account_for(
        olds,
        news[..last_new],
        tolerances,
      ))
    or (olds.size > 0
      and news.size > 0
      and @without_pair(matches(olds[last_old], news[last_new], tolerances))
        .account_for(olds[..last_old], news[..last_new], tolerances))
}

spec fn Totals.without_pair(self, is_match: Bool) -> Totals {
  if is_match {
    Totals { ..self, matched: @matched - 1 }
  } else {
    Totals { ..self, changed: @changed - 1 }
  }
}

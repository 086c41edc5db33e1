// Why one missing record is never taken for anything else.
part of comparison

// What fits the outputs now also fitted them when less had arrived.
proof fn fitted_earlier(
  likeness: Likeness,
  olds: outputs.Output,
  news: outputs.Output,
  later_olds: outputs.Output,
  later_news: outputs.Output,
  tolerances: Tolerances,
) {
  require grows_into(olds, later_olds), grows_into(news, later_news)

  claim if likeness.fits(later_olds, later_news, tolerances) {
    likeness.fits(olds, news, tolerances)
  }
}

spec fn grows_into(earlier: outputs.Output, later: outputs.Output) -> Bool {
  earlier.records.is_prefix_of(later.records)
    and (not earlier.has_ended or (later.has_ended and later.records.size == earlier.records.size))
}

// At the first pair that doesn't match, the extra record is at the front, and the windows show it.
proof fn extra_is_in_sight(compared: Comparison, olds: align.Window, news: align.Window) {
  require compared.tie is none, compared.olds.size() > 0, compared.news.size() > 0
  require compared.olds.shows(olds), compared.news.shows(news)
  require not changes.matches(compared.olds.first(), compared.news.first(), compared.tolerances)

  claim every likeness: Likeness {
    if compared.fits(likeness) {
      likeness is :one_extra(longer, _)
        and compared.is_extra_next(
          likeness,
          Int(longer is :old_version),
          Int(longer is :new_version),
        )
        and align.fits_extra(longer, olds, news, compared.tolerances)
    }
  }
}

// In a tie, the next pair matches for the version that really has the extra record.
proof fn tie_goes_on(compared: Comparison) {
  require compared.tie is not none, compared.olds.sees_past_first(), compared.news.sees_past_first()

  spec olds = compared.olds
  spec news = compared.news
  claim every likeness: Likeness {
    if compared.fits(likeness) {
      match likeness {
        :all_match => false
        :one_extra(:old_version, _) =>
          olds.size() > 1 and changes.matches(olds.second(), news.first(), compared.tolerances)
        :one_extra(:new_version, _) =>
          news.size() > 1 and changes.matches(olds.first(), news.second(), compared.tolerances)
      }
    }
  }

  prove every likeness: Likeness {
    if compared.fits(likeness) {
      likeness is :one_extra(longer, _)
        and likeness.fits_sizes(olds.output(), news.output())
        and likeness.are_partners(
          olds.passed() + Int(longer is :old_version),
          news.passed() + Int(longer is :new_version),
        )
    }
  }

  prove every likeness: Likeness {
    if compared.fits(likeness) and likeness is :one_extra(:old_version, _) {
      olds.size() > 1
        and changes.matches(
          olds.history[olds.passed() + 1],
          news.history[news.passed()],
          compared.tolerances,
        )
    }
  } by {
    partners_match(
      likeness,
      olds.output(),
      news.output(),
      olds.passed() + 1,
      news.passed(),
      compared.tolerances,
    )
  }

  prove every likeness: Likeness {
    if compared.fits(likeness) and likeness is :one_extra(:new_version, _) {
      news.size() > 1
        and changes.matches(
          olds.history[olds.passed()],
          news.history[news.passed() + 1],
          compared.tolerances,
        )
    }
  } by {
    partners_match(
      likeness,
      olds.output(),
      news.output(),
      olds.passed(),
      news.passed() + 1,
      compared.tolerances,
    )
  }
}

proof fn partners_match(
  likeness: Likeness,
  olds: outputs.Output,
  news: outputs.Output,
  i: Int,
  j: Int,
  tolerances: Tolerances,
) {
  claim if likeness.fits(olds, news, tolerances)
      and 0 <= i < olds.records.size
      and 0 <= j < news.records.size
      and likeness.are_partners(i, j) {
    changes.matches(olds.records[i], news.records[j], tolerances)
  }
}

proof fn missing_record_fits(compared: Comparison) {
  spec olds = compared.olds
  spec news = compared.news
  claim every at in 0..olds.history.size {
    if outputs.all_match(olds.history.without(at), news.history, compared.tolerances) {
      compared.fits(:one_extra(:old_version, at))
    }
  }

  claim every at in 0..news.history.size {
    if outputs.all_match(olds.history, news.history.without(at), compared.tolerances) {
      compared.fits(:one_extra(:new_version, at))
    }
  }
}

proof fn only_matches(totals: Totals, olds: [Record], news: [Record], tolerances: Tolerances) {
  decreases olds.size + news.size
  claim if totals.account_for(olds, news, tolerances) {
    totals.changed >= 0 and totals.old_only >= 0 and totals.new_only >= 0
  }

  claim if totals.account_for(olds, news, tolerances)
      and totals == Totals { matched: totals.matched } {
    outputs.all_match(olds, news, tolerances)
  }

  (fewer_olds, fewer_news) = (olds[..max(olds.size - 1, 0)], news[..max(news.size - 1, 0)])
  if olds.size > 0 {
    only_matches(Totals { ..totals, old_only: totals.old_only - 1 }, fewer_olds, news, tolerances)
  }

  if news.size > 0 {
    only_matches(Totals { ..totals, new_only: totals.new_only - 1 }, olds, fewer_news, tolerances)
  }

  if olds.size > 0 and news.size > 0 {
    only_matches(
      Totals { ..totals, matched: totals.matched - 1 },
      fewer_olds,
      fewer_news,
      tolerances,
    )
    only_matches(
      Totals { ..totals, changed: totals.changed - 1 },
      fewer_olds,
      fewer_news,
      tolerances,
    )
  }
}

// How the claims on a finished comparison follow from those on its type.
part of comparison

// Outputs that match but for one record fit a `Likeness`, so the comparison has stayed on course.
proof fn missing_record_fits(compared: Comparison) {
  spec olds = compared.olds
  spec news = compared.news
  claim every at in 0..olds.history.size {
    if outputs.all_match(olds.history.without(at), news.history, compared.tolerances) {
      compared.fits(:one_extra(:old_version, at))
    }
  }

  claim every at in 0..news.history.size {
    if outputs.all_match(olds.history, news.history.without(at), compared.tolerances) {
      compared.fits(:one_extra(:new_version, at))
    }
  }
}

// No count is negative, so if the differences come to 0, every step was a matched pair.
proof fn only_matches(totals: Totals, olds: [Record], news: [Record], tolerances: Tolerances) {
  decreases olds.size + news.size
  claim if totals.account_for(olds, news, tolerances) {
    totals.changed >= 0 and totals.old_only >= 0 and totals.new_only >= 0
  }

  claim if totals.account_for(olds, news, tolerances)
      and totals == Totals { matched: totals.matched } {
    outputs.all_match(olds, news, tolerances)
  }

  (fewer_olds, fewer_news) = (olds[..max(olds.size - 1, 0)], news[..max(news.size - 1, 0)])
  if olds.size > 0 {
    only_matches(Totals { ..totals, old_only: totals.old_only - 1 }, fewer_olds, news, tolerances)
  }

  if news.size > 0 {
    only_matches(Totals { ..totals, new_only: totals.new_only - 1 }, olds, fewer_news, tolerances)
  }

  if olds.size > 0 and news.size > 0 {
    only_matches(
      Totals { ..totals, matched: totals.matched - 1 },
      fewer_olds,
      fewer_news,
      tolerances,
    )
    only_matches(
      Totals { ..totals, changed: totals.changed - 1 },
      fewer_olds,
      fewer_news,
      tolerances,
    )
  }
}

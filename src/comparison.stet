// Compares two outputs as their records arrive, in any interleaving.
part proofs/comparison

import ./align { Plan }
import ./backlog { Backlog, Lookahead }
import ./changes
import ./outputs { Likeness, Totals, totals_of }
import ./records { Record }
import ./side { Side }
import ./tally { Counts, Tally }
import ./tolerances { Tolerances }
import ./unseen { Unseen }

// One version has an extra record, but all that follows has matched whichever one it is. The tie is
// followed a pair at a time, since it can outlast any window. Both backlogs move on together, so
// the first record of the version with the extra one already belongs to the latest pair.
data Tie { if_old: Reading, if_new: Reading, pairs: Size = 0 }

// What to count if this record turns out to be the extra one.
data Reading { extra: Record, tolerated: Int = 0 }

pub type Comparison {
  pub readonly tolerances: Tolerances,
  lookahead: Lookahead,
  pub readonly olds: Backlog,
  pub readonly news: Backlog,
  pub readonly tally: Tally,
  tie: Tie? = none,
  // The old and new lines at which the alignment first had to be guessed.
  pub readonly first_guess: (Int, Int)? = none,
  pub readonly unseen: Unseen,
}
  // Every record that has arrived has been counted once, or is still waiting.
  claim @olds.received
    == @tally.counts.matched
      + @tally.counts.changed
      + @tally.counts.old_only
      + @olds.size()
      + (@tie?.pairs else 0)
  claim @news.received
    == @tally.counts.matched
      + @tally.counts.changed
      + @tally.counts.new_only
      + @news.size()
      + (@tie?.pairs else 0)
  claim if @tie is not none { @olds.size() > 0 and @news.size() > 0 }

  // The counts are true of the records that have been passed, or will be however a tie is broken.
  claim if @tie is some(tie) {
    @would_account(tie.pairs, 1, 0) and @would_account(tie.pairs, 0, 1)
  } else {
    @would_account(0, 0, 0)
  }

  // While the outputs match but for one record at most, nothing else is counted as a difference.
  claim every likeness: Likeness {
    if @fits(likeness) { @is_on_course(likeness) }
  }

  // Where the outputs match, a pair is counted as within tolerance as soon as one needs it.
  claim if @fits(:all_match) {
    @tally.tolerated >= 0
      and (@tally.tolerated == 0)
        == outputs.begin_the_same(@olds.history, @news.history, @tally.counts.matched)
  }

  claim @unseen.is_true_of(@olds.history, @news.history, @tolerances)

pub spec fn Comparison.fits(self, likeness: Likeness) -> Bool {
  likeness.fits(@olds.output(), @news.output(), @tolerances)
}

spec fn Comparison.is_on_course(self, likeness: Likeness) -> Bool {
  counts = @tally.counts
  if counts.changed != 0 { return false }
  if counts.old_only == 0 and counts.new_only == 0 and @tie is none { return true }

  // The extra record has been reached, and it's either in a tie or counted on its own side.
  :one_extra(longer, at) = likeness else return false
  (own, other) = if longer is :old_version {
    (counts.old_only, counts.new_only)
  } else {
    (counts.new_only, counts.old_only)
  }

  at <= counts.matched and other == 0 and own == if @tie is none { 1 } else { 0 }
}

// Whether the counts are true with these added, where a record on one side is a backlog's first.
spec fn Comparison.would_account(self, matched: Int, old_only: Int, new_only: Int) -> Bool {
  counts = @tally.counts
  Totals {
    matched: counts.matched + matched,
    changed: counts.changed,
    old_only: counts.old_only + old_only,
    new_only: counts.new_only + new_only,
  }.account_for(
    @olds.history[..@olds.passed() + old_only],
    @news.history[..@news.passed() + new_only],
    @tolerances,
  )
}

pub fn Comparison.new(
  take tolerances: Tolerances,
  lookahead: Lookahead,
  max_examples: Size,
) -> Comparison {
  Comparison {
    unseen: Unseen(tolerances),
    tolerances,
    lookahead,
    olds: Backlog(),
    news: Backlog(),
    tally: Tally(max_examples),
  }
}

// `is_last` says that this version's output ends with these records.
pub fn Comparison.add(edit self, side: Side, take records: List<Record>, is_last: Bool) {
  proved require not if side is :old_version { @olds.has_ended } else { @news.has_ended }
  claim @olds.history
    == if side is :old_version { old @olds.history + old records } else { old @olds.history }
  claim @news.history
    == if side is :new_version { old @news.history + old records } else { old @news.history }

  // An output isn't taken as whole until the caller says so.
  claim @olds.has_ended == (old @olds.has_ended or (is_last and side is :old_version))
  claim @news.has_ended == (old @news.has_ended or (is_last and side is :new_version))

  // It never stalls: it's either finished, or waiting for a version that has more to give.
  claim @is_finished() or @needs(:old_version) or @needs(:new_version)

  @unseen.cross_off_all(records, @tolerances.naming)
  edit queue = match side {
    :old_version => @olds
    :new_version => @news
  }

  queue.add(records)
  if is_last { queue.end() }
  while @count_next() {}
}

// Whether the comparison is waiting for this version. If it isn't, more records would only take up
// memory, so the caller should hold them back.
pub fn Comparison.needs(self, side: Side) -> Bool {
  claim if result {
    not if side is :old_version { @olds.has_ended } else { @news.has_ended }
  }

  match side {
    :old_version => is_needed(@olds, @news, @lookahead)
    :new_version => is_needed(@news, @olds, @lookahead)
  }
}

fn is_needed(queue: Backlog, other: Backlog, lookahead: Lookahead) -> Bool {
  if queue.has_ended { return false }
  queue.size() == 0 or (other.size() > 0 and queue.window(lookahead) is none)
}

pub fn Comparison.is_finished(self) -> Bool {
  claim if result { @olds.has_ended and @news.has_ended }
  claim if result {
    @olds.received == @tally.counts.matched + @tally.counts.changed + @tally.counts.old_only
      and @news.received == @tally.counts.matched + @tally.counts.changed + @tally.counts.new_only
  }

  claim if result {
    totals_of(@tally.counts).account_for(@olds.history, @news.history, @tolerances)
  }

  // No difference is counted exactly when the outputs match record for record.
  claim if result {
    (@tally.counts == Counts { matched: @tally.counts.matched })
      == outputs.all_match(@olds.history, @news.history, @tolerances)
  }

  // One missing record, wherever it is and whichever version lacks it, is the only difference.
  claim if result {
    every at in 0..@olds.history.size {
      if outputs.all_match(@olds.history.without(at), @news.history, @tolerances) {
        @tally.counts == Counts { matched: @news.received, old_only: 1 }
      }
    }
  }

  claim if result {
    every at in 0..@news.history.size {
      if outputs.all_match(@olds.history, @news.history.without(at), @tolerances) {
        @tally.counts == Counts { matched: @olds.received, new_only: 1 }
      }
    }
  }

  proof missing_record_fits(self)
  proof only_matches(totals_of(@tally.counts), @olds.history, @news.history, @tolerances)
  prove if outputs.all_match(@olds.history, @news.history, @tolerances) { @fits(:all_match) }
  @olds.has_ended and @news.has_ended and @olds.size() == 0 and @news.size() == 0
}

// Takes one step, or returns false if more records have to arrive first.
fn Comparison.count_next(edit self) -> Bool {
  claim if not result {
    @is_finished() or @needs(:old_version) or @needs(:new_version)
  }

  if @tie is not none {
    if not (@olds.sees_past_first() and @news.sees_past_first()) { return false }
    @follow_tie()
  } else if @olds.size() > 0 and @news.size() > 0 {
    if changes.is_match(@olds.first(), @news.first(), @tolerances) {
      @count_pair([])
      return true
    }

    olds = @olds.window(@lookahead) else return false
    news = @news.window(@lookahead) else return false
    match align.examine(olds, news, @tolerances) {
      :extra_in(:old_version) => @count_one_sided(1, 0)
      :extra_in(:new_version) => @count_one_sided(0, 1)
      :extra_in_either => @tie = Tie {
        if_old: Reading { extra: @olds.first() },
        if_new: Reading { extra: @news.first() },
      }
      :planned(plan) => @follow(plan)
    }
  } else if @olds.size() > 0 and @news.has_ended {
    @count_one_sided(@olds.size(), 0)
  } else if @news.size() > 0 and @olds.has_ended {
    @count_one_sided(0, @news.size())
  } else {
    return false
  }

  true
}

fn Comparison.follow_tie(edit self) {
  proved require @tie is not none, @olds.sees_past_first(), @news.sees_past_first()

  fits_old = @olds.size() > 1 and changes.is_match(@olds.second(), @news.first(), @tolerances)
  fits_new = @news.size() > 1 and changes.is_match(@olds.first(), @news.second(), @tolerances)
  if not fits_new { return @break_tie(:old_version) }
  if not fits_old { return @break_tie(:new_version) }

  edit tie = @tie else panic("there's a tie")
  tie.pairs += 1
  tie.if_old.tolerated += Int(@olds.second().fields != @news.first().fields)
  tie.if_new.tolerated += Int(@olds.first().fields != @news.second().fields)
  @olds.drop_first()
  @news.drop_first()
}

fn Comparison.break_tie(edit self, longer: Side) {
  proved require every likeness: Likeness {
    if @fits(likeness) { likeness is :one_extra(side, _) and side == longer }
  }

  tie = @tie.take() else panic("there's a tie")
  reading = if longer is :old_version { tie.if_old } else { tie.if_new }
  @tally.add_one_sided(longer, reading.extra)
  @tally.add_matches(tie.pairs, reading.tolerated)
  if longer is :old_version { @olds.drop_first() } else { @news.drop_first() }
}

fn Comparison.follow(edit self, plan: Plan) {
  proved require @tie is none
  proved require every likeness: Likeness { not @fits(likeness) }

  if plan.is_guess and @first_guess is none {
    @first_guess = (@olds.first().line, @news.first().line)
  }

  var old_at = 0, new_at = 0
  for pair in plan.pairs {
    @count_one_sided(pair.old_at - old_at, pair.new_at - new_at)
    @count_pair(changes.between(@olds.first(), @news.first(), @tolerances))
    (old_at, new_at) = (pair.old_at + 1, pair.new_at + 1)
  }

  @count_one_sided(plan.old_count - old_at, plan.new_count - new_at)
}

fn Comparison.count_pair(edit self, take found: List<changes.Change>) {
  require @olds.size() > 0, @news.size() > 0
  proved require @tie is none
  proved require found.is_empty() == changes.matches(@olds.first(), @news.first(), @tolerances)
  proved require every likeness: Likeness {
    if @fits(likeness) { found.is_empty() }
  }

  @tally.add_pair(@olds.first(), @news.first(), found)
  @olds.drop_first()
  @news.drop_first()
}

// Whether these records are just the extra one, which hasn't been counted yet.
spec fn Comparison.is_extra_next(self, likeness: Likeness, old_count: Int, new_count: Int) -> Bool {
  :one_extra(longer, at) = likeness else return false
  at <= @tally.counts.matched
    and @tally.counts.old_only == 0
    and @tally.counts.new_only == 0
    and old_count == Int(longer is :old_version)
    and new_count == Int(longer is :new_version)
}

fn Comparison.count_one_sided(edit self, old_count: Size, new_count: Size) {
  proved require @tie is none
  proved require every likeness: Likeness {
    if @fits(likeness) { @is_extra_next(likeness, old_count, new_count) }
  }

  for _ in 0..old_count {
    // The counts stay true after each record, here and in the next loop.
    invariant @would_account(0, 0, 0)

    @tally.add_one_sided(:old_version, @olds.first())
    @olds.drop_first()
  }

  for _ in 0..new_count {
    invariant @would_account(0, 0, 0)

    @tally.add_one_sided(:new_version, @news.first())
    @news.drop_first()
  }
}

// What a comparison found, apart from how it went about pairing the records.
import ./changes
import ./comparison { Comparison }
import ./outputs { totals_of }
import ./records { Record }
import ./side { Side }
import ./tally { Counts, Tally }
import ./tolerances { Tolerances }
import ./unseen { Unseen }

pub type Findings {
  pub readonly tolerances: Tolerances,
  pub readonly tally: Tally,
  pub readonly unseen: Unseen,
  // The old and new lines at which the alignment first had to be guessed.
  pub readonly first_guess: (Int, Int)? = none,
  pub readonly unpaired: Int = 0,  // the records that are one-sided because their key repeats
  // The records in the order in which they were counted, and whether they arrived in that order.
  pub readonly olds: ProofOnly<List<Record>> = proof_only([]),
  pub readonly news: ProofOnly<List<Record>> = proof_only([]),
  pub readonly is_in_order: ProofOnly<Bool> = proof_only(false),
}
  // Every record is counted once, and the counts are true of them.
  claim @olds.size == @tally.counts.matched + @tally.counts.changed + @tally.counts.old_only
  claim @news.size == @tally.counts.matched + @tally.counts.changed + @tally.counts.new_only
  claim totals_of(@tally.counts).account_for(@olds, @news, @tolerances)
  claim if not @is_in_order {
    @tally.counts.changed >= 0 and @tally.counts.old_only >= 0 and @tally.counts.new_only >= 0
  }

  // With no difference counted, every record matches its partner. In order, the converse holds too.
  claim if @has_only_matches() { outputs.all_match(@olds, @news, @tolerances) }
  claim if @is_in_order and outputs.all_match(@olds, @news, @tolerances) { @has_only_matches() }

  // Where the outputs match, no pair is within tolerance exactly when none needs to be.
  claim if @has_only_matches() {
    @tally.tolerated >= 0
      and (@tally.tolerated == 0) == outputs.begin_the_same(@olds, @news, @olds.size)
  }

  claim @unseen.is_true_of(@olds, @news, @tolerances)

pub spec fn Findings.size(self, side: Side) -> Int {
  if side is :old_version { @olds.size } else { @news.size }
}

pub spec fn Findings.has_only_matches(self) -> Bool {
  @tally.counts == Counts { matched: @tally.counts.matched }
}

pub spec fn Findings.has_seen(self, name: Str) -> Bool {
  unseen.is_seen(name, @tolerances.naming, @olds, @news)
}

pub spec fn Findings.lacks_a_named_field(self) -> Bool {
  any name in @tolerances.named_fields() { not @has_seen(name) }
}

pub fn Findings.of(take compared: Comparison) -> Findings {
  proved require compared.is_finished()
  claim identical(result.tolerances, (old compared).tolerances) and result.is_in_order

  // They're about the two whole outputs.
  claim (old compared).olds.has_ended and result.olds == (old compared).olds.history
  claim (old compared).news.has_ended and result.news == (old compared).news.history

  Findings {
    olds: proof_only(compared.olds.history),
    news: proof_only(compared.news.history),
    is_in_order: proof_only(true),
    tolerances: compared.tolerances,
    tally: compared.tally,
    unseen: compared.unseen,
    first_guess: compared.first_guess,
  }
}

// Begins with no records, for a caller that pairs them itself.
pub fn Findings.new(take tolerances: Tolerances, max_examples: Size) -> Findings {
  Findings { unseen: Unseen(tolerances), tolerances, tally: Tally(max_examples) }
}

// Whether the pair matches is decided here, whatever brought the two together.
pub fn Findings.add_pair(edit self, was: Record, now: Record) {
  proved require not @is_in_order
  claim @olds == old @olds + [was] and @news == old @news + [now]

  @unseen.cross_off(was, @tolerances.naming)
  @unseen.cross_off(now, @tolerances.naming)
  @tally.add_pair(was, now, changes.between(was, now, @tolerances))
  @olds = proof_only(@olds + [was])
  @news = proof_only(@news + [now])
  prove if @has_only_matches() {
    outputs.begin_the_same(@olds, @news, @olds.size)
      == (outputs.begin_the_same(old @olds, old @news, old @olds.size) and was.fields == now.fields)
  }
}

pub fn Findings.add_one_sided(edit self, side: Side, record: Record) {
  proved require not @is_in_order
  claim @olds == if side is :old_version { old @olds + [record] } else { old @olds }
  claim @news == if side is :new_version { old @news + [record] } else { old @news }

  @unseen.cross_off(record, @tolerances.naming)
  @tally.add_one_sided(side, record)
  match side {
    :old_version => @olds = proof_only(@olds + [record])
    :new_version => @news = proof_only(@news + [record])
  }
}

pub fn Findings.add_unpaired(edit self, count: Int) { @unpaired += count }

pub fn Findings.old_count(self) -> Int {
  claim result == @olds.size

  @tally.counts.matched + @tally.counts.changed + @tally.counts.old_only
}

pub fn Findings.new_count(self) -> Int {
  claim result == @news.size

  @tally.counts.matched + @tally.counts.changed + @tally.counts.new_only
}

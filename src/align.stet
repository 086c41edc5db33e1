// Finds the place again, once the next records of the two outputs don't match.
import ./anchors
import ./changes
import ./nearby { Pair }
import ./records { Record }
import ./side { Side }
import ./sketch { Sketch }
import ./tolerances { Tolerances }

// The records of one output that are in sight. `is_last` means that no more follow them.
pub data Window { records: [Record], is_last: Bool }

// Settles the first `old_count` and `new_count` records. Those in no pair are on one side only.
// `is_guess` means that there was little to go by, so their partners may be out of sight.
pub data Plan { pairs: List<Pair>, old_count: Size, new_count: Size, is_guess: Bool = false }

pub type Finding =
  | extra_in(Side)   // All that's in sight matches without this version's first record.
  | extra_in_either  // That's so of both versions, as when two values alternate.
  | planned(Plan)

pub fn examine(olds: Window, news: Window, tolerances: Tolerances) -> Finding {
  require olds.records.size > 0, news.records.size > 0

  // A version is named exactly when an extra record of its own explains all that's in sight.
  claim (result is :extra_in(:old_version) | :extra_in_either)
    == fits_extra(:old_version, olds, news, tolerances)
  claim (result is :extra_in(:new_version) | :extra_in_either)
    == fits_extra(:new_version, olds, news, tolerances)

  in_old = is_one_extra(olds, news, (was, now) => changes.is_match(was, now, tolerances))
  in_new = is_one_extra(news, olds, (now, was) => changes.is_match(was, now, tolerances))
  match (in_old, in_new) {
    (true, true) => :extra_in_either
    (true, false) => :extra_in(:old_version)
    (false, true) => :extra_in(:new_version)
    (false, false) => :planned(search(olds, news, tolerances))
  }
}

// As far as the windows show, the outputs match but for the first record of `longer`.
pub spec fn fits_extra(longer: Side, olds: Window, news: Window, tolerances: Tolerances) -> Bool {
  (old_size, new_size) = (olds.records.size, news.records.size)
  match longer {
    :old_version => may_be_one_longer(olds, news) and every at in 0..min(old_size - 1, new_size) {
      changes.matches(olds.records[at + 1], news.records[at], tolerances)
    }
    :new_version => may_be_one_longer(news, olds) and every at in 0..min(old_size, new_size - 1) {
      changes.matches(olds.records[at], news.records[at + 1], tolerances)
    }
  }
}

spec fn may_be_one_longer(longer: Window, shorter: Window) -> Bool {
  not longer.is_last
    or if shorter.is_last {
      shorter.records.size + 1 == longer.records.size
    } else {
      shorter.records.size + 2 <= longer.records.size
    }
}

// Whether everything in sight matches without the first record of `longer`. Unlike the search, this
// looks at the whole window, so a long repeating pattern can't mislead it.
fn is_one_extra(longer: Window, shorter: Window, is_match: fn(Record, Record) -> Bool) -> Bool {
  // A window of large records holds fewer, so the longer output's end may come into sight first.
  surplus = longer.records.size - shorter.records.size
  if longer.is_last and not (if shorter.is_last { surplus == 1 } else { surplus > 1 }) {
    return false
  }

  for at in 0..min(longer.records.size - 1, shorter.records.size) {
    if not is_match(longer.records[at + 1], shorter.records[at]) { return false }
  }

  true
}

fn search(olds: Window, news: Window, tolerances: Tolerances) -> Plan {
  old_sketches = olds.records.map(record => Sketch(record, tolerances))
  new_sketches = news.records.map(record => Sketch(record, tolerances))

  // Once both ends are in sight, the matches that lead up to them are settled first.
  whole = Pair { old_at: old_sketches.size, new_at: new_sketches.size }
  end = if olds.is_last and news.is_last {
    start_of_matches(old_sketches, new_sketches, Pair { old_at: 0, new_at: 0 }, whole)
  } else {
    whole
  }

  found = anchors.find(old_sketches[..end.old_at], new_sketches[..end.new_at])
  var pairs = best_pairs(old_sketches[..end.old_at], new_sketches[..end.new_at], found)
  add_run(edit pairs, end, whole.old_at - end.old_at)
  matches = pairs.count(pair => old_sketches[pair.old_at].seems_to_match(new_sketches[pair.new_at]))
  var settled = settle(pairs, olds, news)
  settled.is_guess = not (olds.is_last and news.is_last)
    and 4 * max(found.size, matches) < min(settled.old_count, settled.new_count)
  settled
}

// A few anchors may be chance, or records that moved, so they're only used if that's no worse. Many
// are trusted outright: in data with few values, chance matches can outnumber the true ones in
// sight.
fn best_pairs(olds: [Sketch], news: [Sketch], found: [Pair]) -> List<Pair> {
  anchored = pairs_around(olds, news, found)
  if found.is_empty() or 4 * found.size >= min(olds.size, news.size) { return anchored }
  plain = pairs_around(olds, news, [])

  // Only pairs that are as good as a typical anchor count, since most rows of a table are alike.
  typical = gains(olds, news, found).sorted()[found.size / 2]
  good_without = gains(olds, news, plain).count(gain => gain >= typical)
  good_with = gains(olds, news, anchored).count(gain => gain >= typical)
  if good_without > good_with { plain } else { anchored }
}

fn gains(olds: [Sketch], news: [Sketch], pairs: [Pair]) -> List<Int> {
  pairs.map(pair => olds[pair.old_at].gain(news[pair.new_at]))
}

// Returns the anchors, along with the pairs in the gaps around them.
fn pairs_around(olds: [Sketch], news: [Sketch], found: [Pair]) -> List<Pair> {
  var pairs = List<Pair>(), start = Pair { old_at: 0, new_at: 0 }
  for anchor in found {
    // Matches that lead up to an anchor belong with it, and not with the far side of a long gap.
    end = start_of_matches(olds, news, start, anchor)
    nearby.add_pairs(edit pairs, olds, news, start, end)
    add_run(edit pairs, end, anchor.old_at - end.old_at + 1)
    start = Pair { old_at: anchor.old_at + 1, new_at: anchor.new_at + 1 }
  }

  nearby.add_pairs(edit pairs, olds, news, start, Pair { old_at: olds.size, new_at: news.size })
  pairs
}

// Goes back from `end` for as long as the records before it match, but not past `start`.
fn start_of_matches(olds: [Sketch], news: [Sketch], start: Pair, end: Pair) -> Pair {
  var at = end
  while at.old_at > start.old_at
      and at.new_at > start.new_at
      and olds[at.old_at - 1].seems_to_match(news[at.new_at - 1]) {
    at = Pair { old_at: at.old_at - 1, new_at: at.new_at - 1 }
  }

  at
}

fn add_run(edit pairs: List<Pair>, first: Pair, count: Size) {
  for step in 0..count {
    pairs.push(Pair { old_at: first.old_at + step, new_at: first.new_at + step })
  }
}

// A record near the end of a window may have its partner just out of sight. So a plan stops as soon
// as it reaches the middle of either window, and leaves the rest to the next one.
fn settle(take pairs: List<Pair>, olds: Window, news: Window) -> Plan {
  (old_limit, new_limit) = (olds.trusted_size(), news.trusted_size())
  kept = pairs.partition_point(pair => pair.old_at < old_limit and pair.new_at < new_limit)
  next = pairs.get(kept) else Pair { old_at: old_limit, new_at: new_limit }
  (old_count, new_count) = (min(next.old_at, old_limit), min(next.new_at, new_limit))
  pairs.truncate(kept)
  Plan { pairs, old_count, new_count }
}

fn Window.trusted_size(self) -> Size {
  if @is_last { @records.size } else { @records.size.ceil_div(2) }
}

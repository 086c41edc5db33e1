// Finds the place again, once the next records of the two outputs don't match.
import ./changes
import ./nearby { Pair }
import ./records { Record }
import ./sketch { Sketch }
import ./tolerances { Tolerances }

// The records of one output that are in sight. `is_last` means that no more follow them.
pub data Window { records: [Record], is_last: Bool }

// Settles the first `old_count` and `new_count` records. Those in no pair are on one side only.
pub data Plan { pairs: List<Pair> = [], old_count: Size = 0, new_count: Size = 0 }

pub fn plan(olds: Window, news: Window, tolerances: Tolerances) -> Plan {
  require olds.records.size > 0, news.records.size > 0

  if is_one_extra(olds, news, (was, now) => changes.is_match(was, now, tolerances)) {
    return Plan { old_count: 1 }
  }

  if is_one_extra(news, olds, (now, was) => changes.is_match(was, now, tolerances)) {
    return Plan { new_count: 1 }
  }

  search(olds, news, tolerances)
}

// Whether everything in sight matches without the first record of `longer`. Unlike the search, this
// looks at the whole window, so a long repeating pattern can't mislead it.
fn is_one_extra(longer: Window, shorter: Window, is_match: fn(Record, Record) -> Bool) -> Bool {
  if longer.is_last and not (shorter.is_last and longer.records.size == shorter.records.size + 1) {
    return false
  }

  for at in 0..min(longer.records.size - 1, shorter.records.size) {
    if not is_match(longer.records[at + 1], shorter.records[at]) { return false }
  }

  true
}

fn search(olds: Window, news: Window, tolerances: Tolerances) -> Plan {
  old_sketches = olds.records.map(record => Sketch(record, tolerances))
  new_sketches = news.records.map(record => Sketch(record, tolerances))
  var pairs = List<Pair>()
  end = Pair { old_at: old_sketches.size, new_at: new_sketches.size }
  nearby.add_pairs(edit pairs, old_sketches, new_sketches, Pair { old_at: 0, new_at: 0 }, end)
  settle(pairs, olds, news)
}

// A record near the end of a window may have its partner just out of sight. So a plan stops as soon
// as it reaches the middle of either window, and leaves the rest to the next one.
fn settle(take pairs: List<Pair>, olds: Window, news: Window) -> Plan {
  (old_limit, new_limit) = (olds.trusted_size(), news.trusted_size())
  kept = pairs.partition_point(pair => pair.old_at < old_limit and pair.new_at < new_limit)
  next = pairs.get(kept) else Pair { old_at: old_limit, new_at: new_limit }
  (old_count, new_count) = (min(next.old_at, old_limit), min(next.new_at, new_limit))
  pairs.truncate(kept)
  Plan { pairs, old_count, new_count }
}

fn Window.trusted_size(self) -> Size {
  if @is_last { @records.size } else { @records.size.ceil_div(2) }
}

// Compares two outputs whose records come in any order. Both are sorted, which brings together the
// records with one key, within them those with one essence, and within them the very same ones.
import ./entry { Entry }
import ./findings { Findings }
import ./leftovers { Leftovers }
import ./records { Record }
import ./side { Side }
import ./sorter { Sorted, Sorter }
import ./tolerances { Tolerances }

// This is for each sorter, and up to seven are in use at once.
const default_memory_limit = 16 << 20

pub type Pool {
  pub readonly tolerances: Tolerances,
  max_examples: Size,
  memory_limit: Size,
  olds: Sorter<Entry>,
  news: Sorter<Entry>,
  has_ended: [Bool; 2] = [false, false],
}

pub fn Pool.new(
  take tolerances: Tolerances,
  max_examples: Size,
  memory_limit: Size = default_memory_limit,
) -> Pool {
  Pool {
    tolerances,
    max_examples,
    memory_limit,
    olds: Sorter.new(memory_limit),
    news: Sorter.new(memory_limit),
  }
}

// How many records this version has given.
pub spec fn Pool.size(self, side: Side) -> Int {
  if side is :old_version { @olds.size } else { @news.size }
}

// `is_last` says that this version's output ends with these records.
pub fn Pool.add(edit self, side: Side, records: [Record], is_last: Bool) {
  claim if succeeds {
    every each: Side {
      @size(each) == (old self).size(each) + if each == side { records.size } else { 0 }
    }
  }

  // An output isn't taken as whole until the caller says so.
  claim if succeeds {
    every each: Side {
      @needs(each) == ((old self).needs(each) and not (is_last and each == side))
    }
  }

  edit entries = if side is :old_version { @olds } else { @news }
  for record in records { entries.push(Entry(record, @tolerances)) }
  if is_last { @has_ended[Int(side)] = true }
}

pub fn Pool.needs(self, side: Side) -> Bool { not @has_ended[Int(side)] }

pub fn Pool.is_finished(self) -> Bool { not @needs(:old_version) and not @needs(:new_version) }

pub fn Pool.pair_up(take self) -> Findings {
  proved require @is_finished()
  claim if succeeds {
    identical(result.tolerances, (old self).tolerances) and not result.is_in_order
  }

  // As many records are counted as each version gave.
  claim if succeeds {
    every side: Side { result.size(side) == (old self).size(side) }
  }

  var found = Findings(@tolerances, @max_examples), rest = Leftovers(@memory_limit)
  var olds = (take @olds).sorted(), news = (take @news).sorted()
  while olds.size > 0 or news.size > 0 {
    // Each record has been counted, is left over, or is still to come.
    invariant found.olds.size + rest.size(:old_version) + olds.size == old @olds.size
    invariant found.news.size + rest.size(:new_version) + news.size == old @news.size

    (alike_olds, alike_news) = match_identical(edit olds, edit news, edit found, @memory_limit)
    match_alike(alike_olds, alike_news, edit found, edit rest)
  }

  rest.count_in(edit found)
  found
}

// Takes all the entries that have the next essence, and matches those that are the very same. It
// returns the others in the order of their lines.
fn match_identical(
  edit olds: Sorted<Entry>,
  edit news: Sorted<Entry>,
  edit found: Findings,
  memory_limit: Size,
) -> (Sorted<(Int, Entry)>, Sorted<(Int, Entry)>) {
  proved require not found.is_in_order
  claim if succeeds {
    found.olds.size + olds.size + result.0.size == old found.olds.size + old olds.size
      and found.news.size + news.size + result.1.size == old found.news.size + old news.size
  }

  essence = copy (least(olds, news) else panic("some entry is left")).essence
  var other_olds = Sorter<(Int, Entry)>.new(memory_limit)
  var other_news = Sorter<(Int, Entry)>.new(memory_limit)
  while least(olds, news) is some(next) and next.essence == essence {
    in_old = olds.first() is some(was) and was.has_fields_of(next)
    in_new = news.first() is some(now) and now.has_fields_of(next)
    if in_old and in_new {
      found.add_pair(olds.pop().record(), news.pop().record())
    } else if in_old {
      other_olds.push(olds.pop().by_line())
    } else {
      other_news.push(news.pop().by_line())
    }
  }

  (other_olds.sorted(), other_news.sorted())
}

// These entries differ only as ignore, case and space allow, so the earliest of each version match.
fn match_alike(
  take olds: Sorted<(Int, Entry)>,
  take news: Sorted<(Int, Entry)>,
  edit found: Findings,
  edit rest: Leftovers,
) {
  proved require not found.is_in_order
  claim if succeeds {
    found.olds.size + rest.size(:old_version)
        == old (found.olds.size + rest.size(:old_version) + olds.size)
      and found.news.size + rest.size(:new_version)
        == old (found.news.size + rest.size(:new_version) + news.size)
  }

  while olds.size > 0 or news.size > 0 {
    invariant found.olds.size + rest.size(:old_version) + olds.size
      == old (found.olds.size + rest.size(:old_version) + olds.size)
    invariant found.news.size + rest.size(:new_version) + news.size
      == old (found.news.size + rest.size(:new_version) + news.size)

    if olds.size > 0 and news.size > 0 {
      found.add_pair(olds.pop().1.record(), news.pop().1.record())
    } else if olds.size > 0 {
      rest.add(:old_version, olds.pop().1)
    } else {
      rest.add(:new_version, news.pop().1)
    }
  }
}

fn least(olds: Sorted<Entry>, news: Sorted<Entry>) -> read Entry? {
  was = olds.first() else return news.first()
  if news.first() is some(now) and now < was { now } else { was }
}

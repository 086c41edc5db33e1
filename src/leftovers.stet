// Pairs by their key the records that have no like in the other version. They come a key at a time,
// and are put back in the order of their lines, since that decides the examples and breaks ties.
import ./entry { Entry }
import ./findings { Findings }
import ./side { Side }
import ./sorter { Sorter }

// One version's records. Of the `count` with the current key, only the first is held in memory.
type Pile { count: Int = 0, held: Entry? = none, one_sided: Sorter<(Int, Entry)> }

pub type Leftovers {
  key: List<u8> = [],
  olds: Pile,
  news: Pile,
  pairs: Sorter<(Int, Entry, Entry)>,  // by the old line
  unpaired: Int = 0,
}

pub fn Leftovers.new(memory_limit: Size) -> Leftovers {
  Leftovers {
    olds: Pile { one_sided: Sorter.new(memory_limit) },
    news: Pile { one_sided: Sorter.new(memory_limit) },
    pairs: Sorter.new(memory_limit),
  }
}

// How many of one version's records it has.
pub spec fn Leftovers.size(self, side: Side) -> Int {
  @pairs.size + if side is :old_version { @olds.size() } else { @news.size() }
}

spec fn Pile.size(self) -> Int { Int(@held is not none) + @one_sided.size }

// All the entries with one key have to be added one after another.
pub fn Leftovers.add(edit self, side: Side, take entry: Entry) {
  claim if succeeds {
    every each: Side { @size(each) == (old self).size(each) + Int(each == side) }
  }

  if entry.key != @key {
    @end_key()
    @key = entry.key
  }

  match side {
    :old_version => @olds.add(entry)
    :new_version => @news.add(entry)
  }
}

fn Leftovers.end_key(edit self) {
  if not @key.is_empty() and @olds.count > 0 and @news.count > 0 {
    if @olds.count == 1 and @news.count == 1 {
      was = @olds.held.take() else panic("the first is held")
      now = @news.held.take() else panic("the first is held")
      @pairs.push((was.line, was, now))
    } else {
      @unpaired += @olds.count + @news.count
    }
  }

  @olds.end_key()
  @news.end_key()
}

pub fn Leftovers.count_in(take self, edit found: Findings) {
  proved require not found.is_in_order
  claim if succeeds {
    every side: Side {
      found.size(side) == (old found).size(side) + (old self).size(side)
    }
  }

  @end_key()
  found.add_unpaired(@unpaired)
  var pairs = (take @pairs).sorted()
  spec pair_count = pairs.size
  while pairs.size > 0 {
    invariant every side: Side {
      found.size(side) + pairs.size == (old found).size(side) + pair_count
    }

    (_, was, now) = pairs.pop()
    found.add_pair(was.record(), now.record())
  }

  (take @olds).count_in(edit found, :old_version)
  (take @news).count_in(edit found, :new_version)
}

fn Pile.add(edit self, take entry: Entry) {
  @count += 1
  if @held is none { @held = entry } else { @one_sided.push(entry.by_line()) }
}

fn Pile.end_key(edit self) {
  @count = 0
  if @held.take() is some(entry) { @one_sided.push(entry.by_line()) }
}

fn Pile.count_in(take self, edit found: Findings, side: Side) {
  proved require not found.is_in_order, @held is none
  claim if succeeds {
    every each: Side {
      found.size(each) == (old found).size(each) + if each == side { (old self).size() } else { 0 }
    }
  }

  var entries = (take @one_sided).sorted()
  while entries.size > 0 {
    invariant every each: Side {
      found.size(each)
        == (old found).size(each) + if each == side { (old self).size() - entries.size } else { 0 }
    }

    found.add_one_sided(side, entries.pop().1.record())
  }
}

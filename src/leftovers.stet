// Pairs by their key the records that have no like in the other version. They come a key at a time,
// and are put back in the order of their lines, since that decides the examples and breaks ties.
import ./entry { Entry }
import ./findings { Findings }
import ./sorter { Sorter }
import ./tally { Side }

// One version's records. Of the `count` with the current key, only the first is held in memory.
type Pile { count: Int = 0, held: Entry? = none, one_sided: Sorter<(Int, Entry)> }

pub type Leftovers {
  key: List<u8> = [],
  olds: Pile,
  news: Pile,
  pairs: Sorter<(Int, Entry, Entry)>,  // by the old line
  unpaired: Int = 0,
}

pub fn Leftovers.new(memory_limit: Size) -> Leftovers {
  Leftovers {
    olds: Pile { one_sided: Sorter.new(memory_limit) },
    news: Pile { one_sided: Sorter.new(memory_limit) },
    pairs: Sorter.new(memory_limit),
  }
}

// All the entries with one key have to be added one after another.
pub fn Leftovers.add(edit self, side: Side, take entry: Entry) {
  if entry.key != @key {
    @end_key()
    @key = entry.key
  }

  match side {
    :old_version => @olds.add(entry)
    :new_version => @news.add(entry)
  }
}

fn Leftovers.end_key(edit self) {
  if not @key.is_empty() and @olds.count > 0 and @news.count > 0 {
    if @olds.count == 1 and @news.count == 1 {
      was = @olds.held.take() else panic("the first is held")
      now = @news.held.take() else panic("the first is held")
      @pairs.push((was.line, was, now))
    } else {
      @unpaired += @olds.count + @news.count
    }
  }

  @olds.end_key()
  @news.end_key()
}

pub fn Leftovers.count_in(take self, edit found: Findings) {
  @end_key()
  found.add_unpaired(@unpaired)
  var pairs = (take @pairs).sorted()
  while pairs.size > 0 {
    (_, was, now) = pairs.pop()
    found.add_pair(was.record(), now.record())
  }

  (take @olds).count_in(edit found, :old_version)
  (take @news).count_in(edit found, :new_version)
}

fn Pile.add(edit self, take entry: Entry) {
  @count += 1
  if @held is none { @held = entry } else { @one_sided.push(entry.by_line()) }
}

fn Pile.end_key(edit self) {
  @count = 0
  if @held.take() is some(entry) { @one_sided.push(entry.by_line()) }
}

fn Pile.count_in(take self, edit found: Findings, side: Side) {
  var entries = (take @one_sided).sorted()
  while entries.size > 0 { found.add_one_sided(side, entries.pop().1.record()) }
}

// Finds pairs that are sure enough to align the rest by, however far apart they are. A pair is a
// candidate if its records share something that no other record in either window has.
import ./nearby { Pair }
import ./sketch { Sketch, combine }

// Where single values repeat, a run of several records can still be unique.
const run_lengths = [1, 4, 32]

// Returns the candidates that are in order on both sides and gain the most together. Going by gain
// keeps a row number, which is unique but shifts after a missing record, from pairing strangers.
pub fn find(olds: [Sketch], news: [Sketch]) -> List<Pair> {
  heaviest_chain(candidates(olds, news), news.size, pair => {
    olds[pair.old_at].gain(news[pair.new_at])
  })
}

type Seen = never_seen | once(Size) | repeatedly
data Places { in_old: Seen = :never_seen, in_new: Seen = :never_seen }

fn Seen.add(edit self, at: Size) {
  self = if self is :never_seen { :once(at) } else { :repeatedly }
}

// Returns them by rising old position, and then by falling new position.
fn candidates(olds: [Sketch], news: [Sketch]) -> List<Pair> {
  var places = Map<u64, Places>()
  each_feature(olds, (feature, at) => places.get_or_insert(feature, Places {}).in_old.add(at))
  each_feature(news, (feature, at) => {
    if edit places.get(feature) is some(seen) { seen.in_new.add(at) }
  })

  var found = List<Pair>()
  for _, seen in places {
    if seen.in_old is :once(old_at) and seen.in_new is :once(new_at) {
      found.push(Pair { old_at, new_at })
    }
  }

  found.sort_by_int(pair => pair.old_at * news.size - pair.new_at)
  found.dedup()
  found
}

fn each_feature(sketches: [Sketch], visit: fn(u64, Size)) {
  for at, record in sketches {
    for token in record.tokens { visit(token, at) }
    var hash: u64 = 0, end = at
    for length in run_lengths {
      if at + length > sketches.size { break }
      while end < at + length {
        hash = combine(hash, sketches[end].rough)
        end += 1
      }

      visit(hash, at)
    }
  }
}

// The best chain found so far for some range of new positions, and the candidate that it ends with.
data Chain { weight: Int = 0, last: Size? = none }

// A weighted longest increasing subsequence, over a Fenwick tree of new positions. The order of
// `pairs` keeps two with the same old position out of one chain.
fn heaviest_chain(pairs: [Pair], new_size: Size, weigh: fn(Pair) -> Int) -> List<Pair> {
  var tree = List.filled(new_size + 1, Chain {}), previous = List<Size?>()
  for index, pair in pairs {
    earlier = best_below(tree, pair.new_at)
    previous.push(earlier.last)
    weight = weigh(pair)
    if weight == 0 { continue }
    chain = Chain { weight: earlier.weight + weight, last: index }
    var node = pair.new_at + 1
    while node < tree.size {
      if chain.weight > tree[node].weight { tree[node] = chain }
      node += node & -node
    }
  }

  var chosen = List<Pair>(), link = best_below(tree, new_size).last
  while link is some(index) {
    chosen.push(pairs[index])
    link = previous[index]
  }

  chosen.reverse()
  chosen
}

fn best_below(tree: [Chain], end: Int) -> Chain {
  var best = Chain {}, node = end
  while node > 0 {
    if tree[node].weight > best.weight { best = tree[node] }
    node -= node & -node
  }

  best
}

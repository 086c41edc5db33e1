type Position = Int where 0 <= it < 5

fn weight_of(pair: Pair) -> Int { (pair.old_at * 3 + pair.new_at) % 4 }

// Tries every chain that comes after this place.
fn heaviest(pairs: [Pair], old_from: Int, new_from: Int) -> Int {
  pairs
      .filter(pair => pair.old_at >= old_from and pair.new_at >= new_from)
      .map(pair => weight_of(pair) + heaviest(pairs, pair.old_at + 1, pair.new_at + 1))
      .max()
    else 0
}

test "the chain is in order, and no other is heavier" (places: Set<(Position, Position)>) {
  pairs = places
    .map(((old_at, new_at)) => Pair { old_at, new_at })
    .sorted_by(pair => (pair.old_at, -pair.new_at))
  chain = heaviest_chain(pairs, 5, weight_of)
  expect chain.sum(weight_of) == heaviest(pairs, 0, 0)
  for at in 1..chain.size {
    expect chain[at - 1].old_at < chain[at].old_at and chain[at - 1].new_at < chain[at].new_at
  }
}

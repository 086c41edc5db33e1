// Pairs up two runs of records by trying every way to pair the next few. That copes with any data,
// however repetitive, but it can't see across a long gap.
import ./sketch { Sketch, match_gain }

// The positions of an old record and of the new one that it became.
pub data Pair { old_at: Size, new_at: Size }

// How many records, of both sides together, one search looks at.
const horizon = 128

// Runs with up to this many possible pairs are searched whole.
const max_whole_search = 1 << 14

const skip_cost = match_gain / 2

// Adds pairs, in order, for the records from `start` up to but not including `end`.
pub fn add_pairs(edit pairs: List<Pair>, olds: [Sketch], news: [Sketch], start: Pair, end: Pair) {
  var i = start.old_at, j = start.new_at
  while i < end.old_at and j < end.new_at {
    if olds[i].seems_to_match(news[j]) {
      pairs.push(Pair { old_at: i, new_at: j })
      i += 1
      j += 1
      continue
    }

    (old_rest, new_rest) = (end.old_at - i, end.new_at - j)
    is_whole = old_rest <= max_whole_search / new_rest
    reach = if is_whole { old_rest + new_rest } else { horizon }
    moves = best_moves(olds[i..end.old_at], news[j..end.new_at], reach)

    // The last moves were chosen without seeing what follows them, so they're searched again.
    for move in moves.first_items(if is_whole { moves.size } else { horizon / 4 }) {
      if move is :pair { pairs.push(Pair { old_at: i, new_at: j }) }
      if move is not :skip_new { i += 1 }
      if move is not :skip_old { j += 1 }
    }
  }
}

type Move = pair | skip_old | skip_new

// Returns the cheapest way to pass `reach` records, as far as the end of either side. A match is
// free, and a changed pair costs more than skipping one record, but less than skipping two.
fn best_moves(olds: [Sketch], news: [Sketch], reach: Int) -> List<Move> {
  (rows, columns) = (min(olds.size, reach) + 1, min(news.size, reach) + 1)
  var costs = List.filled(rows * columns, 0), choices = List.filled(rows * columns, Move.pair)
  for i in reverse 0..rows {
    for j in reverse 0..min(columns, reach - i) {
      cell = i * columns + j
      if i == olds.size or j == news.size {
        costs[cell] = (reach - i - j) * skip_cost
        continue
      }

      (after_old, after_new) = (costs[cell + columns], costs[cell + 1])
      costs[cell] = skip_cost + min(after_old, after_new)
      choices[cell] = if after_old <= after_new { :skip_old } else { :skip_new }
      gain = olds[i].gain(news[j])
      paired = match_gain - gain + costs[cell + columns + 1]
      if gain > 0 and paired <= costs[cell] {
        costs[cell] = paired
        choices[cell] = :pair
      }
    }
  }

  var moves = List<Move>(), i = 0, j = 0
  while i < olds.size and j < news.size and i + j < reach {
    move = choices[i * columns + j]
    moves.push(move)
    if move is not :skip_new { i += 1 }
    if move is not :skip_old { j += 1 }
  }

  moves
}

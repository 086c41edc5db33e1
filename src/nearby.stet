// Pairs up two runs of records by trying every way to pair the next few. That copes with any data,
// however repetitive. A long gap is only crossed if a run of matches follows it.
import ./sketch { Sketch, match_gain }

// The positions of an old record and of the new one that it became.
pub data Pair { old_at: Size, new_at: Size }

// How many records, of both sides together, one search looks at.
const horizon = 128

// Runs with up to this many possible pairs are searched whole.
const max_whole_search = 1 << 14

// This many matches in a row show where a long gap ends.
const convincing_run = 32

const skip_cost = match_gain / 2

// Adds pairs, in order, for the records from `start` up to but not including `end`.
pub fn add_pairs(edit pairs: List<Pair>, olds: [Sketch], news: [Sketch], start: Pair, end: Pair) {
  var i = start.old_at, j = start.new_at, next_far_look = 0
  while i < end.old_at and j < end.new_at {
    if olds[i].seems_to_match(news[j]) {
      pairs.push(Pair { old_at: i, new_at: j })
      i += 1
      j += 1
      continue
    }

    (old_rest, new_rest) = (end.old_at - i, end.new_at - j)
    is_whole = old_rest <= max_whole_search / new_rest
    reach = if is_whole { old_rest + new_rest } else { horizon }
    moves = best_moves(olds[i..end.old_at], news[j..end.new_at], reach)
    if not is_whole and not moves.has(:matched) and i + j >= next_far_look {
      if end_of_gap(olds[i..end.old_at], news[j..end.new_at]) is some(skipped) {
        i += skipped.old_at
        j += skipped.new_at
        continue
      }

      // Looking again at every step would take quadratic time.
      next_far_look = i + j + (old_rest + new_rest) / horizon
    }

    // The last moves were chosen without seeing what follows them, so they're searched again.
    for move in moves.first_items(if is_whole { moves.size } else { horizon / 4 }) {
      if move is :matched | :changed { pairs.push(Pair { old_at: i, new_at: j }) }
      if move is not :skip_new { i += 1 }
      if move is not :skip_old { j += 1 }
    }
  }
}

// Finds the nearest place where the matches resume, if records are left out on one side only.
fn end_of_gap(olds: [Sketch], news: [Sketch]) -> Pair? {
  for gap in 1..max(olds.size, news.size) {
    if gap < olds.size and begin_alike(olds[gap..], news) { return Pair { old_at: gap, new_at: 0 } }
    if gap < news.size and begin_alike(olds, news[gap..]) { return Pair { old_at: 0, new_at: gap } }
  }

  none
}

fn begin_alike(olds: [Sketch], news: [Sketch]) -> Bool {
  if min(olds.size, news.size) < convincing_run { return false }
  for at in 0..convincing_run {
    if not olds[at].seems_to_match(news[at]) { return false }
  }

  true
}

type Move = matched | changed | skip_old | skip_new

// Returns the cheapest way to pass `reach` records, as far as the end of either side. A match is
// free, and a changed pair costs more than skipping one record, but less than skipping two.
fn best_moves(olds: [Sketch], news: [Sketch], reach: Int) -> List<Move> {
  (rows, columns) = (min(olds.size, reach) + 1, min(news.size, reach) + 1)
  var costs = List.filled(rows * columns, 0), choices = List.filled(rows * columns, Move.matched)
  for i in reverse 0..rows {
    for j in reverse 0..min(columns, reach - i) {
      cell = i * columns + j
      if i == olds.size or j == news.size {
        costs[cell] = (reach - i - j) * skip_cost
        continue
      }

      (after_old, after_new) = (costs[cell + columns], costs[cell + 1])
      costs[cell] = skip_cost + min(after_old, after_new)
      choices[cell] = if after_old <= after_new { :skip_old } else { :skip_new }
      gain = olds[i].gain(news[j])
      paired = match_gain - gain + costs[cell + columns + 1]
      if gain > 0 and paired <= costs[cell] {
        costs[cell] = paired
        choices[cell] = if gain == match_gain { :matched } else { :changed }
      }
    }
  }

  var moves = List<Move>(), i = 0, j = 0
  while i < olds.size and j < news.size and i + j < reach {
    move = choices[i * columns + j]
    moves.push(move)
    if move is not :skip_new { i += 1 }
    if move is not :skip_old { j += 1 }
  }

  moves
}

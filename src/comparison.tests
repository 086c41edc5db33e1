import ./samples { declared, record }
import ./tally { Counts }

fn numbered(texts: [Text]) -> List<Record> {
  List.filled_by(texts.size, at => record(texts[at], at + 1))
}

fn compare(
  olds: [Text],
  news: [Text],
  rules: [Str] = [],
  lookahead: Lookahead = 1000,
) -> Comparison {
  var comparison = Comparison(declared(rules), lookahead, 3)
  comparison.add(:old_version, numbered(olds), true)
  comparison.add(:new_version, numbered(news), true)
  comparison
}

fn counts(olds: [Text], news: [Text], rules: [Str] = [], lookahead: Lookahead = 1000) -> Counts {
  compare(olds, news, rules, lookahead).tally.counts
}

fn without(texts: [Text], from: Int, count: Int = 1) -> List<Text> {
  texts[..from] + texts[from + count..]
}

test "records are matched, changed or on one side only" {
  expect counts(["a", "b", "c", "d", "e"], ["b", "C", "d", "e", "f"])
    == Counts { matched: 3, changed: 1, old_only: 1, new_only: 1 }
  expect counts([], []) == Counts {} and counts(["a"], []) == Counts { old_only: 1 }
  expect counts(["a"], ["A", "b", "c", "d"], lookahead: 1) == Counts { changed: 1, new_only: 3 }
}

type Digit = Int where 0 <= it <= 2
type Small = Int where 1 <= it <= 4

// With a tolerance of 1, 0 matches 1 and 1 matches 2, but 0 doesn't match 2.
test "one missing record is the only difference, whatever the data" (
  runs: List<(Digit, Digit, u8)>,
  position: u16,
  is_tolerant: Bool,
) {
  var all: List<Text> = ["0"]
  for (a, b, repeats) in runs.first_items(4) {
    for _ in 0..repeats { all.extend(["{a}", "{b}"]) }
  }

  rest = without(all, Int(position) % all.size)
  rules: List<Str> = if is_tolerant { ["line=1"] } else { [] }
  expect counts(all, rest, rules, lookahead: 2000) == Counts { matched: rest.size, old_only: 1 }
  expect counts(rest, all, rules, lookahead: 2000) == Counts { matched: rest.size, new_only: 1 }
}

test "one missing record is the only difference, wherever it falls in a window" {
  all = List.filled_by(20, n => "{n / 3}")
  rest = without(all, each(0..20))
  expect counts(all, rest, lookahead: each(1, 2, 5)) == Counts { matched: 19, old_only: 1 }
}

test "every record is counted once, and timing makes no difference" (
  was: List<Digit>,
  now: List<Digit>,
  turns: List<(Side, Small)>,
  lookahead: Small,
) {
  (old_texts, new_texts) = (was.map(n => "{n}"), now.map(n => "{n}"))
  var comparison = Comparison(declared([]), lookahead, 3)
  var unsent = [numbered(old_texts), numbered(new_texts)]
  for (side, count) in turns {
    edit rest = unsent[Int(side)]
    later = rest.split_off(min(count, rest.size))
    comparison.add(side, replace(edit rest, later), false)
    expect Side.all.any(either => comparison.needs(either))
  }

  for side in Side.all { comparison.add(side, unsent[Int(side)], true) }
  total = comparison.tally.counts
  expect comparison.is_finished()
  expect total.matched + total.changed + total.old_only == was.size
  expect total.matched + total.changed + total.new_only == now.size
  expect (total == Counts { matched: was.size }) == (was == now)
  at_once = compare(old_texts, new_texts, lookahead: lookahead).tally
  expect total == at_once.counts and comparison.tally.kinds == at_once.kinds
}

test "records are counted as they arrive, and a version that's ahead is held back" {
  var comparison = Comparison(declared([]), 1000, 3)
  comparison.add(:old_version, numbered(["a", "b", "c"]), false)
  comparison.add(:new_version, numbered(["a", "b"]), false)
  expect comparison.tally.counts == Counts { matched: 2 }
  expect comparison.needs(:new_version) and not comparison.needs(:old_version)
}

test "a window holds fewer records if they're large" {
  var queue = Backlog()
  queue.add(numbered(List.filled(150, "x".repeat(2048))))
  expect queue.window(100)?.records.size == 100
}

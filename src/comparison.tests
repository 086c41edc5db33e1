import random
import ./samples { Digit, declared, numbered, record }
import ./tally { Counts }

fn compare(
  olds: [Text],
  news: [Text],
  rules: [Str] = [],
  lookahead: Lookahead = 1000,
) -> Comparison {
  var comparison = Comparison(declared(rules), lookahead, 3)
  comparison.add(:old_version, numbered(olds), true)
  comparison.add(:new_version, numbered(news), true)
  comparison
}

fn counts(olds: [Text], news: [Text], rules: [Str] = [], lookahead: Lookahead = 1000) -> Counts {
  compare(olds, news, rules, lookahead).tally.counts
}

fn without(texts: [Text], from: Int, count: Int = 1) -> List<Text> {
  texts[..from] + texts[from + count..]
}

fn expect_one_missing(all: [Text], gap: Int, lookahead: Lookahead) {
  rest = without(all, gap)
  expect counts(all, rest, lookahead: lookahead) == Counts { matched: rest.size, old_only: 1 }
  expect counts(rest, all, lookahead: lookahead) == Counts { matched: rest.size, new_only: 1 }
}

test "records are matched, changed or on one side only" {
  expect counts(["a", "b", "c", "d", "e"], ["b", "C", "d", "e", "f"])
    == Counts { matched: 3, changed: 1, old_only: 1, new_only: 1 }
  expect counts([], []) == Counts {} and counts(["a"], []) == Counts { old_only: 1 }
  expect counts(["a"], ["A", "b", "c", "d"], lookahead: 1) == Counts { changed: 1, new_only: 3 }
}

type Small = Int where 1 <= it <= 4

// With a tolerance of 1, 0 matches 1 and 1 matches 2, but 0 doesn't match 2.
test "one missing record is the only difference, whatever the data" (
  runs: List<(Digit, Digit, u8)>,
  position: u16,
  is_tolerant: Bool,
) {
  var all: List<Text> = ["0"]
  for (a, b, repeats) in runs.first_items(4) {
    for _ in 0..repeats { all.extend(["{a}", "{b}"]) }
  }

  rest = without(all, Int(position) % all.size)
  rules: List<Str> = if is_tolerant { ["line=1"] } else { [] }
  expect counts(all, rest, rules, lookahead: 2000) == Counts { matched: rest.size, old_only: 1 }
  expect counts(rest, all, rules, lookahead: 2000) == Counts { matched: rest.size, new_only: 1 }
}

test "one missing record is the only difference, wherever it falls in a window" {
  all = List.filled_by(20, n => "{n / 3}")
  expect_one_missing(all, each(0..20), each(1, 2, 5))
}

test "one missing record is the only difference, in every short output of two values" {
  lookahead = each(1, 2, 3)
  for size in 1..=8 {
    for bits in 0..1 << size {
      all = List.filled_by(size, at => "{(bits >> at) & 1}")
      for gap in 0..size { expect_one_missing(all, gap, lookahead) }
    }
  }
}

test "one missing record is the only difference, though one version's records are much larger" {
  all = List.filled_by(each(101, 140, 301), n => "{n % 2}")
  rest = without(all, 0).map(text => text + " ".repeat(4000))
  expect counts(all, rest, ["line=space"], 100) == Counts { matched: rest.size, old_only: 1 }
  expect counts(rest, all, ["line=space"], 100) == Counts { matched: rest.size, new_only: 1 }
}

test "where two values alternate, the end of the pattern shows which version has the extra record" {
  added = compare(["a", "a", "b", "a"], ["a", "b", "a", "b", "a"], lookahead: 1).tally
  expect added.counts == Counts { matched: 4, new_only: 1 }
  expect added.new_only_examples == [record("b", 2)]
  removed = compare(["a", "b", "a", "b", "a"], ["a", "a", "b", "a"], lookahead: 1).tally
  expect removed.counts == Counts { matched: 4, old_only: 1 }
  expect removed.old_only_examples == [record("b", 2)]
}

test "the pairs that needed a tolerance are counted for the reading that proves right" {
  shorter: List<Text> = ["b", "A", "b", "A", "b", "A"]
  longer: List<Text> = ["a", "b", "a", "b", "A", "b", "A"]
  expect compare(shorter, longer, ["line=case"], 1).tally.tolerated == 1
  expect compare(longer, shorter, ["line=case"], 1).tally.tolerated == 1
}

test "alternating records that are out of step are never all matched" {
  expect counts(["a", "b", "a", "b"], ["b", "a", "b", "a"], lookahead: each(1, 2))
    == Counts { matched: 3, old_only: 1, new_only: 1 }
}

test "alternating records aren't held until their pattern ends" {
  var comparison = Comparison(declared([]), 2, 3)
  for _ in 0..50 {
    comparison.add(:old_version, numbered(["off", "on"]), false)
    comparison.add(:new_version, numbered(["on", "off"]), false)
    expect comparison.olds.size() <= 4 and comparison.news.size() <= 4
  }

  comparison.add(:old_version, [], true)
  comparison.add(:new_version, numbered(["on"]), true)
  expect comparison.tally.counts == Counts { matched: 100, new_only: 1 }
}

test "every record is counted once, and timing makes no difference" (
  was: List<Digit>,
  now: List<Digit>,
  turns: List<(Side, Small)>,
  lookahead: Small,
) {
  (old_texts, new_texts) = (was.map(n => "{n}"), now.map(n => "{n}"))
  var comparison = Comparison(declared([]), lookahead, 3)
  var unsent = [numbered(old_texts), numbered(new_texts)]
  for (side, count) in turns {
    edit rest = unsent[Int(side)]
    later = rest.split_off(min(count, rest.size))
    comparison.add(side, replace(edit rest, later), false)
    expect Side.all.any(either => comparison.needs(either))
  }

  for side in Side.all { comparison.add(side, unsent[Int(side)], true) }
  total = comparison.tally.counts
  expect comparison.is_finished()
  expect total.matched + total.changed + total.old_only == was.size
  expect total.matched + total.changed + total.new_only == now.size
  expect (total == Counts { matched: was.size }) == (was == now)
  at_once = compare(old_texts, new_texts, lookahead: lookahead).tally
  expect total == at_once.counts and comparison.tally.kinds == at_once.kinds
}

fn letters(text: Str) -> List<Text> { text.char_list().map(letter => "{letter}") }

test "timing makes no difference to a tie, however it ends" {
  olds = letters("ababab" + each("", "a", "c", "ac", "abc"))
  news = letters("bababa" + each("", "b", "c", "bc", "bac"))
  var comparison = Comparison(declared([]), 1, 3), unsent = [numbered(olds), numbered(news)]
  order = if each(true, false) {
    [Side.old_version, :new_version]
  } else {
    [Side.new_version, :old_version]
  }

  while not comparison.is_finished() {
    side = order.first_where(either => comparison.needs(either)) else panic("it has stalled")
    edit rest = unsent[Int(side)]
    if rest.is_empty() {
      comparison.add(side, [], true)
    } else {
      comparison.add(side, [rest.remove(0)], false)
    }
  }

  expect comparison.tally == compare(olds, news, lookahead: 1).tally
}

test "records are counted as they arrive, and a version that's ahead is held back" {
  var comparison = Comparison(declared([]), 1000, 3)
  comparison.add(:old_version, numbered(["a", "b", "c"]), false)
  comparison.add(:new_version, numbered(["a", "b"]), false)
  expect comparison.tally.counts == Counts { matched: 2 }
  expect comparison.needs(:new_version) and not comparison.needs(:old_version)
}

type Data = distinct_rows | few_values | two_values | noisy_numbers

// Returns the old and the new form of each record, which match under "reading=0.01".
fn sample(kind: Data, size: Size) -> (List<Text>, List<Text>) {
  var rng = random.new(1)
  olds = List.filled_by(size, n => match kind {
    :distinct_rows => "id={n};country=NZ;state=active;plan={rng.below(3)}"
    :few_values => "{rng.below(50)}"
    :two_values => "{rng.below(2)}"
    :noisy_numbers => "reading={rng.below(1000)}.{rng.below(10)}0"
  })

  (olds, if kind is :noisy_numbers { olds.map(text => text + "01") } else { olds })
}

test "it finds its place after a long gap" {
  (olds, news) = sample(each(Data.all), 2000)
  from = each(0, 700, 1400)
  shorter = without(news, from, 400)
  expect counts(olds, shorter, ["reading=0.01"], 500) == Counts { matched: 1600, old_only: 400 }
  expect counts(shorter, olds, ["reading=0.01"], 500) == Counts { matched: 1600, new_only: 400 }
}

test "it keeps its place through scattered omissions" {
  (olds, news) = sample(each(Data.all), 1500)
  kept = List.filled_by(1500, n => n).filter(n => n % 37 != 0).map(n => news[n])
  expect counts(olds, kept, ["reading=0.01"], 200) == Counts { matched: 1459, old_only: 41 }
}

test "it finds its place when every record changed, and row numbers shift" {
  kept = List.filled_by(1000, n => n).filter(n => n % 10 != 0 and not 300 <= n < 600)
  olds = List.filled_by(1000, n => "row={n};id=u{n};mail=m{n}@example.org;day=1/2/27")
  news = List.filled_by(kept.size, row => {
    "row={row};id=u{kept[row]};mail=m{kept[row]}@example.org;day=2027-02-01"
  })

  comparison = compare(olds, news, lookahead: 400)
  expect comparison.tally.counts == Counts { changed: 630, old_only: 370 }
  expect comparison.tally.by_field.keys().map(part => part.field) == ["day", "row"]
  expect comparison.first_guess is none
}

test "a few records between long gaps outweigh many that are only alike" {
  olds = List.filled_by(2000, n => "id={n};country=NZ;state=active;plan=1;day=1")
  kept = List.filled_by(2000, n => n).filter(n => n % 200 >= 190).map(n => olds[n])
  expect counts(olds, kept, lookahead: 200) == Counts { matched: 100, old_only: 1900 }
  expect counts(olds, kept.map(text => text + "0"), lookahead: 200)
    == Counts { changed: 100, old_only: 1900 }
}

test "a record that moved doesn't pull the rest out of line" {
  repeating = List.filled_by(600, n => "a={n % 2};b=same")
  expect counts(["c=moved"] + repeating, repeating + ["c=moved"])
    == Counts { matched: 600, old_only: 1, new_only: 1 }
}

test "a gap that's too long to see across is reported" {
  (olds, news) = sample(:distinct_rows, 1000)
  expect compare(olds, without(news, 10, 300), lookahead: 100).first_guess == (11, 11)
  expect compare(olds, without(news, 10, 300), lookahead: 300).first_guess is none
}

test "ids that are too long for a float are still told apart under a numeric tolerance" {
  olds = List.filled_by(2000, n => "id={1_800_000_000_000_000_000 + n};state=ok")
  gap = each(1, 400)
  expect counts(olds, without(without(olds, 1500), 10, gap), ["*=0.01"], 500)
    == Counts { matched: 1999 - gap, old_only: gap + 1 }
}

test "it finds its place after a long gap, though all that follows is the same" {
  (errors, oks) = (List.filled(500, copy "error"), List.filled(each(1000, 3000), copy "ok"))
  expect counts(errors + oks, oks) == Counts { matched: oks.size, old_only: 500 }
  expect counts(oks, errors + oks) == Counts { matched: oks.size, new_only: 500 }
}

type Period = Int where 1 <= it <= 5

test "a missing run is the only difference, however repetitive the data around it" (
  periods: (Period, Period, Period),
  sizes: (u8, u8, u8),
  lookahead_is_short: Bool,
) {
  before = List.filled_by(sizes.0, n => "kept {n % periods.0}")
  gap = List.filled_by(sizes.1, n => "dropped {n % periods.1}")
  after = List.filled_by(4 * Int(sizes.2), n => "kept {n % periods.2}")
  lookahead = if lookahead_is_short { 256 } else { 1000 }
  (all, rest) = (before + gap + after, before + after)
  expect counts(all, rest, [], lookahead) == Counts { matched: rest.size, old_only: gap.size }
  expect counts(rest, all, [], lookahead) == Counts { matched: rest.size, new_only: gap.size }
}

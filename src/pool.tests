import random
import server/scenarios
import ./changes
import ./samples { record }
import ./tally { Counts, Tally }

with scenarios

// Each value of a field, with a number that's the same for those that its rule makes alike.
table Id | text: Str | class: Int {
  absent | ""        | 0
  lower  | ";id=a"   | 1
  upper  | ";id=A"   | 1
  other  | ";id=b"   | 2
  blank  | ";id="    | 3
}

table Name | text: Str | class: Int {
  plain    | "x y"     | 0
  spaced   | "x  y"    | 0
  other    | "z"       | 1
}

type Price = Int where 1 <= it <= 3

data Row { id: Id, name: Name, price: Price, has_stamp: Bool }

fn Row.is_like(self, other: Row) -> Bool {
  @id.class == other.id.class and @name.class == other.name.class and @price == other.price
}

fn records_of(rows: [Row]) -> List<Record> {
  List.filled_by(rows.size, at => {
    row = rows[at]
    stamp = if row.has_stamp { ";at=1" } else { "" }
    record("name={row.name.text};price={row.price}{row.id.text}{stamp}", at + 1)
  })
}

fn rules(has_key: Bool) -> Tolerances {
  loose: List<(Text, Text)> = [("id", "case"), ("name", "space"), ("at", "ignore")]
  if not has_key { return Tolerances.of(loose, [], :flat) }
  Tolerances.of(loose + [("price", "1")], ["id"], :flat)
}

fn compare(olds: [Row], news: [Row], has_key: Bool, memory_limit: Size = 1 << 20) -> Findings {
  var pool = Pool(rules(has_key), 2, memory_limit)
  pool.add(:old_version, records_of(olds), true)
  pool.add(:new_version, records_of(news), true)
  pool.pair_up()
}

// Takes the four steps one after another, on the whole outputs. It gives the tally, and how many
// records have a key that repeats.
fn model(olds: [Row], news: [Row], has_key: Bool) -> (Tally, Int) {
  var partners = Map<Int, Int>(), unpaired = 0
  var old_left = List.filled_by(olds.size, at => at), new_left = List.filled_by(news.size, at => at)
  for step in 1..=2 {
    for i in copy old_left {
      at = new_left.find_where(j => if step == 1 {
        olds[i] == news[j]
      } else {
        olds[i].is_like(news[j])
      }) else continue

      partners[i] = new_left.remove(at)
      old_left.retain(other => other != i)
    }
  }

  for class in 1..=3 {
    was = old_left.filter(i => has_key and olds[i].id.class == class)
    now = new_left.filter(j => has_key and news[j].id.class == class)
    if was.size == 1 and now.size == 1 {
      partners[was[0]] = now[0]
      new_left.retain(j => j != now[0])
    } else if was.size > 0 and now.size > 0 {
      unpaired += was.size + now.size
    }
  }

  var tally = Tally(2)
  new_records = records_of(news)
  for i, was in records_of(olds) {
    if partners.get(i) is some(j) {
      tally.add_pair(was, new_records[j], changes.between(was, new_records[j], rules(has_key)))
    } else {
      tally.add_one_sided(:old_version, was)
    }
  }

  for j in new_left { tally.add_one_sided(:new_version, new_records[j]) }
  (tally, unpaired)
}

fn expect_as_model(olds: [Row], news: [Row], has_key: Bool, memory_limit: Size) {
  found = compare(olds, news, has_key, memory_limit)
  (tally, unpaired) = model(olds, news, has_key)
  expect found.tally == tally and found.unpaired == unpaired

  // Their order breaks the report's ties.
  expect found.tally.kinds.keys() == tally.kinds.keys()
  expect found.tally.by_field.keys() == tally.by_field.keys()
}

test "records are paired as in a plain model, however little memory there is" (
  olds: List<Row>,
  news: List<Row>,
  has_key: Bool,
  memory_limit: u16,
) {
  scenarios.run(() => 0, autostart: false, () => expect_as_model(olds, news, has_key, memory_limit))
}

fn drawn_rows(edit rng: random.Rng) -> List<Row> {
  List.filled_by(rng.below(40), _ => Row {
    id: Id.all[rng.below(Id.all.size)],
    name: Name.all[rng.below(Name.all.size)],
    price: 1 + rng.below(3),
    has_stamp: rng.below(2) == 0,
  })
}

test "longer outputs are paired as in the model, and shuffling them changes no count" (
  seed: u64,
  has_key: Bool,
) {
  scenarios.run(() => 0, autostart: false, () => {
    var rng = random.new(seed), olds = drawn_rows(edit rng), news = drawn_rows(edit rng)
    expect_as_model(olds, news, has_key, 2000)
    before = compare(olds, news, has_key)
    rng.shuffle(edit olds)
    rng.shuffle(edit news)
    after = compare(olds, news, has_key)
    expect after.tally.counts == before.tally.counts
    expect after.tally.tolerated == before.tally.tolerated and after.unpaired == before.unpaired
  })
}

test "the same records in another order all match, with no tolerance" (seed: u64, has_key: Bool) {
  scenarios.run(() => 0, autostart: false, () => {
    var rng = random.new(seed), news = drawn_rows(edit rng)
    olds = copy news
    rng.shuffle(edit news)
    tally = compare(olds, news, has_key).tally
    expect tally.counts == Counts { matched: olds.size } and tally.tolerated == 0
  })
}

fn one_per_key(rows: [Row]) -> List<Row> {
  [1, 2, 3].filter_map(class => copy rows.first_where(row => row.id.class == class))
}

test "if no key repeats, records with the same key are paired" (was: List<Row>, now: List<Row>) {
  (olds, news) = (one_per_key(was), one_per_key(now).reversed())
  scenarios.run(() => 0, autostart: false, () => {
    counts = compare(olds, news, has_key: true).tally.counts
    expect counts.matched + counts.changed
      == olds.count(a => news.any(b => a.id.class == b.id.class))
  })
}

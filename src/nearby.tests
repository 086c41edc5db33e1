import ./samples { Digit, declared, record }

const exactly = declared([])

fn sketches(texts: [Text]) -> List<Sketch> { texts.map(text => Sketch(record(text), exactly)) }

fn pairs_of(olds: [Sketch], news: [Sketch]) -> List<(Int, Int)> {
  var pairs = List<Pair>()
  end = Pair { old_at: olds.size, new_at: news.size }
  add_pairs(edit pairs, olds, news, Pair { old_at: 0, new_at: 0 }, end)
  pairs.map(pair => (Int(pair.old_at), Int(pair.new_at)))
}

test "a changed record is paired with the one that's most like it" {
  olds = sketches(["id=1;n=a", "id=2;n=b", "id=3;n=c", "id=4;n=d"])
  expect pairs_of(olds, sketches(["id=2;n=x", "id=9;n=y", "id=4;n=d"])) == [(1, 0), (3, 2)]
}

test "it keeps its place through a long run in which every record changed" {
  kept = List.filled_by(1000, n => n).filter(n => n % 100 >= 10)
  olds = sketches(List.filled_by(1000, n => "id={n};state=old"))
  news = sketches(kept.map(n => "id={n};state=new"))
  expect pairs_of(olds, news) == List.filled_by(kept.size, at => (kept[at], at))
}

// Tries every alignment.
fn best_gain(olds: [Sketch], news: [Sketch]) -> Int {
  if olds.is_empty() or news.is_empty() { return 0 }
  skipping = max(best_gain(olds[1..], news), best_gain(olds, news[1..]))
  max(skipping, olds[0].gain(news[0]) + best_gain(olds[1..], news[1..]))
}

test "short runs get the best alignment" (was: List<(Digit, Digit)>, now: List<(Digit, Digit)>) {
  olds = sketches(was.first_items(6).map(((a, b)) => "a={a};b={b}"))
  news = sketches(now.first_items(6).map(((a, b)) => "a={a};b={b}"))
  expect pairs_of(olds, news).sum(((i, j)) => olds[i].gain(news[j])) == best_gain(olds, news)
}

import ./changes
import ./samples { declared, record }

fn gain(was: Str, now: Str, rules: [Str] = []) -> Int {
  tolerances = declared(rules)
  Sketch(record(was), tolerances).gain(Sketch(record(now), tolerances))
}

test "the more two records share, the more their pair gains" {
  was = "id=1;name=Ann Lee"
  gains = ["id=2;name=Bo", "id=2;name=Ann", "id=1;name=Ann", "id=1;name=ANN LEE", was].map(
    now => gain(was, now)
  )
  expect gains[0] == 0 and gains[0] < gains[1] < gains[2] < gains[3] < gains[4] / 2
  expect gain("apple", "pear") > 0
}

table Sample | text: Str {
  one        | "1"
  padded     | " 1.00"
  edge       | "1.01"
  beyond     | "1.011"
  lower      | "é"
  upper      | "É"
  blank      | ""
}

test "a sketch agrees with the records on what matches" {
  rules = [each("x=exact", "x=0.01", "x=1%", "x=case", "x=ignore"), each("y=exact", "x=space")]
  was = "x={each(Sample.all).text}"
  now = "x={each(Sample.all).text}"
  expect (gain(was, now, rules) == match_gain)
    == changes.is_match(record(was), record(now), declared(rules))
}

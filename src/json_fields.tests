fn shown(text: Str) -> Text? {
  (try fields_of(text)).map(field => "{field.name}{field.indexes}={field.value.text}").join(" ")
}

test "nested values get paths" {
  expect shown(`{"a": {"b": 1.50}, "c": [{"d": "x"}, {"d": null}], "e": [], "f": {}}`)
    == `a.b[]=1.50 c[].d[0]=x c[].d[1]=null e[]=[] f[]={}`
  expect shown("true") == "(value)[]=true"
}

test "values that differ never get the same fields" {
  texts = [
    `{"a.b": 1}`,
    `{"a": {"b": 1}}`,
    `{"a[]": 1}`,
    `{"a": [1]}`,
    `{"a": 1}`,
    `{"a": "1"}`,
    `{"": {"a": 1}}`,
    `{"(value)": 1}`,
    `1`,
    `{"a": []}`,
    `{"a": "[]"}`,
    `{"a": [[]]}`,
    `{}`,
    `[[1], [1]]`,
    `[[1, 1]]`,
  ]
  first = each(0..texts.size)
  second = each(0..texts.size)
  expect (fields_of(texts[first]) == fields_of(texts[second])) == (first == second)
}

test "JSON that can't be read exactly is refused" {
  expect fields_of(each("", `{"a": 1`, `{"a": 1, "a": 2}`, `"\ud800"`)) is none
  expect fields_of("[".repeat(5000) + "]".repeat(5000)) is none
}

test "a long name isn't repeated for each item of a long array" {
  expect fields_of("\{\"{"k".repeat(4000)}\": [{"0,".repeat(4000)}0]}") is none
}

type Hundreds = Int where 0 <= it <= 30

test "the names of a line's fields grow no faster than the line" (name: Hundreds, items: Hundreds) {
  inner = if each(true, false) {
    "[{"0,".repeat(100 * items)}0]"
  } else {
    "\{{List.filled_by(100 * items, n => "\"{n}\":0").join(",")}}"
  }

  text = "\{\"{"k".repeat(100 * name)}\":{inner}}"
  if fields_of(text) is some(fields) {
    expect fields.sum(field => field.name.size) <= (1 << 20) + 256 * text.size
  } else {
    expect name > 5 and items > 3  // Only a very long name that's repeated often is refused.
  }
}

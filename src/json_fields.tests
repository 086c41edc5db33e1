fn shown(text: Str) -> Text? {
  (try fields_of(text)).map(field => "{field.name}{field.indexes}={field.value.text}").join(" ")
}

test "nested values get paths" {
  expect shown(`{"a": {"b": 1.50}, "c": [{"d": "x"}, {"d": null}], "e": [], "f": {}}`)
    == `a.b[]=1.50 c[].d[0]=x c[].d[1]=null e[]=[] f[]={}`
  expect shown("true") == "(value)[]=true"
}

test "values that differ never get the same fields" {
  texts = [
    `{"a.b": 1}`,
    `{"a": {"b": 1}}`,
    `{"a[]": 1}`,
    `{"a": [1]}`,
    `{"a": 1}`,
    `{"a": "1"}`,
    `{"": {"a": 1}}`,
    `{"(value)": 1}`,
    `1`,
    `{"a": []}`,
    `{"a": "[]"}`,
    `{"a": [[]]}`,
    `{}`,
    `[[1], [1]]`,
    `[[1, 1]]`,
  ]
  first = each(0..texts.size)
  second = each(0..texts.size)
  expect (fields_of(texts[first]) == fields_of(texts[second])) == (first == second)
}

test "JSON that can't be read exactly is refused" {
  expect fields_of(each("", `{"a": 1`, `{"a": 1, "a": 2}`, `"\ud800"`)) is none
  expect fields_of("[".repeat(5000) + "]".repeat(5000)) is none
}

test "a long name isn't repeated for each item of a long array" {
  expect fields_of("\{\"{"k".repeat(4000)}\": [{"0,".repeat(4000)}0]}") is none
}

test "a name covers what's below it in JSON, and only its own field otherwise" {
  field = each("meta", "meta.at", "meta[]", "meta[].x", `meta["b.c"]`)
  expect Naming.paths.covers("meta", field)
  expect Naming.flat.covers("meta", field) == (field == "meta")
  expect not Naming.paths.covers("meta", each("meta2", "met", "data.at", "a.meta", `["meta.at"]`))
}

test "only whole steps of a path cover it" {
  field = `[].a\["b.c[]\".\\"].de`
  starts = List.filled_by(field.size, size => field[..size])
  expect starts.filter(name => Naming.paths.covers(name, field))
    == ["[]", `[].a\`, `[].a\["b.c[]\".\\"]`]
}

test "a lone value and a malformed record have nothing below them" {
  name = each("(value)", "(unparsed)")
  expect not Naming.paths.covers(name, "{name}.a")
    and not Naming.paths.covers(name, each("a", "[]"))
}

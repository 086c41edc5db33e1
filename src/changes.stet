// Compares two records field by field, and says how each field changed.
part proofs/changes

import unicode
import ./json_fields
import ./numbers { Number }
import ./records { Field, Record, Value }
import ./tolerances { Tolerances }

pub table How   | label: Str {
  added         | "added"
  removed       | "removed"
  emptied       | "emptied"
  filled        | "filled in"
  retyped       | "changed type"
  increased     | "increased"
  decreased     | "decreased"
  number_format | "number written differently"
  spacing       | "changed spacing"
  letter_case   | "changed case"
  shortened     | "shortened"
  extended      | "extended"
  replaced      | "replaced"
}

pub data Change { field: Text, indexes: List<Int>, was: Value?, now: Value? }

// What it means for two records to match. Ignored fields aside, they have the same fields, one for
// one, and each new value is within its field's tolerance of the old one.
pub spec fn matches(was: Record, now: Record, tolerances: Tolerances) -> Bool {
  opaque

  all_agree(compared(was.fields, tolerances), compared(now.fields, tolerances), tolerances)
}

spec fn compared(fields: [Field], tolerances: Tolerances) -> [Field] {
  fields.filter(field => not tolerances.for_field(field.name).is_ignored)
}

spec fn all_agree(olds: [Field], news: [Field], tolerances: Tolerances) -> Bool {
  olds.size == news.size and every at in 0..olds.size { agree(olds[at], news[at], tolerances) }
}

// Returns the differences that no tolerance excuses.
pub fn between(was: Record, now: Record, tolerances: Tolerances) -> List<Change> {
  claim result.is_empty() == matches(was, now, tolerances)

  var found = List<Change>(), i = 0, j = 0
  while i < was.fields.size or j < now.fields.size {
    invariant matches(was, now, tolerances)
      == (found.is_empty() and rest_agrees(was, i, now, j, tolerances))

    proof one_step(was, i, now, j, tolerances)
    old_field = was.fields.get(i)
    new_field = now.fields.get(j)
    if old_field is some(a) and not (new_field is some(b) and b.comes_before(a)) {
      i += 1
      if new_field is some(b) and not a.comes_before(b) {
        j += 1
        if a.value == b.value or tolerances.for_field(a.name).accepts(a.value, b.value) { continue }
        found.push(change(a, a.value, b.value))
      } else if not tolerances.for_field(a.name).is_ignored {
        found.push(change(a, a.value, none))
      }
    } else {
      b = now.fields[j]
      j += 1
      if not tolerances.for_field(b.name).is_ignored { found.push(change(b, none, b.value)) }
    }
  }

  if tolerances.naming is :paths { show_containers(edit found, was, now) }
  found
}

// Where one record seems to lack a JSON field, it may have an array or an object there.
fn show_containers(edit found: [Change], was: Record, now: Record) {
  var name: Text? = none, olds = Map<List<Int>, Value>(), news = Map<List<Int>, Value>()
  for edit each in found {
    if each.was is not none and each.now is not none { continue }

    // The changes are sorted by name, so a long array's items share one search.
    if name != each.field {
      name = each.field
      olds = json_fields.containers_named(each.field, each.indexes.size, was)
      news = json_fields.containers_named(each.field, each.indexes.size, now)
    }

    if each.was is none { each.was = olds.get(each.indexes) }
    if each.now is none { each.now = news.get(each.indexes) }
  }
}

spec fn agree(was: Field, now: Field, tolerances: Tolerances) -> Bool {
  was.name == now.name
    and was.indexes == now.indexes
    and tolerances.for_field(was.name).excuses(was.value, now.value)
}

pub fn is_match(was: Record, now: Record, tolerances: Tolerances) -> Bool {
  claim result == matches(was, now, tolerances)
  claim if was.fields == now.fields { result }

  was.fields == now.fields or between(was, now, tolerances).is_empty()
}

fn change(field: Field, take was: Value?, take now: Value?) -> Change {
  Change { field: field.name, indexes: field.indexes, was, now }
}

pub fn Change.how(self) -> How {
  was = @was else return :added
  now = @now else return :removed
  (old_content, new_content) = (content_of(was), content_of(now))
  if is_emptied(old_content, new_content) { return :emptied }
  if is_emptied(new_content, old_content) { return :filled }
  if was.value_type != now.value_type { return :retyped }
  if Number.read(was.text) is some(a) and Number.read(now.text) is some(b) {
    order = b.compare(a)
    return if order > 0 { :increased } else if order < 0 { :decreased } else { :number_format }
  }

  how_text_changed(was.text, now.text)
}

// How much a value holds. Null and "" are blank.
type Content = blank | scalar | empty_container | full_container

fn content_of(value: Value) -> Content {
  match value.value_type {
    :null => :blank
    :empty_container => :empty_container
    :full_container => :full_container
    :text | :number | :boolean | :malformed => if value.text.is_empty() { :blank } else { :scalar }
  }
}

// The reverse of each of these is "filled in".
table is_emptied(was: Content, now: Content) -> Bool {
  :blank          | _                => false
  _               | :blank           => true
  :full_container | :empty_container => true
  _               | _                => false
}

fn how_text_changed(was: Str, now: Str) -> How {
  if unicode.words(was).join("") == unicode.words(now).join("") { return :spacing }
  if unicode.fold_full(was) == unicode.fold_full(now) { return :letter_case }
  if was.starts_with(now) or was.ends_with(now) { return :shortened }
  if now.starts_with(was) or now.ends_with(was) { return :extended }
  :replaced
}

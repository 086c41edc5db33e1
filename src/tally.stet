// Counts the records, and groups the changed ones into kinds.
import ./changes { Change, How }
import ./records { Record }
import ./side { Side }

// A matched or a changed pair has one record from each version.
pub data Counts { matched: Int = 0, changed: Int = 0, old_only: Int = 0, new_only: Int = 0 }

pub data FieldChange { field: Text, how: How }

// Changed records are of one kind if the same fields changed in the same ways.
pub type Kind = List<FieldChange>

pub type Example {
  pub readonly old_line: Int,
  pub readonly new_line: Int,
  pub readonly shown: List<Change>,  // the first few changes for each part of its kind
  pub readonly left_out: Int,
}

pub data Group { count: Int = 0, examples: List<Example> = [] }

// Scattered changes to n fields can make 2^n kinds, so memory needs a limit on how many are kept.
const default_max_kinds = 10_000

const max_shown_per_part = 3

pub type Tally {
  max_examples: Size,
  max_kinds: Size,
  pub readonly counts: Counts = Counts {},
  pub readonly tolerated: Int = 0,  // the matched pairs that needed a tolerance
  pub readonly kinds: Map<Kind, Group> = Map(),
  pub readonly ungrouped: Int = 0,  // the changed pairs whose kind there was no room for
  pub readonly by_field: Map<FieldChange, Int> = Map(),
  pub readonly old_only_examples: List<Record> = [],
  pub readonly new_only_examples: List<Record> = [],
}
  // Each changed pair is in one kind.
  claim @counts.changed == @kinds.values().sum(group => group.count) + @ungrouped

pub fn Tally.new(max_examples: Size, max_kinds: Size = default_max_kinds) -> Tally {
  Tally { max_examples, max_kinds }
}

// `found` has the differences that no tolerance excuses.
pub fn Tally.add_pair(edit self, was: Record, now: Record, take found: List<Change>) {
  claim @counts
    == if (old found).is_empty() {
      Counts { ..old @counts, matched: old @counts.matched + 1 }
    } else {
      Counts { ..old @counts, changed: old @counts.changed + 1 }
    }

  if found.is_empty() { return @add_matches(1, Int(was.fields != now.fields)) }

  @counts.changed += 1
  kind = kind_of(found)
  for part in kind {
    if @by_field.size < @max_kinds or @by_field.has(part) { @by_field.increment(part) }
  }

  if @kinds.size >= @max_kinds and not @kinds.has(kind) {
    @ungrouped += 1
    return
  }

  edit group = @kinds.get_or_insert(kind, Group {})
  group.count += 1
  if group.examples.size < @max_examples { group.examples.push(Example(was.line, now.line, found)) }
}

// `tolerated` is how many of them needed a tolerance.
pub fn Tally.add_matches(edit self, count: Int, tolerated: Int) {
  @counts.matched += count
  @tolerated += tolerated
}

pub fn Tally.add_one_sided(edit self, side: Side, record: Record) {
  match side {
    :old_version => {
      @counts.old_only += 1
      if @old_only_examples.size < @max_examples { @old_only_examples.push(record) }
    }
    :new_version => {
      @counts.new_only += 1
      if @new_only_examples.size < @max_examples { @new_only_examples.push(record) }
    }
  }
}

fn Example.new(old_line: Int, new_line: Int, found: [Change]) -> Example {
  // Every change is either shown or counted.
  claim result.shown.size + result.left_out == found.size
  claim every change in result.shown { found.has(change) }

  var example = Example { old_line, new_line, shown: [], left_out: 0 }
  var seen = Map<FieldChange, Int>()
  for change in found {
    edit count = seen.get_or_insert(part_of(change), 0)
    count += 1
    if count <= max_shown_per_part { example.shown.push(change) } else { example.left_out += 1 }
  }

  example
}

fn part_of(change: Change) -> FieldChange { FieldChange { field: change.field, how: change.how() } }

// It doesn't matter to the kind which of an array's items changed, or how many.
fn kind_of(found: [Change]) -> Kind {
  var kind = found.map(part_of)
  kind.sort_by(part => (part.field[..], Int(part.how)))
  kind.dedup()
  kind
}

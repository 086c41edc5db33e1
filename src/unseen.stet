// The names that have a rule or are keys, and that no record has had so far.
import ./names { Naming }
import ./records { Record }
import ./tolerances { Tolerances }

pub type Unseen { pub readonly names: List<Text> }

// Whether any record of either version has a field that this name covers.
pub spec fn is_seen(name: Str, naming: Naming, olds: [Record], news: [Record]) -> Bool {
  (any record in olds { naming.is_in(name, record) })
    or (any record in news { naming.is_in(name, record) })
}

// A name is listed exactly until some record has a field that it covers.
pub spec fn Unseen.is_true_of(self, olds: [Record], news: [Record], declared: Tolerances) -> Bool {
  every name: Text {
    @names.has(name)
      == (declared.named_fields().has(name) and not is_seen(name, declared.naming, olds, news))
  }
}

pub fn Unseen.new(declared: Tolerances) -> Unseen { Unseen { names: declared.named_fields() } }

pub fn Unseen.cross_off(edit self, record: Record, naming: Naming) {
  @names.retain(name => not naming.is_in(name, record))
}

pub fn Unseen.cross_off_all(edit self, records: [Record], naming: Naming) {
  claim every name: Text {
    @names.has(name)
      == ((old @names).has(name) and not any record in records { naming.is_in(name, record) })
  }

  if @names.is_empty() { return }
  for record in records { @cross_off(record, naming) }
}

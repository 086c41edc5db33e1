// One version's standard error. The notes of the pipeline check are sifted out of it, and the end
// of the rest is kept for the report.
import streams
import ./pipeline { Watch }

const kept_bytes = 1000

pub type ErrorStream {
  tail: streams.Tail,
  pub readonly watch: Watch?,  // none if its pipelines aren't checked
}

pub fn ErrorStream.new(take watch: Watch?) -> ErrorStream {
  ErrorStream { tail: streams.Tail.new(kept_bytes), watch }
}

pub fn ErrorStream.add(edit self, chunk: [u8]) {
  if edit @watch is some(watch) { @tail.add(watch.sift(chunk)) } else { @tail.add(chunk) }
}

pub fn ErrorStream.last_bytes(self) -> List<u8> { @tail.bytes() }

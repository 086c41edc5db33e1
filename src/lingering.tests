// As if this many bytes had been stored.
fn Lingering.add_output(edit self, size: Size) {
  @note_writing()
  @stored_bytes += size
}

// Returns how many such rounds it takes to run out.
fn rounds_allowed(edit clock: Lingering, round: Duration, waited: Duration, bytes: Size?) -> Int {
  var rounds = 0
  loop {
    rounds += 1
    if bytes is some(size) { clock.add_output(size) }
    if clock.runs_out(Round { length: round, waited }) { return rounds }
  }
}

test "time in which output was waiting to be read doesn't count" {
  var clock = Lingering {}
  expect rounds_allowed(edit clock, each(1ms, 30ms, 1h), 1ms, 10) == 1000
}

test "a silent process gets a second, however little of it is spent waiting for news" {
  var clock = Lingering {}
  expect rounds_allowed(edit clock, 10ms, each(0ms, 10ms), none) == 100
}

test "only output that was cut off by the kill is shortened" {
  var clock = Lingering {}
  clock.add_output(kept_bytes)
  is_writing = each(true, false)
  if not is_writing { clock.add_output(100) }
  _ = rounds_allowed(edit clock, 10ms, 10ms, if is_writing { 1 } else { none })
  expect clock.cut_bytes() == if is_writing { 100 } else { 0 }
}

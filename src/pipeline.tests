fn watch_after(notes: [Str], line: Str = "a | b") -> Watch {
  var watch = Watch.of(line, [1, 4]) else panic("it has a pipeline")
  for note in notes { _ = watch.sift("{note_start}{note}\n") }
  watch
}

test "a line that has nothing to hide isn't watched" {
  expect Watch.of("a | b", []) is none and Watch.of("a | b", [0]) is none
  expect Watch.of("a && b", [1]) is none
}

test "a code hides the last failure before it, in a pipeline that gave that code" {
  expect watch_after(["7 9 1 4 0"]).failure_behind(4) == 9
  expect watch_after(["7 9 1 4 0"]).failure_behind(each(0, 1, 5)) is none
  expect watch_after([each("1 4", "4 9", "9 4 7")]).failure_behind(4) is none
  expect watch_after(["9 1", "1 4"]).failure_behind(4) == 9
}

test "an unseen pipeline only matters if an allowed code may have come from it" {
  expect watch_after(["tested_eval"]).failure_behind(4) fails Unchecked.unseen
  expect watch_after(["tested_eval"]).failure_behind(each(0, 9)) is none
  expect watch_after(["tested_eval", "9 4"]).failure_behind(4) == 9
}

test "a subshell's end has to be seen only if a tested pipeline may be its last" {
  (note, line, is_needed) = each(
    ("began 7", "for i in 1;do a|b&&c;done|d", true),
    ("began 7", "if for i in 1; do a | b; done | c; then d; fi", true),
    ("began 7", "g() \{ f && d; }; f() \{ for i in 1; do a | b; done | c; }; g", true),
    ("began 7", "cd x && for i in 1; do a | b; done | c", false),
    ("began 7", "for i in 1; do a && b; done | c | d && e", false),
    ("skipped 7", "( (a) |& \\\n(b) ) || c", true),
    ("skipped 7", "( (a) | (b) ) | c", false),
    ("skipped 7", "( (a && b) || (c) ) | d", false),
  )
  expect watch_after([note, "ended 7"], line).failure_behind(4) is none
  watch = watch_after([note, "ended 8"], line)
  if is_needed {
    expect watch.failure_behind(4) fails Unchecked.unseen
  } else {
    expect watch.failure_behind(4) is none
  }
}

test "the notes are taken out of standard error, wherever its chunks end" {
  stream = "a\u{0}old{note_start}9 1\n\u{0}{note_start}1 4\nb\n".bytes
  var watch = watch_after([]), errors = List<u8>()
  for chunk in stream.chunks(each(1..=stream.size)) { errors.append(watch.sift(chunk)) }
  expect errors == "a\u{0}old\u{0}b\n" and watch.failure_behind(4) == 9
}

// Finds the place in two values that an example should show.
import unicode
import ./tolerances { Tolerance }

// Returns where each text first differs from the other in a way that case and space don't excuse.
pub fn first_difference(was: Str, now: Str, tolerance: Tolerance) -> (Size, Size) {
  (old_essence, new_essence) = (tolerance.normalize(was), tolerance.normalize(now))
  common = common_prefix(old_essence, new_essence)
  is_at_end = common == min(old_essence.size, new_essence.size)
  (place_in(was, common, is_at_end, tolerance), place_in(now, common, is_at_end, tolerance))
}

fn common_prefix(a: Str, b: Str) -> Size {
  var size = 0
  while size < min(a.size, b.size) and a[size] == b[size] { size += 1 }
  size
}

// Finds the byte of a text that's at `offset` once it's normalized. `is_at_end` says that one of
// the two ends there. A gap is then no difference by itself, so its place is next to what follows.
fn place_in(text: Str, offset: Size, is_at_end: Bool, tolerance: Tolerance) -> Size {
  var passed = 0, end = 0
  for (at, c) in unicode.char_indices(text) {
    if tolerance.ignores_spacing and c.is_space() { continue }
    if 0 < end < at {
      if passed == offset {
        return if is_at_end { at - 1 } else { end }
      }

      passed += 1
    }

    end = at + c.utf8_size()
    size = if end - at == 1 { 1 } else { tolerance.normalize(text[at..end]).size }
    if offset < passed + size { return min(at + offset - passed, end - 1) }
    passed += size
  }

  end
}

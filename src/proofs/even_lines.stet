// Why the even reader finds each line once.
part of even_lines

// How many lines end before `at`.
pub spec fn lines_before(window: [u8], at: Int) -> Int {
  range_list(0, at).count(i => 0 <= i < window.size and window[i] == '\n')
}

// Whether `starts` says where each of the text's first `count` lines begins.
spec fn has_starts(starts: [u16], window: [u8], size: Int, count: Int) -> Bool {
  every at in 0..size {
    if is_between_lines(window, at) and lines_before(window, at) < count {
      starts.get(lines_before(window, at)) is some(start) and start == at
    } else {
      true
    }
  }
}

// Whether the mask has the ends in the 64 bytes from `at` on, apart from those of the first `done`
// lines.
spec fn are_ends_from(ends: u64, window: [u8], at: Int, done: Int) -> Bool {
  0 <= at <= window.size - 64 and every k in 0..64 {
    has_bit(ends, k) == (window[at + k] == '\n' and lines_before(window, at + k) >= done)
  }
}

proof fn lines_only_grow(window: [u8], from: Int, to: Int) {
  require 0 <= from <= to
  claim lines_before(window, from) <= lines_before(window, to)
}

proof fn mask_has_all_ends(ends: u64, window: [u8], at: Int) {
  require 0 <= at <= window.size - 64,
    every k in 0..64 { has_bit(ends, k) == (window[at + k] == '\n') }
  claim lines_before(window, at + 64) == lines_before(window, at) + ends.count_ones()
  claim are_ends_from(ends, window, at, lines_before(window, at))

  prove ends.count_ones() == range_list(0, 64).count(k => has_bit(ends, k))
}

proof fn first_end_is_next(ends: u64, window: [u8], at: Int, done: Int) {
  spec first = masks.first_set_bit(ends)

  require are_ends_from(ends, window, at, done), lines_before(window, at) <= done

  claim if ends == 0 {
    lines_before(window, at + 64) <= done
  } else {
    lines_before(window, at + first + 1) == done + 1 and lines_before(window, at + 64) > done
  }

  claim are_ends_from(masks.clear_first_set_bit(ends), window, at, done + 1)

  // No other line has that number.
  claim every start in 1..window.size {
    if ends != 0 and window[start - 1] == '\n' and lines_before(window, start) == done + 1 {
      start == at + first + 1
    }
  } by {
    prove every k in 0..=first { lines_before(window, at + k) <= done }
    if start <= at + first {
      lines_only_grow(window, start, at + first)
    } else if start > at + first + 1 {
      lines_only_grow(window, at + first + 1, start - 1)
    }
  }

  prove every k in 0..=first { lines_before(window, at + k) <= done }
  prove every k in first + 1..=64 { lines_before(window, at + k) > done }
}

proof fn all_lines_are_points(window: [u8], size: Int) {
  require 0 <= size <= window.size, size == 0 or window[size - 1] == '\n'
  require every at in 0..size {
    if is_between_lines(window, at) { has_decimal_at(window, at) }
  }

  claim points_in_text(window[..size]) == lines_before(window, size)
  decreases size

  empty_text_has_none()
  if size > 0 {
    start = (window[..size - 1].find_last_where(byte => byte == '\n') else -1) + 1
    all_lines_are_points(window, start)
    prove every at in start..size { lines_before(window, at) == lines_before(window, start) }
    decimal_line_is_point(window, start, size - 1)
    one_more_line(window, start, size - 1)
  }
}

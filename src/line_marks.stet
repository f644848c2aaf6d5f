// A bit for each month in each lane, which says whether a line of the ledger starts there.
import masks
import ./evidence { Place, Start }
import ./rules { Month }
import ./sweep { Lane, lanes }

pub spec fn starts_line(line_starts: [[u64; lanes]], lane: Lane, month: Int) -> Bool {
  0 <= month < 64 * line_starts.size and has_bit(line_starts[month / 64][lane], month % 64)
}

// A year's bits are gathered in a word of their own first.
pub inline fn with_bit(bits: u32, at: Place, is_set: Bool) -> u32 {
  claim every k in 0..32 {
    has_bit32(result, k) == (has_bit32(bits, k) or (k == at and is_set))
  }

  bits | if is_set { u32(1) << at } else { 0 }
}

pub inline fn mark_year(edit line_starts: [[u64; lanes]], start: Start, starts: [u32; lanes]) {
  claim every lane: Lane {
    every month in 0..start {
      if starts_line(old line_starts, lane, month) { starts_line(line_starts, lane, month) }
    }
  }

  claim every lane: Lane {
    every month in start..start + 12 {
      if has_bit32(starts[lane], month - start) { starts_line(line_starts, lane, month) }
    }
  }

  (word, bit) = (start / 64, start % 64)
  prove every lane: Lane {
    every k in 0..12 {
      if bit + k < 64 {
        has_bit(u64(starts[lane]) <<% bit, bit + k) == has_bit32(starts[lane], k)
      } else {
        has_bit(u64(starts[lane]) >> (64 - bit), bit + k - 64) == has_bit32(starts[lane], k)
      }
    }
  }

  edit first = line_starts[word]
  for lane in 0..lanes { first[lane] |= u64(starts[lane]) <<% bit }
  if bit > 52 {
    edit second = line_starts[word + 1]
    for lane in 0..lanes { second[lane] = u64(starts[lane]) >> (64 - bit) }
  }
}

// Returns the next month after this one that starts a line, or `end` if that comes first.
pub inline fn next_start(
  line_starts: [[u64; lanes]],
  lane: Lane,
  month: Month,
  end: Month,
) -> Month {
  proved require month < end
  claim month < result <= end
  claim every passed in month + 1..result { not starts_line(line_starts, lane, passed) }

  var next = month + 1
  while next < end {
    later = line_starts[next / 64][lane] >> (next % 64)

    if later != 0 { return min(next + masks.first_set_bit(later), end) }
    next += 64 - next % 64
  }

  end
}

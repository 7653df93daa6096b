import random

fn expect_exact(head: u64, top: u32, range: u32) {
  choice = top % range
  sum = i128(head) * range + choice
  pushed = multiply_add(head, range, choice)
  expect pushed.spills == (sum >= 1 << 64)
  expect pushed.head == u64(if pushed.spills { sum >> 32 } else { sum })
  expect pushed.top(7) == if pushed.spills { u32.wrap(sum) } else { 7 }

  takes = head >> 32 < range
  whole = if takes { (i128(head) << 32) + top } else { head }
  (quotient, remainder) = (u64(whole / range), Word(u64(whole % range)))
  expect takes_word(head, range) == takes
  expect divide([head], [top], [range]) == ([quotient], [remainder])
  expect divide_by_integers([head], [top], [range]) == ([quotient], [remainder])

  // `divide` would hide a fault in these, by taking the slow way.
  expect estimate_quotient(head, top, range) == quotient
  expect multiply_back(head, top, range, quotient) == (remainder, 0)
}

test "the arithmetic is exact" (head: u64, top: u32, range: u32) {
  expect_exact(head, top, max(range, 1))
}

test "it's exact at the ends of each range" {
  for range in [u32(1), 2, 3, 65_535, 65_536, 0x7fff_ffff, 0x8000_0000, 0xffff_ffff] {
    limit = u64(range) << 32
    for head in [u64(0), 1, 1 << 32, limit - 1, limit, (1 << 63) - 1, 1 << 63, u64.max_value()] {
      for top in [u32(0), 1, range - 1, 0xffff_ffff] { expect_exact(head, top, range) }
    }
  }
}

// A float that's slightly off only matters where the quotient is about to change.
test "it's exact on both sides of a multiple, at every magnitude" {
  var rng = random.new(1)
  for _ in 0..30_000 {
    range = max(u32.wrap(rng.next()) >> rng.below(32), 1)
    quotient = max(rng.next() >> rng.below(32), 1)
    dividend = i128(quotient) * range - rng.below(2)
    expect_exact(u64(dividend >> 32), u32.wrap(dividend), range)
    if u64.of(dividend) is some(head) { expect_exact(head, 0, range) }
  }
}

import random

test "the first rows are sorted, and the rest are left alone" (seed: u32, rows: u8, bits: u8) {
  var rng = random.new(seed), numbers = [u16(0); 9 * row_size]
  for edit number in numbers { number = u16.wrap(rng.next()) >> (bits % 16) }
  end = Int(rows) % 10 * row_size
  expected = numbers[..end].sorted() + numbers[end..].list()
  sort(edit numbers, end / row_size)
  expect numbers[..] == expected
}

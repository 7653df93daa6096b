// Counts the numbers in a row that pass a test, by one vector comparison.
import masks
import ../reference/ranks { below, copies_of }

pub const row_size = 32

pub type Row = [u16; row_size]

pub inline fn count_below(row: Row, limit: u16) -> u16 {
  claim result == below(row, limit)

  mask = masks.bitmask_x32(k => row[k] < limit)
  proof { ones_count_items(mask, row, 0, limit, row_size) }

  u16(mask.count_ones())
}

pub inline fn count_up_to(row: Row, limit: u16) -> u16 {
  claim result == below(row, limit + 1)

  mask = masks.bitmask_x32(k => row[k] <= limit)
  proof { ones_count_items(mask, row, 0, limit + 1, row_size) }

  u16(mask.count_ones())
}

pub inline fn count_copies(row: Row, number: u16) -> u16 {
  claim result == copies_of(row, number)

  mask = masks.bitmask_x32(k => row[k] == number)
  proof ones_count_items(mask, row, number, number + 1, row_size)
  u16(mask.count_ones())
}

// The mask has a bit for each of the first `size` items that's from `low` up to `high`.
proof fn ones_count_items(mask: u32, items: [u32], low: Int, high: Int, size: Int) {
  require items.size == row_size, 0 <= size <= row_size, low <= high
  require every k in 0..size { ((u64(mask) >> k) & 1 == 1) == (low <= items[k] < high) }
  decreases size

  claim first_bits(mask, size).count_ones()
    == below(items[..size], high) - below(items[..size], low)
  claim if size == row_size { mask.count_ones() == below(items, high) - below(items, low) }

  if size == 0 {
    prove first_bits(mask, 0) == 0 by bits
  } else {
    last = size - 1
    ones_count_items(mask, items, low, high, last)
    one_more_bit(mask, last)
    prove items[..size] == items[..last] + [items[last]]
    ranks.below_pushed(items[..last], items[last], low)
  }

  prove first_bits(mask, row_size) == mask by bits
}

spec fn first_bits(mask: u32, count: Int) -> u32 {
  require 0 <= count <= 32

  u32.wrap(u64(mask) & ((u64(1) <<% count) -% 1))
}

proof fn one_more_bit(mask: u32, at: Int) {
  require 0 <= at < 32

  claim first_bits(mask, at + 1).count_ones()
    == first_bits(mask, at).count_ones() + Int((u64(mask) >> at) & 1 == 1)
}

// A network sorts any numbers if it sorts zeros and ones. So for each limit, these proofs follow a
// mask of the numbers that are below it, and the prover tries the network on every such mask.
part of row_sort

spec fn has_same_ranks(a: [u16], b: [u16]) -> Bool {
  every limit in 0..=1 << 32 { below(a, limit) == below(b, limit) }
}

spec fn has_bit(mask: u32, k: Int) -> Bool {
  require 0 <= k < 32

  (mask >> k) & 1 == 1
}

spec fn bits_below(row: Row, limit: Int) -> u32 {
  opaque

  first_bits_below(row, limit, row_size)
}

spec fn first_bits_below(row: Row, limit: Int, size: Int) -> u32 {
  require 0 <= size <= row_size
  decreases size

  claim every k in 0..32 { has_bit(result, k) == (k < size and row[k] < limit) }

  if size == 0 { return 0 }
  earlier = first_bits_below(row, limit, size - 1)
  if row[size - 1] < limit { earlier | (u32(1) << (size - 1)) } else { earlier }
}

proof fn bits_below_means(row: Row, limit: Int) {
  claim every k in 0..32 { has_bit(bits_below(row, limit), k) == (row[k] < limit) }
}

proof fn same_bits(a: u32, b: u32) {
  require every k in 0..32 { has_bit(a, k) == has_bit(b, k) }

  claim a == b by bits
}

// The ones all come first.
spec fn is_prefix(mask: u32) -> Bool { mask & (mask +% 1) == 0 }

// Moves each bit from `k` to `k ^ flip`.
spec fn flipped_bits(mask: u32, flip: Int) -> u32 {
  ones = if flip & 1 == 0 { mask } else { swapped(mask, 0x5555_5555, 1) }
  twos = if flip & 2 == 0 { ones } else { swapped(ones, 0x3333_3333, 2) }
  fours = if flip & 4 == 0 { twos } else { swapped(twos, 0x0f0f_0f0f, 4) }
  eights = if flip & 8 == 0 { fours } else { swapped(fours, 0x00ff_00ff, 8) }
  if flip & 16 == 0 { eights } else { swapped(eights, 0x0000_ffff, 16) }
}

spec fn swapped(mask: u32, lower: u32, distance: Int) -> u32 {
  require 0 < distance < 32

  ((mask & lower) <<% distance) | ((mask >> distance) & lower)
}

// The places that get the lower number of each pair.
spec fn lower_places(flip: Int) -> u32 {
  if flip >= 16 { return 0x0000_ffff }
  if flip >= 8 { return 0x00ff_00ff }
  if flip >= 4 { return 0x0f0f_0f0f }
  if flip >= 2 { 0x3333_3333 } else { 0x5555_5555 }
}

spec fn exchanged_bits(mask: u32, flip: Int) -> u32 {
  partners = flipped_bits(mask, flip)
  ((mask | partners) & lower_places(flip)) | (mask & partners)
}

spec fn settled_bits(mask: u32, distance: Int) -> u32 {
  sixteens = if distance >= 16 { exchanged_bits(mask, 16) } else { mask }
  eights = if distance >= 8 { exchanged_bits(sixteens, 8) } else { sixteens }
  fours = if distance >= 4 { exchanged_bits(eights, 4) } else { eights }
  twos = if distance >= 2 { exchanged_bits(fours, 2) } else { fours }
  exchanged_bits(twos, 1)
}

proof fn the_network_sorts(mask: u32) {
  spec twos = exchanged_bits(mask, 1)
  spec fours = settled_bits(exchanged_bits(twos, 3), 1)
  spec eights = settled_bits(exchanged_bits(fours, 7), 2)
  spec sixteens = settled_bits(exchanged_bits(eights, 15), 4)

  claim is_prefix(settled_bits(exchanged_bits(sixteens, 31), 8)) by bits
}

spec fn merges(a: u32, b: u32) -> Bool {
  low = settled_bits(a | flipped_bits(b, 31), 16)
  high = settled_bits(a & flipped_bits(b, 31), 16)
  is_prefix(low) and is_prefix(high) and (has_bit(low, 31) or not has_bit(high, 0))
}

spec fn ones(count: Int) -> u32 {
  require 0 <= count <= 32

  u32.wrap((u64(1) <<% count) -% 1)
}

proof fn the_network_merges_prefixes(a: Int, b: Int) {
  require 0 <= a <= 32, 0 <= b <= 32

  claim merges(ones(a), ones(b)) by bits
}

proof fn the_network_merges(a: u32, b: u32) {
  require is_prefix(a), is_prefix(b)

  claim merges(a, b)

  prove a.count_ones() <= 32 and a == ones(a.count_ones()) by bits
  prove b.count_ones() <= 32 and b == ones(b.count_ones()) by bits

  the_network_merges_prefixes(a.count_ones(), b.count_ones())
}

proof fn prefix_means(mask: u32) {
  claim is_prefix(mask) == every k in 1..32 { has_bit(mask, k - 1) or not has_bit(mask, k) } by bits
}

proof fn prefixes_mean_ascending(row: Row) {
  require every limit in 0..=1 << 32 { is_prefix(bits_below(row, limit)) }

  claim is_ascending(row)

  prove every k in 1..row_size { row[k - 1] <= row[k] } by { bits_below_means(row, row[k] + 1) }
}

proof fn bit_of_exchange(mask: u32, flip: Int, k: Int) {
  require is_flip(flip), 0 <= k < 32

  claim 0 <= k ^ flip < 32 by bits
  claim has_bit(exchanged_bits(mask, flip), k)
    == if k < k ^ flip {
      has_bit(mask, k) or has_bit(mask, k ^ flip)
    } else {
      has_bit(mask, k) and has_bit(mask, k ^ flip)
    } by bits
}

spec fn is_exchange_of(after: Row, before: Row, flip: Int) -> Bool {
  every k in 0..row_size {
    0 <= k ^ flip < row_size
      and after[k]
        == if k < k ^ flip {
          min(before[k], before[k ^ flip])
        } else {
          max(before[k], before[k ^ flip])
        }
  }
}

// The row once the pairs that start before `end` have been put in order.
spec fn partly_exchanged(before: Row, after: Row, flip: Int, end: Int) -> [u16] {
  claim result.size == row_size
  claim every k in 0..row_size {
    result[k] == if min(k, k ^ flip) < end { after[k] } else { before[k] }
  }

  range_list(0, row_size).map(k => (if min(k, k ^ flip) < end { after[k] } else { before[k] }))
}

proof fn pairs_keep_ranks(before: Row, after: Row, flip: Int, end: Int, limit: Int) {
  require is_flip(flip), is_exchange_of(after, before, flip), 0 <= end <= row_size
  decreases end

  claim below(partly_exchanged(before, after, flip, end), limit) == below(before, limit)

  now = partly_exchanged(before, after, flip, end)
  if end > 0 {
    (at, partner) = (end - 1, (end - 1) ^ flip)
    earlier = partly_exchanged(before, after, flip, at)
    pairs_keep_ranks(before, after, flip, at, limit)
    prove every k in 0..32 { (k ^ flip == at) == (k == partner) and k ^ flip != k } by bits
    if partner < at {
      prove now == earlier
    } else {
      prove now == earlier.with_item_at(at, after[at]).with_item_at(partner, after[partner])
    }
  }
}

proof fn an_exchange_acts_on_each_limit(before: Row, after: Row, flip: Int) {
  require is_flip(flip), is_exchange_of(after, before, flip)

  claim has_same_ranks(after, before)
  claim every limit in 0..=1 << 32 {
    bits_below(after, limit) == exchanged_bits(bits_below(before, limit), flip)
  } by {
    mask = bits_below(before, limit)
    bits_below_means(before, limit)
    bits_below_means(after, limit)
    prove every k in 0..32 {
      has_bit(bits_below(after, limit), k) == has_bit(exchanged_bits(mask, flip), k)
    } by {
      bit_of_exchange(mask, flip, k)
    }

    same_bits(bits_below(after, limit), exchanged_bits(mask, flip))
  }

  prove every limit in 0..=1 << 32 { below(after, limit) == below(before, limit) } by {
    pairs_keep_ranks(before, after, flip, row_size, limit)
  }
}

// Each number of `a` has met its mirror image in `b`.
spec fn are_halves(a: Row, b: Row, low: Row, high: Row) -> Bool {
  every k in 0..row_size {
    low[k] == min(a[k], b[row_size - 1 - k]) and high[k] == max(a[k], b[row_size - 1 - k])
  }
}

proof fn first_pairs_keep_ranks(a: Row, b: Row, low: Row, high: Row, size: Int, limit: Int) {
  require are_halves(a, b, low, high), 0 <= size <= row_size
  decreases size

  claim below(low[..size], limit) + below(high[..size], limit)
    == below(a[..size], limit) + below(b[row_size - size..], limit)

  if size > 0 {
    last = size - 1
    first_pairs_keep_ranks(a, b, low, high, last, limit)
  }
}

proof fn the_halves_keep_their_ranks(a: Row, b: Row, low: Row, high: Row, lower: Row, higher: Row) {
  require are_halves(a, b, low, high), has_same_ranks(lower, low), has_same_ranks(higher, high)

  claim every limit in 0..=1 << 32 { below(lower + higher, limit) == below(a + b, limit) } by {
    first_pairs_keep_ranks(a, b, low, high, row_size, limit)
  }
}

proof fn bit_of_halves(a: u32, b: u32, k: Int) {
  require 0 <= k < 32

  claim has_bit(a | flipped_bits(b, 31), k) == (has_bit(a, k) or has_bit(b, 31 - k)) by bits
  claim has_bit(a & flipped_bits(b, 31), k) == (has_bit(a, k) and has_bit(b, 31 - k)) by bits
}

proof fn bits_of_halves(a: Row, b: Row, low: Row, high: Row, limit: Int) {
  require are_halves(a, b, low, high), is_ascending(a), is_ascending(b)

  spec lower = settled_bits(bits_below(low, limit), 16)
  spec higher = settled_bits(bits_below(high, limit), 16)

  claim is_prefix(lower) and is_prefix(higher) and (has_bit(lower, 31) or not has_bit(higher, 0))

  (of_a, of_b) = (bits_below(a, limit), bits_below(b, limit))
  bits_below_means(a, limit)
  bits_below_means(b, limit)
  bits_below_means(low, limit)
  bits_below_means(high, limit)
  prove every k in 0..32 {
    has_bit(bits_below(low, limit), k) == has_bit(of_a | flipped_bits(of_b, 31), k)
      and has_bit(bits_below(high, limit), k) == has_bit(of_a & flipped_bits(of_b, 31), k)
  } by {
    bit_of_halves(of_a, of_b, k)
  }

  same_bits(bits_below(low, limit), of_a | flipped_bits(of_b, 31))
  same_bits(bits_below(high, limit), of_a & flipped_bits(of_b, 31))
  ranks.lower_items_are_first(a, limit)
  ranks.lower_items_are_first(b, limit)
  prefix_means(of_a)
  prefix_means(of_b)
  the_network_merges(of_a, of_b)
}

proof fn the_halves_ascend(a: Row, b: Row, low: Row, high: Row, lower: Row, higher: Row) {
  require are_halves(a, b, low, high), is_ascending(a), is_ascending(b)
  require every limit in 0..=1 << 32 {
    bits_below(lower, limit) == settled_bits(bits_below(low, limit), 16)
      and bits_below(higher, limit) == settled_bits(bits_below(high, limit), 16)
  }

  claim is_ascending(lower + higher)

  prove every limit in 0..=1 << 32 {
    is_prefix(bits_below(lower, limit)) and is_prefix(bits_below(higher, limit))
  } by {
    bits_of_halves(a, b, low, high, limit)
  }

  prefixes_mean_ascending(lower)
  prefixes_mean_ascending(higher)
  prove lower[31] <= higher[0] by {
    bits_of_halves(a, b, low, high, higher[0] + 1)
    bits_below_means(lower, higher[0] + 1)
    bits_below_means(higher, higher[0] + 1)
  }

  unfold is_ascending(lower)
  unfold is_ascending(higher)
}

// Partway through merging a row with the `earlier` numbers, `done` has taken the place of the first
// of them. It and `highest` are in order, and it's no higher than those that are still to come.
spec fn is_merging(done: [u16], highest: [u16], earlier: [u16], incoming: [u16]) -> Bool {
  opaque

  done.size <= earlier.size
    and is_ascending(earlier)
    and is_ascending(done + highest)
    and (done.size == 0 or done[done.size - 1] <= earlier[done.size - 1])
    and every limit in 0..=1 << 32 {
      below(done, limit) + below(highest, limit)
        == below(earlier[..done.size], limit) + below(incoming, limit)
    }
}

proof fn merging_goes_on(
  done: [u16],
  highest: Row,
  earlier: [u16],
  incoming: Row,
  next: Row,
  low: Row,
  high: Row,
) {
  require is_merging(done, highest, earlier, incoming), done.size + row_size <= earlier.size
  require next == earlier[done.size..done.size + row_size],
    has_same_ranks(low + high, next + highest)
  require not (is_ascending(next) and is_ascending(highest)) or is_ascending(low + high)

  claim is_merging(done + low, high, earlier, incoming)

  unfold is_merging(done, highest, earlier, incoming)

  ranks.neighbors_suffice(highest)
  prove low[31] <= next[31] by {
    ranks.lower_items_are_first(next, next[31] + 1)
    ranks.lower_items_are_first(low + high, next[31] + 1)
  }

  if done.size > 0 {
    last = done[done.size - 1]
    prove last <= next[0]
    ranks.below_joined(next, highest, last)
    ranks.lower_items_are_first(next, last)
    ranks.lower_items_are_first(low + high, last)
    prove last <= (low + high)[0]
  }

  prove every k in 1..done.size { (done + highest)[k - 1] <= (done + highest)[k] }
  prove every k in 1..2 * row_size { (low + high)[k - 1] <= (low + high)[k] }
  ranks.neighbors_suffice(done + (low + high))
  prove every limit in 0..=1 << 32 {
    below(done + low, limit) + below(high, limit)
      == below(earlier[..done.size] + next, limit) + below(incoming, limit)
  } by {
    ranks.below_joined(low, high, limit)
    ranks.below_joined(next, highest, limit)
  }
}

proof fn merging_ends(done: [u16], highest: Row, earlier: [u16], unsorted: [u16], incoming: Row) {
  require is_merging(done, highest, earlier, incoming), done.size == earlier.size
  require is_sorting_of(earlier, unsorted)

  claim is_sorting_of(done + highest, unsorted + incoming)
}

// Sorts a few hundred 16-bit numbers without branching on them, by a bitonic sorting network. A
// row is one vector, and each stage of the network takes three instructions.
import ./row_count { Row, row_size }
import ../reference/ranks { below, is_ascending, is_sorting_of }

part proofs/row_sort

// Sorts the first `row_count` rows.
pub inline fn sort<n>(edit numbers: [u16; n], row_count: Size) {
  require row_count * row_size <= n

  spec size = row_count * row_size

  claim is_sorting_of(numbers[..size], (old numbers)[..size])
  claim every i in size..n { numbers[i] == (old numbers)[i] }

  // Each new row is merged with the rows before it in turn, and keeps the higher half.
  for last in 0..row_count {
    invariant is_sorting_of(numbers[..last * row_size], (old numbers)[..last * row_size])
    invariant every i in last * row_size..n { numbers[i] == (old numbers)[i] }

    end = last * row_size
    spec earlier = numbers[..end]
    incoming = load(numbers, end)
    var highest = sorted(incoming)
    for row in 0..last {
      invariant every i in row * row_size..end { numbers[i] == earlier[i] }
      invariant every i in end..n { numbers[i] == (old numbers)[i] }

      at = row * row_size
      spec done = numbers[..at]
      next = load(numbers, at)
      (low, high) = merged(next, highest)
      proof merging_goes_on(done, highest, earlier, incoming, next, low, high)
      store(edit numbers, at, low)
      highest = high
    }

    spec done = numbers[..end]
    store(edit numbers, end, highest)
    proof merging_ends(done, highest, earlier, (old numbers)[..end], incoming)
  }
}

inline fn store<n>(edit numbers: [u16; n], at: Size, row: Row) {
  require at + row_size <= n

  claim every i in 0..n {
    numbers[i] == if at <= i < at + row_size { row[i - at] } else { (old numbers)[i] }
  }

  for k in 0..row_size { numbers[at + k] = row[k] }
}

inline fn load<n>(numbers: [u16; n], at: Size) -> Row {
  require at + row_size <= n

  claim result == numbers[at..at + row_size]

  var row = [u16(0); row_size]
  for k in 0..row_size { row[k] = numbers[at + k] }
  row
}

// A run is merged with its neighbor by comparing each number with its mirror image, and then with
// the numbers at smaller and smaller distances.
inline fn sorted(row: Row) -> Row {
  claim is_ascending(result) and has_same_ranks(result, row)

  twos = exchange(row, 1)
  fours = settle(exchange(twos, 3), 1)
  eights = settle(exchange(fours, 7), 2)
  sixteens = settle(exchange(eights, 15), 4)
  all = settle(exchange(sixteens, 31), 8)
  prove every limit in 0..=1 << 32 { is_prefix(bits_below(all, limit)) } by {
    the_network_sorts(bits_below(row, limit))
  }

  proof prefixes_mean_ascending(all)
  all
}

// Returns the lower and the higher half of two sorted rows, both sorted.
inline fn merged(a: Row, b: Row) -> (Row, Row) {
  claim has_same_ranks(result.0 + result.1, a + b)
  claim if is_ascending(a) and is_ascending(b) { is_ascending(result.0 + result.1) }

  var mirrored = [u16(0); row_size], low = [u16(0); row_size], high = [u16(0); row_size]
  for k in 0..row_size { mirrored[k] = b[row_size - 1 - k] }
  for k in 0..row_size { low[k] = min(a[k], mirrored[k]) }
  for k in 0..row_size { high[k] = max(a[k], mirrored[k]) }
  (lower, higher) = (settle(low, 16), settle(high, 16))
  proof the_halves_keep_their_ranks(a, b, low, high, lower, higher)
  proof if is_ascending(a) and is_ascending(b) { the_halves_ascend(a, b, low, high, lower, higher) }
  (lower, higher)
}

// Compares the numbers that are `distance` apart, and then half of that, down to neighbors.
inline fn settle(start: Row, distance: Int) -> Row {
  claim has_same_ranks(result, start)
  claim every limit in 0..=1 << 32 {
    bits_below(result, limit) == settled_bits(bits_below(start, limit), distance)
  }

  var row = start
  if distance >= 16 { row = exchange(row, 16) }
  if distance >= 8 { row = exchange(row, 8) }
  if distance >= 4 { row = exchange(row, 4) }
  if distance >= 2 { row = exchange(row, 2) }
  exchange(row, 1)
}

// Puts the numbers at `k` and `k ^ flip` in order, for every k.
inline fn exchange(before: Row, flip: Int) -> Row {
  require is_flip(flip)

  claim has_same_ranks(result, before)
  claim every limit in 0..=1 << 32 {
    bits_below(result, limit) == exchanged_bits(bits_below(before, limit), flip)
  }

  var partners = [u16(0); row_size], row = [u16(0); row_size]
  for k in 0..row_size { partners[k] = before[k ^ flip] }
  for k in 0..row_size {
    row[k] = if k < k ^ flip { min(before[k], partners[k]) } else { max(before[k], partners[k]) }
  }

  proof an_exchange_acts_on_each_limit(before, row, flip)
  row
}

inline fn is_flip(flip: Int) -> Bool { flip is 1 | 2 | 3 | 4 | 7 | 8 | 15 | 16 | 31 }

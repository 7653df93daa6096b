// Sorts a few hundred 16-bit numbers without branching on them, by a bitonic sorting network. A
// row is one vector, and each stage of the network takes three instructions.

pub const row_size = 32

type Row = [u16; row_size]

// Sorts the first `row_count` rows.
pub inline fn sort<n>(edit numbers: [u16; n], row_count: Size) {
  require row_count * row_size <= n

  // Each new row is merged with the rows before it in turn, and keeps the higher half.
  for end in 0..row_count * row_size by row_size {
    var highest = sorted(load(numbers, end))
    for at in 0..end by row_size {
      (low, high) = merged(load(numbers, at), highest)
      for k in 0..row_size { numbers[at + k] = low[k] }
      highest = high
    }

    for k in 0..row_size { numbers[end + k] = highest[k] }
  }
}

inline fn load<n>(numbers: [u16; n], at: Size) -> Row {
  require at + row_size <= n

  var row = [u16(0); row_size]
  for k in 0..row_size { row[k] = numbers[at + k] }
  row
}

// A run is merged with its neighbor by comparing each number with its mirror image, and then with
// the numbers at smaller and smaller distances.
inline fn sorted(row: Row) -> Row {
  twos = exchange(row, 1)
  fours = settle(exchange(twos, 3), 1)
  eights = settle(exchange(fours, 7), 2)
  sixteens = settle(exchange(eights, 15), 4)
  settle(exchange(sixteens, 31), 8)
}

// Returns the lower and the higher half of two sorted rows, both sorted.
inline fn merged(a: Row, b: Row) -> (Row, Row) {
  var mirrored = [u16(0); row_size], low = [u16(0); row_size], high = [u16(0); row_size]
  for k in 0..row_size { mirrored[k] = b[row_size - 1 - k] }
  for k in 0..row_size { low[k] = min(a[k], mirrored[k]) }
  for k in 0..row_size { high[k] = max(a[k], mirrored[k]) }
  (settle(low, 16), settle(high, 16))
}

// Compares the numbers that are `distance` apart, and then half of that, down to neighbors.
inline fn settle(start: Row, distance: Int) -> Row {
  var row = start
  if distance >= 16 { row = exchange(row, 16) }
  if distance >= 8 { row = exchange(row, 8) }
  if distance >= 4 { row = exchange(row, 4) }
  if distance >= 2 { row = exchange(row, 2) }
  exchange(row, 1)
}

// Puts the numbers at `k` and `k ^ flip` in order, for every k.
inline fn exchange(before: Row, flip: Int) -> Row {
  require 0 < flip < row_size

  var partners = [u16(0); row_size], row = [u16(0); row_size]
  for k in 0..row_size { partners[k] = before[k ^ flip] }
  for k in 0..row_size {
    row[k] = if k < k ^ flip { min(before[k], partners[k]) } else { max(before[k], partners[k]) }
  }

  row
}

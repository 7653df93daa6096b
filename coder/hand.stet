// The keys of a small collection, in ascending order. At this size, moving them all along by vector
// instructions is faster than walking down a tree.
import masks
import ./catalog { Key, no_key }
import ./tally { Run }

pub const row_size = 32
pub const max_rows = 8
pub const max_hand_size = max_rows * row_size

pub type RowIndex = Int where 0 <= it < max_rows

// The places after the last key hold `no_key`. The caller keeps count of the keys.
pub type Hand { keys: [Key; max_hand_size] }

pub fn Hand.new() -> Hand { Hand { keys: [no_key; max_hand_size] } }

// Adds a key to the `size` that it has, and returns the run that the key is now part of.
pub inline fn Hand.add(edit self, key: Key, size: Size) -> Run {
  require size < max_hand_size

  var start = 0, copies = 1, incoming = key
  for index in 0..=size / row_size {
    at = index * row_size
    var row = [no_key; row_size], moved = [no_key; row_size]
    for k in 0..row_size { row[k] = @keys[at + k] }
    start += masks.bitmask_x32(k => row[k] < key).count_ones()
    copies += masks.bitmask_x32(k => row[k] == key).count_ones()
    last = @keys[at + row_size - 1]
    for k in 0..row_size {
      moved[k] = if k == 0 { 0 } else { row[k - 1] }
    }

    for k in 0..row_size { @keys[at + k] = min(row[k], max(moved[k], incoming)) }
    incoming = max(last, key)
  }

  Run { start, copies }
}

// Empties the hand, and returns the cards that its `size` keys stand for.
pub inline fn Hand.take_cards(edit self, size: Size, cards_by_key: [u32]) -> List<u32> {
  require size <= max_hand_size

  cards = @keys[..size].map(key => cards_by_key[key])
  for at in 0..size by row_size {
    for k in 0..row_size { @keys[at + k] = no_key }
  }

  cards
}

// The keys of a small collection, in ascending order. At this size, moving them all along by vector
// instructions is faster than walking down a tree.
import masks
import ./catalog { Catalog, Key, no_key }
import ./row_count
import ./row_sort
import ./tally { Run }

pub const row_size = row_count.row_size

// This is odd so that the first rows of many hands don't compete for the same sets of the cache.
pub const max_rows = 9
pub const max_hand_size = max_rows * row_size

pub type RowIndex = Int where 0 <= it < max_rows

// The places after the last key hold `no_key`. The caller keeps count of the keys.
pub type Hand { keys: [Key; max_hand_size] }

pub fn Hand.new() -> Hand { Hand { keys: [no_key; max_hand_size] } }

pub fn Hand.of_copies(key: Key, size: Size) -> Hand {
  require size <= max_hand_size

  var hand = Hand.new()
  hand.keys[..size].fill(key)
  hand
}

// How many keys are lower than some key, and how many are the same.
pub data Rank { lower: u16, same: u16 }

// Adds a key to the `size` that it has, and returns the run that the key is now part of.
pub inline fn Hand.add(edit self, key: Key, size: Size) -> Run {
  require size < max_hand_size

  var start = 0, copies = 1
  for row in reverse 0..=size / row_size {
    rank = @add_to_row(row, key)
    start += rank.lower
    copies += rank.same
  }

  Run { start, copies }
}

// Does one row's part of `add`. The rows after it have to be done first.
pub inline fn Hand.add_to_row(edit self, index: RowIndex, key: Key) -> Rank {
  at = index * row_size
  incoming = if index == 0 { key } else { max(@keys[at - 1], key) }
  var row = [no_key; row_size], moved = [no_key; row_size]
  for k in 0..row_size { row[k] = @keys[at + k] }
  for k in 0..row_size { moved[k] = row[max(k, 1) - 1] }

  for k in 0..row_size {
    @keys[at + k] = min(row[k], if k == 0 { incoming } else { max(moved[k], incoming) })
  }

  rank_in(row, key)
}

// Gives an empty hand the keys of these cards, which then need a `sort`. If a card is unknown,
// the hand stays empty and this returns false.
pub inline fn Hand.deal(edit self, cards: [u32], catalog: Catalog) -> Bool {
  require cards.size <= max_hand_size

  for i, card in cards {
    @keys[i] = catalog.key_of(card) else {
      @keys.fill(no_key)
      return false
    }
  }

  true
}

pub inline fn Hand.sort(edit self, size: Size) {
  row_sort.sort(edit @keys, size.ceil_div(row_size))
}

pub inline fn Hand.key_at(self, position: Size) -> Key { @keys[position] }

// Does one row's part of removing a key that the hand has. The rows before it have to be done
// first. The rank is from before the key was removed.
pub inline fn Hand.remove_from_row(edit self, index: RowIndex, key: Key) -> Rank {
  at = index * row_size

  // If the row before this has moved along, its last place is empty, and gets this row's first key.
  if index > 0 { @keys[at - 1] = min(@keys[at - 1], @keys[at]) }
  var row = [no_key; row_size], moved = [no_key; row_size]
  for k in 0..row_size { row[k] = @keys[at + k] }
  for k in 0..row_size {
    moved[k] = if k == row_size - 1 { no_key } else { row[k + 1] }
  }

  for k in 0..row_size {
    @keys[at + k] = if row[k] < key { row[k] } else { moved[k] }
  }

  rank_in(row, key)
}

inline fn rank_in(row: [Key; row_size], key: Key) -> Rank {
  Rank {
    lower: u16(masks.bitmask_x32(k => row[k] < key).count_ones()),
    same: u16(masks.bitmask_x32(k => row[k] == key).count_ones()),
  }
}

// Empties the hand into `output`, a whole row at a time. `size` is how many keys it has.
pub inline fn Hand.move_to(edit self, size: Size, edit output: [Key]) {
  require size <= max_hand_size, output.size == max_hand_size

  for at in 0..size by row_size {
    var row = [no_key; row_size]
    for k in 0..row_size { row[k] = @keys[at + k] }
    for k in 0..row_size { output[at + k] = row[k] }
    for k in 0..row_size { @keys[at + k] = no_key }
  }
}

// Empties the hand, and returns the cards that its `size` keys stand for.
pub inline fn Hand.take_cards(edit self, size: Size, cards_by_key: [u32]) -> List<u32> {
  require size <= max_hand_size

  cards = @keys[..size].map(key => cards_by_key[key])
  for at in 0..size by row_size {
    for k in 0..row_size { @keys[at + k] = no_key }
  }

  cards
}

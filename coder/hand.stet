// The keys of a small collection, in ascending order. At this size, moving them all along by vector
// instructions is faster than walking down a tree.
import sorted/numbers
import ./catalog { Catalog, Key, no_key }
import ./row_count
import ./row_sort
import ./tally { Run }
import ./distribution { Span }
import ../reference/keys
import ../reference/ranks { below, inserted, is_ascending }
import ../reference/symbols

part proofs/hand

pub const row_size = row_count.row_size

// This is odd so that the first rows of many hands don't compete for the same sets of the cache.
pub const max_rows = 9
pub const max_hand_size = max_rows * row_size

pub type RowIndex = Int where 0 <= it < max_rows

// The places after the last key hold `no_key`. The caller keeps count of the keys.
pub type Hand { pub readonly keys: [Key; max_hand_size] }

pub spec fn Hand.first(self, size: Int) -> [u32] { @keys[..min(max(size, 0), max_hand_size)] }

// The hand has just these keys.
pub spec fn Hand.holds(self, held: [u32]) -> Bool {
  opaque

  claim if result {
    held.size <= max_hand_size and every i in 0..held.size { @keys[i] == held[i] }
  }

  claim if result { @first(held.size) == held }

  fits(held) and every k in 0..max_hand_size { @keys[k] == padded(held, k) }
}

pub fn Hand.new() -> Hand {
  claim result.holds([])

  hand = Hand { keys: [no_key; max_hand_size] }
  hand
}

pub fn Hand.of_copies(key: Key, size: Size) -> Hand {
  require size <= max_hand_size, key < no_key

  claim result.holds(result.first(size)) and every held in result.first(size) { held == key }

  var hand = Hand { keys: [no_key; max_hand_size] }
  hand.keys[..size].fill(key)

  hand
}

// How many keys are lower than some key, and how many are the same.
pub data Rank { lower: u16, same: u16 }

// It counts the keys of `held` that are in the rows from `first` up to `end`.
pub spec fn Rank.is_among(self, held: [u32], key: Key, first: Int, end: Int) -> Bool {
  @lower == in_rows(below(held, key), first, end)
    and @lower + @same == in_rows(below(held, key + 1), first, end)
}

// How many of the first `count` places are in those rows.
spec fn in_rows(count: Int, first: Int, end: Int) -> Int {
  max(min(count, end * row_size) - first * row_size, 0)
}

// Adds a key to the `size` that it has, and returns the run that the key is now part of.
pub inline fn Hand.add(edit self, key: Key, size: Size) -> Run {
  require size < max_hand_size

  spec held = (old self).first(size)

  claim if (old self).holds(held) and key < no_key {
    @holds(inserted(held, key)) and result.is_for(key, held)
  }

  claim never panics

  spec is_valid = @holds(held) and key < no_key
  rows = size / row_size + 1
  var start = 0, copies = 1
  for row in reverse 0..rows {
    invariant if is_valid {
      @is_adding(held, key, row)
        and Rank { lower: u16(start), same: u16(copies - 1) }.is_among(held, key, row, max_rows)
    }

    rank = @add_to_row(row, key)
    start += rank.lower
    copies += rank.same
  }

  proof if is_valid { adding_ends(self, held, key) }
  Run { start, copies }
}

// Does one row's part of `add`. The rows after it have to be done first.
pub inline fn Hand.add_to_row(edit self, index: RowIndex, key: Key) -> Rank {
  claim result.lower + result.same <= row_size
  claim every held: List<u32> {
    if (old self).is_adding(held, key, index + 1) {
      @is_adding(held, key, index) and result.is_among(held, key, index, index + 1)
    }
  }

  claim never panics

  spec before = self

  at = index * row_size
  incoming = if index == 0 { key } else { max(@keys[at - 1], key) }
  var row = [no_key; row_size], moved = [no_key; row_size]
  for k in 0..row_size { row[k] = @keys[at + k] }
  for k in 0..row_size { moved[k] = row[max(k, 1) - 1] }

  for k in 0..row_size {
    @keys[at + k] = min(row[k], if k == 0 { incoming } else { max(moved[k], incoming) })
  }

  proof a_row_takes_a_key(before, self, row, index, key)
  rank_in(row, key)
}

// Gives an empty hand the keys of these cards, which then need a `sort`. If a card is unknown,
// the hand stays empty and this returns false.
pub inline fn Hand.deal(edit self, cards: [u32], catalog: Catalog) -> Bool {
  require cards.size <= max_hand_size

  claim if (old self).holds([]) {
    if result { @was_dealt(catalog.spans(), numbers.sorted_copy(cards)) } else { @holds([]) }
  }

  spec before = self
  for i, card in cards {
    @keys[i] = catalog.key_of(card) else {
      @keys.fill(no_key)
      return false
    }
  }

  proof if before.holds([]) { dealing_ends(before, self, catalog.spans(), cards) }
  true
}

// The keys in the first `size` places, as they'll be once they're sorted.
pub spec fn Hand.in_order(self, size: Int) -> [u32] { numbers.sorted_copy(@first(size)) }

// The hand has the keys of these cards, and only needs a `sort`.
pub spec fn Hand.was_dealt(self, spans: [Span], sorted_cards: [u32]) -> Bool {
  held = @in_order(sorted_cards.size)
  @has_unsorted(held) and keys.are_keys(spans, held) and keys.cards_of(spans, held) == sorted_cards
}

pub inline fn Hand.sort(edit self, size: Size) {
  require size <= max_hand_size

  spec held = (old self).in_order(size)

  claim if (old self).has_unsorted(held) { @holds(held) and @in_order(size) == held }
  claim never panics
  claim terminates

  spec before = self
  row_sort.sort(edit @keys, size.ceil_div(row_size))
  proof sorting_ends(before, self, size)
  proof if @holds(held) { sorted_is_unsorted_too(self, held) }
}

pub inline fn Hand.key_at(self, position: Size) -> Key {
  require position < max_hand_size

  @keys[position]
}

// Does one row's part of removing a key that the hand has. The rows before it have to be done
// first. The rank is from before the key was removed.
pub inline fn Hand.remove_from_row(edit self, index: RowIndex, key: Key) -> Rank {
  claim result.lower + result.same <= row_size
  claim every held: List<u32> {
    if (old self).is_removing(held, key, index) {
      @is_removing(held, key, index + 1) and result.is_among(held, key, index, index + 1)
    }
  }

  claim if index == 0 and (old self).holds([]) { @holds([]) }

  spec before = self

  at = index * row_size

  // If the row before this has moved along, its last place is empty, and gets this row's first key.
  if index > 0 { @keys[at - 1] = min(@keys[at - 1], @keys[at]) }
  var row = [no_key; row_size], moved = [no_key; row_size]
  for k in 0..row_size { row[k] = @keys[at + k] }
  for k in 0..row_size {
    moved[k] = if k == row_size - 1 { no_key } else { row[k + 1] }
  }

  for k in 0..row_size {
    @keys[at + k] = if row[k] < key { row[k] } else { moved[k] }
  }

  proof a_row_loses_a_key(before, self, row, index, key)
  rank_in(row, key)
}

inline fn rank_in(row: [Key; row_size], key: Key) -> Rank {
  claim result.lower == below(row, key) and result.lower + result.same == below(row, key + 1)

  Rank { lower: row_count.count_below(row, key), same: row_count.count_copies(row, key) }
}

// Empties the hand into `output`, a whole row at a time. `size` is how many keys it has.
pub inline fn Hand.move_to(edit self, size: Size, edit output: [Key]) {
  require size <= max_hand_size, output.size == max_hand_size

  claim output[..size] == (old self).keys[..size]
  claim if (old self).holds((old self).first(size)) { @holds([]) }
  claim never panics

  spec before = self
  for index in 0..size.ceil_div(row_size) {
    invariant every k in 0..index * row_size { @keys[k] == no_key and output[k] == before.keys[k] }
    invariant every k in index * row_size..max_hand_size { @keys[k] == before.keys[k] }

    at = index * row_size
    var row = [no_key; row_size]
    for k in 0..row_size { row[k] = @keys[at + k] }
    for k in 0..row_size { output[at + k] = row[k] }
    for k in 0..row_size { @keys[at + k] = no_key }
  }
}

// Empties the hand, and returns the cards that its `size` keys stand for.
pub inline fn Hand.take_cards(edit self, size: Size, cards_by_key: [u32]) -> List<u32> {
  require size <= max_hand_size
  proved require every i in 0..size { @keys[i] < cards_by_key.size }

  claim result.size == size
  claim every i in 0..size { cards_by_key.get((old self).keys[i]) == result[i] }
  claim if (old self).holds((old self).first(size)) { @holds([]) }

  spec before = self
  cards = @keys[..size].map(key => cards_by_key[key])
  for index in 0..size.ceil_div(row_size) {
    invariant every k in 0..max_hand_size {
      @keys[k] == if k < index * row_size { no_key } else { before.keys[k] }
    }

    for k in 0..row_size { @keys[index * row_size + k] = no_key }
  }

  cards
}

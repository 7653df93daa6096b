part of hand

spec fn fits(held: [u32]) -> Bool {
  held.size <= max_hand_size and is_ascending(held) and every key in held { key < no_key }
}

spec fn padded(held: [u32], at: Int) -> Int {
  if 0 <= at < held.size { held[at] } else { no_key }
}

spec fn widened(narrow: [u32]) -> [u32] { narrow }

// The hand has just these keys, in any order.
pub spec fn Hand.has_unsorted(self, held: [u32]) -> Bool {
  opaque

  claim if result { held.size <= max_hand_size }

  fits(held)
    and ranks.is_sorting_of(held, @keys[..held.size])
    and every k in held.size..max_hand_size { @keys[k] == no_key }
}

// The rows from `row` on are as they'll be once `key` is added to `held`.
pub spec fn Hand.is_adding(self, held: [u32], key: Key, row: Int) -> Bool {
  opaque

  claim if result { held.size < max_hand_size }

  fits(held) and held.size < max_hand_size and key < no_key and every k in 0..max_hand_size {
    @keys[k] == padded(if k >= row * row_size { inserted(held, key) } else { held }, k)
  }
}

// The rows before `row` have lost a copy of `key`, and may be waiting for a key from the next.
pub spec fn Hand.is_removing(self, held: [u32], key: Key, row: Int) -> Bool {
  opaque

  claim if result { held.size <= max_hand_size }

  fits(held) and key < no_key and every k in 0..max_hand_size {
    @keys[k]
      == if k >= row * row_size or padded(held, k) < key {
        padded(held, k)
      } else if k + 1 == row * row_size {
        no_key
      } else {
        padded(held, k + 1)
      }
  }
}

proof fn rank_in_a_row(held: [u32], row: [u32], index: Int, limit: Int) {
  require fits(held), index >= 0, limit <= no_key, row.size == row_size
  require every k in 0..row_size { row[k] == padded(held, index * row_size + k) }

  claim below(row, limit) == in_rows(below(held, limit), index, index + 1)

  ranks.lower_items_are_first(held, limit)
  ranks.below_is(row, limit, in_rows(below(held, limit), index, index + 1))
}

pub proof fn adding_ends(hand: Hand, held: [u32], key: Key) {
  require hand.is_adding(held, key, 0)

  claim hand.holds(inserted(held, key))

  ranks.inserting_keeps_order(held, key)
}

proof fn place_after_inserting(held: [u32], key: Key, at: Int) {
  require fits(held), key < no_key, at >= 0

  claim padded(inserted(held, key), at)
    == min(padded(held, at), if at == 0 { key } else { max(padded(held, at - 1), key) })
  claim at == 0 or padded(held, at - 1) <= padded(held, at)
}

proof fn a_row_takes_a_key(
  before: Hand,
  after: Hand,
  row: [Key; row_size],
  index: RowIndex,
  key: Key,
) {
  spec at = index * row_size
  spec incoming = if index == 0 { key } else { max(before.keys[at - 1], key) }

  require every k in 0..row_size { row[k] == before.keys[at + k] }
  require every k in 0..max_hand_size {
    after.keys[k]
      == if not (at <= k < at + row_size) {
        before.keys[k]
      } else {
        min(before.keys[k], if k == at { incoming } else { max(before.keys[k - 1], incoming) })
      }
  }

  claim every held: List<u32> {
    if before.is_adding(held, key, index + 1) {
      after.is_adding(held, key, index)
        and below(row, key) == in_rows(below(held, key), index, index + 1)
        and below(row, key + 1) == in_rows(below(held, key + 1), index, index + 1)
    }
  } by {
    rank_in_a_row(held, row, index, key)
    rank_in_a_row(held, row, index, key + 1)
    prove every k in at..at + row_size { after.keys[k] == padded(inserted(held, key), k) } by {
      place_after_inserting(held, key, k)
    }
  }
}

pub proof fn removing_ends(hand: Hand, held: [u32], key: Key, row: Int, position: Int) {
  require hand.is_removing(held, key, row), 0 <= position < held.size <= row * row_size
  require held[position] == key

  claim hand.holds(held.without(position))
}

proof fn a_row_loses_a_key(
  before: Hand,
  after: Hand,
  row: [Key; row_size],
  index: RowIndex,
  key: Key,
) {
  spec at = index * row_size

  require every k in 0..row_size { row[k] == before.keys[at + k] }
  require every k in 0..max_hand_size {
    after.keys[k]
      == if k == at - 1 {
        min(before.keys[k], before.keys[at])
      } else if not (at <= k < at + row_size) or before.keys[k] < key {
        before.keys[k]
      } else if k + 1 == at + row_size {
        no_key
      } else {
        before.keys[k + 1]
      }
  }

  claim every held: List<u32> {
    if before.is_removing(held, key, index) {
      after.is_removing(held, key, index + 1)
        and below(row, key) == in_rows(below(held, key), index, index + 1)
        and below(row, key + 1) == in_rows(below(held, key + 1), index, index + 1)
    }
  } by {
    rank_in_a_row(held, row, index, key)
    rank_in_a_row(held, row, index, key + 1)
  }

  claim if index == 0 and before.holds([]) { after.holds([]) }
}

proof fn dealing_ends(before: Hand, after: Hand, spans: [Span], cards: [u32]) {
  require before.holds([]),
    cards.size <= max_hand_size,
    symbols.is_valid(spans),
    spans.size <= no_key
  require every k in 0..cards.size {
    after.keys[k] < spans.size and spans[after.keys[k]].symbol == cards[k]
  }

  require every k in cards.size..max_hand_size { after.keys[k] == before.keys[k] }

  claim after.was_dealt(spans, numbers.sorted_copy(cards))

  keys.sorting_by_keys(spans, after.keys[..cards.size], cards)
  ranks.sorted_copy_is_the_sorting(after.keys[..cards.size])
}

// Sorting a hand that's in order changes nothing.
pub proof fn sorted_is_unsorted_too(hand: Hand, held: [u32]) {
  require hand.holds(held)

  claim hand.has_unsorted(held) and hand.in_order(held.size) == held

  ranks.ascending_is_sorted(held)
}

proof fn sorting_ends(before: Hand, after: Hand, size: Int) {
  require 0 <= size <= max_hand_size

  spec end = size.ceil_div(row_size) * row_size

  require ranks.is_sorting_of(after.keys[..end], before.keys[..end])
  require every k in end..max_hand_size { after.keys[k] == before.keys[k] }

  claim every held: List<u32> {
    if before.has_unsorted(held) and held.size == size { after.holds(held) }
  } by {
    unfold before.has_unsorted(held)
    padding = widened(before.keys[size..end])

    ranks.same_ranks_same_list(after.keys[..end], held + padding)
  }
}

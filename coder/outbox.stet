// Finished collections, waiting to be made into lists.
//
// A new list is in memory that the core hasn't used before, so writing one holds up whatever comes
// next. Writing many together lets those waits overlap.
import cpu/simd
import cpu/simd512
import ./catalog { Key }
import ./hand { Hand, max_hand_size }

const capacity = 4096

// The `size` keys from `start` on are for this position in the output.
type Label { position: Size, start: Size, size: Size }

pub type Outbox { keys: [Key; capacity], cards: [u32; capacity], used: Size, labels: List<Label> }
  claim @used <= capacity and every label in @labels { label.start + label.size <= @used }

// Each collection that's waiting is the one that `goal` has at its position.
pub spec fn Outbox.agrees_with(self, goal: [List<u32>], cards_by_key: [u32]) -> Bool {
  opaque

  (every at in 0..@used { @keys[at] < cards_by_key.size }) and every label in @labels {
    goal.get(label.position) is some(cards)
      and are_cards_of(cards, @keys[label.start..label.start + label.size], cards_by_key)
  }
}

pub spec fn are_cards_of(cards: [u32], keys: [u32], cards_by_key: [u32]) -> Bool {
  cards.size == keys.size and every i in 0..cards.size { cards_by_key.get(keys[i]) == cards[i] }
}

pub spec fn Outbox.has(self, position: Int) -> Bool {
  opaque

  any label in @labels { label.position == position }
}

pub spec fn Outbox.is_empty(self) -> Bool { @used == 0 and @labels.is_empty() }

pub fn Outbox.new() -> Outbox {
  claim result.is_empty()

  Outbox { keys: [0; capacity], cards: [0; capacity], used: 0, labels: [] }
}

pub inline fn Outbox.is_full(self) -> Bool { @used > capacity - max_hand_size }

// Takes the `size` keys from a hand.
pub inline fn Outbox.add(
  edit self,
  edit hand: Hand,
  size: Size,
  position: Size,
  goal: ProofOnly<List<List<u32>>>,
  cards_by_key: [u32],
) {
  require not @is_full(), size <= max_hand_size
  proved require @agrees_with(goal, cards_by_key), hand.holds(hand.first(size))
  proved require position < goal.size, are_cards_of(goal[position], hand.first(size), cards_by_key)

  claim @agrees_with(goal, cards_by_key) and hand.holds([])
  claim every at in 0..goal.size { @has(at) == (at == position or (old self).has(at)) }
  claim never panics
  claim terminates

  hand.move_to(size, edit @keys[@used..][..max_hand_size])
  @labels.push(Label { position, start: @used, size })
  @used += size
}

pub simd fn Outbox.deliver(
  edit self,
  cards_by_key: [u32],
  edit output: [List<u32>],
  goal: ProofOnly<List<List<u32>>>,
) {
  proved require @agrees_with(goal, cards_by_key), output.size == goal.size

  claim @is_empty()
  claim every at in 0..goal.size {
    if (old self).has(at) or (old output)[at] == goal[at] { output[at] == goal[at] }
  }

  claim never panics
  claim terminates

  simd512.enable()
  simd.enable_gathers()
  for label in @labels { output.prefetch(label.position) }
  look_up(@keys[..@used], cards_by_key, edit @cards[..@used])

  for label in @labels {
    output[label.position] = copy @cards[label.start..][..label.size]
  }

  @labels.clear()
  @used = 0
}

inline fn look_up(keys: [Key], cards_by_key: [u32], edit cards: [u32]) {
  require cards.size == keys.size
  proved require every key in keys { key < cards_by_key.size }

  claim every i in 0..cards.size { cards[i] == cards_by_key[keys[i]] }
  claim never panics

  for row in 0..keys.size / 16 {
    at = 16 * row
    var indexes = [u32(0); 16], found = [u32(0); 16]
    for k in 0..16 { indexes[k] = keys[at + k] }
    for k in 0..16 { found[k] = cards_by_key[indexes[k]] }
    for k in 0..16 { cards[at + k] = found[k] }
  }

  for at in keys.size / 16 * 16..keys.size { cards[at] = cards_by_key[keys[at]] }
}

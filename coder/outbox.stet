// Finished collections, waiting to be made into lists.
//
// A new list is in memory that the core hasn't used before, so writing one holds up whatever comes
// next. Writing many together lets those waits overlap.
import cpu/simd
import cpu/simd512
import ./catalog { Key }
import ./hand { Hand, max_hand_size }

const capacity = 4096

// The next `size` keys are for this position in the output.
type Label { position: Size, size: Size }

pub type Outbox { keys: [Key; capacity], cards: [u32; capacity], used: Size, labels: List<Label> }

pub fn Outbox.new() -> Outbox {
  Outbox { keys: [0; capacity], cards: [0; capacity], used: 0, labels: [] }
}

pub inline fn Outbox.is_full(self) -> Bool { @used > capacity - max_hand_size }

// Takes the `size` keys from a hand.
pub inline fn Outbox.add(edit self, edit hand: Hand, size: Size, position: Size) {
  require not @is_full()

  hand.move_to(size, edit @keys[@used..][..max_hand_size])
  @used += size
  @labels.push(Label { position, size })
}

pub simd fn Outbox.deliver(edit self, cards_by_key: [u32], edit output: [List<u32>]) {
  simd512.enable()
  simd.enable_gathers()
  for label in @labels { output.prefetch(label.position) }
  look_up(@keys[..@used], cards_by_key, edit @cards[..@used])

  var start = 0
  for label in @labels {
    output[label.position] = copy @cards[start..][..label.size]
    start += label.size
  }

  @labels.clear()
  @used = 0
}

inline fn look_up(keys: [Key], cards_by_key: [u32], edit cards: [u32]) {
  require cards.size == keys.size

  whole = keys.size / 16 * 16
  for at in 0..whole by 16 {
    var indexes = [u32(0); 16], found = [u32(0); 16]
    for k in 0..16 { indexes[k] = keys[at + k] }
    for k in 0..16 { found[k] = cards_by_key[indexes[k]] }
    for k in 0..16 { cards[at + k] = found[k] }
  }

  for at in whole..keys.size { cards[at] = cards_by_key[keys[at]] }
}

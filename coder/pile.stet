// The cards that the encoder has yet to draw, in a counting tree.
import ../format/limits { max_collection_size }
import ../reference/ranks { below, copies_of, is_ascending }

part proofs/pile

// The card `kinds[kind]` was drawn. It was copy number `which`, from 0, of the `copies` that the
// pile still had.
pub data Draw { kind: Int, which: Int, copies: Int }

// The tree is complete, and its leaves are the `kinds`, which are the different cards in ascending
// order. Node 1 is the root, node n has the children 2n and 2n + 1, and `counts[n]` is how many
// cards are under it.
pub type Pile {
  pub readonly kinds: List<u32>,
  counts: List<u32>,
  // The cards that are left.
  pub readonly cards: ProofOnly<List<u32>>,
}
  claim is_ascending(@cards) and is_tree(@counts) and has_leaves(@counts, @kinds, @cards)

pub fn Pile.new(sorted_cards: [u32]) -> Pile {
  proved require is_ascending(sorted_cards), sorted_cards.size <= max_collection_size

  claim result.cards == sorted_cards
  claim never panics
  claim terminates

  var kinds = copy sorted_cards
  kinds.dedup()

  height = u64(max(kinds.size, 1) - 1).bit_width()
  leaves = 1 << height
  proof doubling_reaches_a_power(0, height)
  var counts = List.filled(2 * leaves, u32(0))
  count_copies(edit counts[leaves..], kinds, sorted_cards)

  for node in reverse 1..leaves {
    invariant every n in node..leaves { adds_up(counts, n, 0) }
    invariant counts[node..2 * node].sum() == sorted_cards.size

    counts[node] = counts[2 * node] + counts[2 * node + 1]
  }

  Pile { kinds, counts, cards: proof_only(sorted_cards) }
}

inline fn count_copies(edit counts: [u32], kinds: [u32], sorted_cards: [u32]) {
  proved require is_ascending(sorted_cards), are_kinds_of(kinds, sorted_cards)
  proved require sorted_cards.size <= max_collection_size
  proved require kinds.size <= counts.size, every count in counts { count == 0 }

  claim every k in 0..counts.size { counts[k] == leaf_count(kinds, sorted_cards, k) }
  claim counts.sum() == sorted_cards.size
  claim never panics

  // These are kept in registers, so that no card waits for what the one before it stored.
  var kind = 0, copies = u32(0), latest = sorted_cards.first() else return
  for i, card in sorted_cards {
    invariant 0 <= kind < kinds.size and latest == kinds[kind] and copies == counts[kind]
    invariant if i == 0 { kind == 0 } else { latest == sorted_cards[i - 1] }
    invariant every k in 0..counts.size { counts[k] == leaf_count(kinds, sorted_cards[..i], k) }
    invariant every k in kind + 1..counts.size { counts[k] == 0 }

    kind += Int(card != latest)
    proof one_more_copy(kinds, sorted_cards, i, kind)

    // Multiplying by 0 starts the count again at a new card. An `if` could become a branch, which
    // would be mispredicted at the end of most runs.
    copies = 1 + copies * u32(card == latest)
    counts[kind] = copies
    latest = card
  }
}

pub fn Pile.size(self) -> Size {
  claim result == @cards.size

  proof root_counts_all(@counts, @kinds, @cards)
  @counts[1]
}

// Removes the card that would be at `position` if those that are left were sorted.
pub inline fn Pile.draw(edit self, position: Int) -> Draw {
  require 0 <= position < @size()

  spec card = old @cards[position]

  claim 0 <= result.kind < @kinds.size and @kinds[result.kind] == card
  claim result.which == position - below(old @cards, card)
  claim result.copies == copies_of(old @cards, card)
  claim @cards == (old @cards).without(position) and @kinds == old @kinds
  claim never panics
  claim terminates

  spec before = @counts
  proof { root_counts_all(before, @kinds, @cards) }

  leaves = @counts.size / 2
  var node = 1, which = position

  // This is the first node at the depth of `node`.
  spec var level = 1
  while node < leaves {
    invariant doubles_to(level, leaves) and level <= node < 2 * level
    invariant 0 <= which < before[node] and position == total(before, level, node) + which
    invariant @counts.size == before.size
      and every n in level..before.size { @counts[n] == before[n] }
    invariant every n in 1..leaves { adds_up(@counts, n, Int(n == node / 2)) }

    proof one_level_down(before, level, node)
    @counts[node] -= 1
    on_left = Int(@counts[2 * node])

    // The position is as good as random, so a branch here would be mispredicted half the time.
    goes_right = which >= on_left
    which = if goes_right { which - on_left } else { which }
    node = 2 * node + Int(goes_right)
    spec level *= 2
  }

  proof leaf_has_the_card(before, @kinds, @cards, node - leaves, position)
  copies = Int(@counts[node])
  @counts[node] -= 1
  proof {
    one_copy_less(before, @counts, @kinds, @cards, node - leaves, position)
  }

  @cards = proof_only(@cards.without(position))
  Draw { kind: node - leaves, which, copies }
}

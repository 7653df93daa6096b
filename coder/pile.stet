// The cards that the encoder has yet to draw, in a counting tree.

// The card `kinds[kind]` was drawn. It was copy number `which`, from 0, of the `copies` that the
// pile still had.
pub data Draw { kind: Int, which: Int, copies: Int }

// The tree is complete, and its leaves are the `kinds`, which are the different cards in ascending
// order. Node 1 is the root, node n has the children 2n and 2n + 1, and `counts[n]` is how many
// cards are under it.
pub type Pile { pub readonly kinds: List<u32>, counts: List<u32> }

pub fn Pile.new(sorted_cards: [u32]) -> Pile {
  var kinds = copy sorted_cards
  kinds.dedup()

  leaves = 1 << u64(max(kinds.size, 1) - 1).bit_width()
  var counts = List.filled(2 * leaves, u32(0)), kind = 0
  for card in sorted_cards {
    kind += Int(card != kinds[kind])
    counts[leaves + kind] += 1
  }

  for node in reverse 1..leaves { counts[node] = counts[2 * node] + counts[2 * node + 1] }
  Pile { kinds, counts }
}

pub fn Pile.size(self) -> Size { @counts[1] }

// Removes the card that would be at `position` if those that are left were sorted.
pub inline fn Pile.draw(edit self, position: Int) -> Draw {
  require 0 <= position < @size()

  leaves = @counts.size / 2
  var node = 1, which = position
  while node < leaves {
    @counts[node] -= 1
    on_left = Int(@counts[2 * node])

    // The position is as good as random, so a branch here would be mispredicted half the time.
    goes_right = which >= on_left
    which = if goes_right { which - on_left } else { which }
    node = 2 * node + Int(goes_right)
  }

  copies = Int(@counts[node])
  @counts[node] -= 1
  Draw { kind: node - leaves, which, copies }
}

// The cards that the encoder has yet to draw, in a counting tree.

// `card` was copy number `which`, from 0, of the `copies` that the pile had.
pub data Draw { card: u32, which: Int, copies: Int }

// The tree is complete, and its leaves are the different cards in ascending order. Node 1 is the
// root, node n has the children 2n and 2n + 1, and `counts[n]` is how many cards are under it.
pub type Pile { cards: List<u32>, counts: List<u32> }

pub fn Pile.new(sorted_cards: [u32]) -> Pile {
  var cards = List<u32>(), copies = List<u32>()
  for run in sorted_cards.chunks_by(card => card) {
    cards.push(run[0])
    copies.push(u32(run.size))
  }

  leaves = 1 << u64(max(cards.size, 1) - 1).bit_width()
  var counts = List.filled(2 * leaves, u32(0))
  counts[leaves..leaves + copies.size].copy_from(copies)
  for node in reverse 1..leaves { counts[node] = counts[2 * node] + counts[2 * node + 1] }
  Pile { cards, counts }
}

pub fn Pile.size(self) -> Size { @counts[1] }

// Removes the card that would be at `position` if those that are left were sorted.
pub inline fn Pile.draw(edit self, position: Int) -> Draw {
  require 0 <= position < @size()

  leaves = @counts.size / 2
  var node = 1, which = position
  while node < leaves {
    @counts[node] -= 1
    on_left = Int(@counts[2 * node])

    // The position is as good as random, so a branch here would be mispredicted half the time.
    side = Int(which >= on_left)
    which -= side * on_left
    node = 2 * node + side
  }

  copies = Int(@counts[node])
  @counts[node] -= 1
  Draw { card: @cards[node - leaves], which, copies }
}

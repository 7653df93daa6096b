// Codes cards without their order, by bits-back coding (Severo and others, "Compressing Multisets
// with Large Alphabets").
//
// The encoder has to take the cards in some order, and any will do. So it pops a choice off the
// stack to pick each one, which makes the stack smaller. The decoder sees which card came next,
// works out the choice, and pushes it back. For n cards with c1, c2… copies of each, that saves
// log2(n! / (c1! c2! …)) bits, which is all that their order could have said.
import sorted/numbers
import ./ans { Stack }
import ./distribution { Distribution }
import ./pile { Pile }
import ./tally { Run, Tally }

// The caller has to record how many cards there are.
pub fn push(edit stack: Stack, popularity: Distribution, sorted_cards: [u32]) {
  require sorted_cards.is_sorted()

  var pile = Pile.new(sorted_cards)
  spans = pile.kinds.map(card => popularity.span_of(card))
  for left in reverse 1..=sorted_cards.size {
    draw = pile.draw(stack.pop(left))

    // The decoder can't tell copies apart, so the choice among them goes back on the stack.
    stack.push(draw.which, draw.copies)
    popularity.push_span(edit stack, spans[draw.kind])
  }
}

// Runs the steps of `push` backward, and returns the cards in ascending order. If some of the
// `size` cards have already been popped, they're passed as `found`.
pub simd fn pop(
  edit stack: Stack,
  popularity: Distribution,
  size: u32,
  found: [u32] = [],
) -> List<u32> {
  require found.size <= size

  claim result.size == size

  var cards = List.filled(size, u32(0)), tally = Tally.new()
  cards[..found.size].copy_from(found)
  scans = size - found.size <= max_scanned
  if not scans {
    for card in found { _ = tally.add(card) }
  }

  for i in found.size..cards.size {
    card = popularity.pop(edit stack)
    cards[i] = card
    run = if scans { scan_for_run(cards[..i], card) } else { tally.add(card) }
    which = stack.pop(run.copies)
    stack.push(run.start + which, i + 1)
  }

  numbers.sort_u32s(edit cards)
  cards
}

// With up to this many cards to pop, comparing each with all the others by vector instructions is
// faster than building a tree.
const max_scanned = 256

// Returns what a tally of the `earlier` cards would, if `card` were added to it.
inline fn scan_for_run(earlier: [u32], card: u32) -> Run {
  // A collection's size fits 32 bits, so these never wrap. A guard would stop vectorization.
  var start = u32(0), copies = u32(1)
  for other in earlier {
    start +%= if other < card { 1 } else { 0 }
    copies +%= if other == card { 1 } else { 0 }
  }

  Run { start, copies }
}

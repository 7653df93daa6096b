// Codes cards without their order, by bits-back coding (Severo and others, "Compressing Multisets
// with Large Alphabets").
//
// The encoder has to take the cards in some order, and any will do. So it pops a choice off the
// stack to pick each one, which makes the stack smaller. The decoder sees which card came next,
// works out the choice, and pushes it back. For n cards with c1, c2… copies of each, that saves
// log2(n! / (c1! c2! …)) bits, which is all that their order could have said.
import sorted/numbers
import ./ans { Stack }
import ./distribution { Distribution }
import ./pile { Pile }
import ./tally { Run, Tally }
import ../format/limits { max_collection_size }
import ../reference/collection { Work }
import ../reference/ranks { is_ascending, is_sorting_of }

// The caller has to record how many cards there are.
pub fn push(edit stack: Stack, popularity: Distribution, sorted_cards: [u32]) {
  proved require is_ascending(sorted_cards), sorted_cards.size <= max_collection_size

  spec goal = Work { cards: sorted_cards, state: (old stack).state() }.all_pushed(popularity.spans)

  claim stack.state() == goal
  claim never panics
  claim terminates

  var pile = Pile.new(sorted_cards)
  spans = pile.kinds.map(card => popularity.span_of(card))
  spec kinds = pile.kinds
  for left in reverse 1..sorted_cards.size + 1 {
    spec work = Work { cards: pile.cards, state: stack.state() }

    invariant pile.cards.size == left - 1 and pile.kinds == kinds
    invariant work.all_pushed(popularity.spans) == goal

    proof {
      unfold work.all_pushed(popularity.spans)
      unfold work.after_push(popularity.spans)
    }

    proof ranks.run_at(pile.cards, stack.state().choice(left))
    draw = pile.draw(stack.pop(left))

    // The decoder can't tell copies apart, so the choice among them goes back on the stack.
    stack.push(draw.which, draw.copies)
    popularity.push_span(edit stack, spans[draw.kind])
  }

  proof unfold Work { cards: pile.cards, state: stack.state() }.all_pushed(popularity.spans)
}

// Runs the steps of `push` backward, and returns the cards in ascending order. If some of the
// `size` cards have already been popped, they're passed as `found`.
pub simd fn pop(
  edit stack: Stack,
  popularity: Distribution,
  size: u32,
  found: [u32] = [],
) -> List<u32> {
  require found.size <= size

  spec start = Work { cards: numbers.sorted_copy(found), state: (old stack).state() }

  claim result.size == size
  claim Work { cards: result, state: stack.state() } == start.popped_to(popularity.spans, size)
  claim never panics
  claim terminates

  var cards = List.filled(size, u32(0)), tally = Tally.new()
  cards[..found.size].copy_from(found)
  scans = size - found.size <= max_scanned
  if not scans {
    for i, card in found {
      invariant tally.cards() == found[..i]

      _ = tally.add(card)
    }
  }

  proof ranks.sorted_copy_is_the_sorting(found)
  spec var work = start
  for i in found.size..cards.size {
    invariant cards.size == size and (scans or tally.cards() == cards[..i])
    invariant is_sorting_of(work.cards, cards[..i]) and work.cards.size == i
    invariant work.state == stack.state()
    invariant work.popped_to(popularity.spans, size) == start.popped_to(popularity.spans, size)

    spec earlier = cards[..i]
    card = popularity.pop(edit stack)
    cards[i] = card
    prove cards[..i] == earlier and cards[..i + 1] == earlier + [card]
    run = if scans { scan_for_run(cards[..i], card) } else { tally.add(card) }
    proof ranks.same_run(work.cards, earlier, card)
    which = stack.pop(run.copies)
    stack.push(run.start + which, i + 1)

    proof ranks.sorting_grows(work.cards, earlier, card)

    spec work = work.after_pop(popularity.spans)
  }

  proof { ranks.only_one_sorting(work.cards, cards) }

  numbers.sort_u32s(edit cards)
  cards
}

// With up to this many cards to pop, comparing each with all the others by vector instructions is
// faster than building a tree.
const max_scanned = 256

// Returns what a tally of the `earlier` cards would, if `card` were added to it.
inline fn scan_for_run(earlier: [u32], card: u32) -> Run {
  proved require earlier.size < max_collection_size

  claim result.is_for(card, earlier)

  // A collection's size fits 32 bits, so these never wrap. A guard would stop vectorization.
  var start = u32(0), copies = u32(1)
  for other in earlier {
    start +%= if other < card { 1 } else { 0 }
    copies +%= if other == card { 1 } else { 0 }
  }

  Run { start, copies }
}

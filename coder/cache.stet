// Asks for memory before it's needed, where the processor couldn't guess at it.

// A cache line has 64 bytes, and a card or a stack's word takes 4.
pub const words_per_line = 16

// This covers three lines' worth of cards, which is twice an ordinary collection, even if they
// straddle a fourth line. A loop over all the lines would add a branch that's hard to predict, and
// the processor follows a longer collection by itself.
pub inline fn prefetch_cards(cards: [u32]) {
  cards.prefetch(0)
  cards.prefetch(words_per_line)
  cards.prefetch(2 * words_per_line)
  cards.prefetch(cards.size - 1)
}

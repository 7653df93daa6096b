// Codes the quantities of a collection's entries. They go in ascending order of card, which the
// decoder knows once it has the cards, so nothing is spent on saying which quantity is whose.
import ./ans { Stack }
import ./distribution { Distribution }
import ../reference/ownership { Entry }

pub fn push(edit stack: Stack, likelihood: Distribution, entries: [Entry]) {
  for entry in reverse entries { likelihood.push(edit stack, entry.quantity) }
}

// Returns an entry for each of the cards.
pub fn pop(edit stack: Stack, likelihood: Distribution, cards: [u32]) -> List<Entry> {
  var entries = List<Entry>()
  entries.reserve_exact(cards.size)
  for card in cards {
    entries.push(Entry { card, quantity: likelihood.pop(edit stack) })
  }

  entries
}

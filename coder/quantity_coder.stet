// Codes the quantities of a collection's entries. They go in ascending order of card, which the
// decoder knows once it has the cards, so nothing is spent on saying which quantity is whose.
import ./ans { Stack }
import ./distribution { Distribution }
import ../reference/entry_stack { Popped, top_quantities, with_quantities }
import ../reference/ownership { Entry }

pub fn push(edit stack: Stack, likelihood: Distribution, entries: [Entry]) {
  spec before = (old stack).state()

  claim stack.state() == with_quantities(likelihood.spans, before, entries)
  claim never panics

  for i, entry in reverse entries {
    invariant stack.state() == with_quantities(likelihood.spans, before, entries[i..])

    likelihood.push(edit stack, entry.quantity)
  }
}

// Returns an entry for each of the cards.
pub fn pop(edit stack: Stack, likelihood: Distribution, cards: [u32]) -> List<Entry> {
  spec before = (old stack).state()

  claim Popped { entries: result, state: stack.state() }
    == top_quantities(likelihood.spans, before, cards)
  claim never panics

  var entries = List<Entry>()
  entries.reserve_exact(cards.size)
  for i, card in cards {
    invariant Popped { entries, state: stack.state() }
      == top_quantities(likelihood.spans, before, cards[..i])

    entries.push(Entry { card, quantity: likelihood.pop(edit stack) })
  }

  entries
}

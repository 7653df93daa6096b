// What a collection's entries say that its player owns.
import ./limits { max_quantity }

part proofs/ownership

// Some copies of one card.
pub data Entry { card: u32, quantity: u32 }

// How many copies of a card the player owns.
pub spec fn total_of(entries: [Entry], card: u32) -> Int {
  claim result >= 0

  entries.sum(entry => if entry.card == card { entry.quantity } else { 0 })
}

pub spec fn own_the_same(a: [Entry], b: [Entry]) -> Bool {
  every card: u32 { total_of(a, card) == total_of(b, card) }
}

pub spec fn totals_fit(entries: [Entry]) -> Bool {
  every card: u32 { total_of(entries, card) <= max_quantity }
}

// This is the lowest card whose total doesn't fit.
pub spec fn is_lowest_excess(entries: [Entry], card: u32) -> Bool {
  total_of(entries, card) > max_quantity
    and every lower: u32 { lower >= card or total_of(entries, lower) <= max_quantity }
}

// There's one entry for each owned card, in ascending order, and no others.
pub spec fn is_canonical(entries: [Entry]) -> Bool {
  opaque

  every j in 0..entries.size {
    entries[j].quantity > 0 and every i in 0..j { entries[i].card < entries[j].card }
  }
}

// The canonical form, found by trying every card there is. It's only used if the totals fit.
pub spec fn canonical(entries: [Entry]) -> [Entry] {
  opaque

  owned_below(entries, 1 << 32)
}

spec fn owned_below(entries: [Entry], limit: Int) -> [Entry] {
  opaque

  decreases max(limit, 0)

  if not (0 < limit <= 1 << 32) { return [] }
  card = u32(limit - 1)
  total = total_of(entries, card)
  lower = owned_below(entries, limit - 1)
  if 0 < total <= max_quantity { lower + [Entry { card, quantity: u32(total) }] } else { lower }
}

pub spec fn each_canonical(collections: [List<Entry>]) -> [List<Entry>] {
  collections.map(entries => canonical(entries))
}

pub spec fn all_totals_fit(collections: [List<Entry>]) -> Bool {
  every entries in collections { totals_fit(entries) }
}

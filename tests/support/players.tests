// Made-up collections, and slow, obvious answers for them.
import cardpack { Card, Entry }
import random

pub const most = u32.max_value()

pub const sample_lists: List<List<Card>> = [
  [7, 7, 20, 3],
  [],
  [7, 3],
  [7, 4_000_000_000],
  [20, 7, 7, 7],
]

pub fn entries_of(pairs: [(Card, u32)]) -> List<Entry> {
  pairs.map(((card, quantity)) => Entry { card, quantity })
}

pub fn sample_entries() -> List<List<Entry>> {
  [
    entries_of([(25, 1), (4, 1), (9, 0), (150, 1), (25, 1)]),
    entries_of([(9, 0)]),
    entries_of([(7, 3)]),
  ]
}

// An entry for each copy.
pub fn singles(cards: [Card]) -> List<Entry> { cards.map(card => Entry { card, quantity: 1 }) }

// Cards and quantities of every magnitude, with some repeats and zeros. Every total fits.
pub fn any_entries(edit rng: random.Rng, size: Size) -> List<Entry> {
  var room = Map<Card, u32>()
  List.filled_by(size, _ => {
    card = Card.wrap(rng.next() >> (28 + rng.below(36)))
    edit left = room.get_or_insert(card, most)
    quantity = min(u32(rng.next() >> (32 + rng.below(32))), left)
    left -= quantity
    Entry { card, quantity }
  })
}

pub fn any_players(edit rng: random.Rng, count: Size) -> List<List<Entry>> {
  List.filled_by(count, _ => any_entries(edit rng, rng.below(1 << rng.below(6))))
}

// Each owned card once, with its total, in ascending order.
pub fn owned(entries: [Entry]) -> List<Entry> {
  var totals = Map<Card, u32>()
  for entry in entries { totals.get_or_insert(entry.card, 0) += entry.quantity }
  totals.retain((_, total) => total > 0)
  totals.keys().sorted().map(card => Entry { card, quantity: totals[card] })
}

pub fn each_sorted(collections: [List<Card>]) -> List<List<Card>> {
  collections.map(collection => collection.sorted())
}

pub fn copies_in(entries: [Entry]) -> List<Card> {
  entries.flat_map(entry => List.filled(entry.quantity, entry.card))
}

// The same holdings, with entries split, shuffled and mixed with empty ones.
pub fn restated(edit rng: random.Rng, entries: [Entry]) -> List<Entry> {
  var others = [Entry { card: Card(rng.below(9)), quantity: 0 }].list()
  for entry in entries {
    share = u32(rng.below(Int(entry.quantity) + 1))
    others.extend(entries_of([(entry.card, share), (entry.card, entry.quantity - share)]))
  }

  rng.shuffle(edit others)
  others
}

// As many copies of card 1 as of card 2. Nearly all that such a list says is its order.
pub fn ones_and_twos(copies: Size) -> List<Card> {
  List.filled(copies, Card(1)) + List.filled(copies, Card(2))
}

// The smallest collection that gets its batch a seed.
pub const mixed_hoard: List<Card> = List.filled_by(1001, i => Card(i % 3))

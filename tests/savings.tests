// No batch is much larger than its ideal, which is what its model would charge for all that it
// holds, in order, less the information in that order. This works the ideal out from the saved
// model, and shares no code with the package.
import cardpack { Card, Entry, Model }
import leb128
import random
import ./support/players { owned, singles }

const max_excess_bytes = 200.0

// How many of the 2^32 slots each known symbol has, and how many are left for the others.
type Prices { slots: Map<Int, Int>, escape_slots: Int }

fn Prices.bits_for(self, symbol: Int) -> F64 {
  if @slots.get(symbol) is some(count) { return 32.0 - F64(count).log2() }
  spelling = 33.0.log2() + F64(max(u64(symbol).bit_width() - 1, 0))
  32.0 - F64(@escape_slots).log2() + spelling
}

// A model with no quantities ends before them, which reads as knowing none.
fn read_prices(body: [u8], edit at: Int) -> Prices {
  var slots = Map<Int, Int>(), symbol = -1
  count = if at < body.size { read_number(body, edit at) } else { 0 }
  for _ in 0..count {
    symbol += 1 + read_number(body, edit at)
    slots[symbol] = read_number(body, edit at)
  }

  Prices { escape_slots: (1 << 32) - slots.values().sum(), slots }
}

fn read_number(body: [u8], edit at: Int) -> Int {
  Int(leb128.read(body, edit at) else panic("the model was cut short"))
}

type PriceList { cards: Prices, sizes: Prices, quantities: Prices }

fn PriceList.of(model: Model) -> PriceList {
  saved = model.to_bytes()
  body = saved[12..saved.size - 4]
  var at = 0
  cards = read_prices(body, edit at)
  sizes = read_prices(body, edit at)
  PriceList { cards, sizes, quantities: read_prices(body, edit at) }
}

// The order of n cards, with c1, c2… copies of each, is worth log2(n! / (c1! c2! …)) bits.
fn PriceList.ideal_bits(self, cards: [Card]) -> F64 {
  var bits = @sizes.bits_for(cards.size), copies = Map<Card, Int>()
  for i, card in cards {
    copies.increment(card)
    bits += @cards.bits_for(card) - (F64(i + 1) / F64(copies[card])).log2()
  }

  bits
}

fn PriceList.ideal_bits_as_entries(self, entries: [Entry]) -> F64 {
  var bits = @ideal_bits(entries.map(entry => entry.card))
  for entry in entries { bits += @quantities.bits_for(entry.quantity) }
  bits
}

// The cards of a game, with the commonest first. Their numbers may rise, fall or be arbitrary.
fn any_catalog(edit rng: random.Rng) -> List<Card> {
  (size, numbering) = (2 + rng.below(1 << rng.below(12)), rng.below(3))
  List.filled_by(size, rank => match numbering {
    0 => Card(rank)
    1 => Card.max_value() - Card(rank)
    else => Card.wrap(rng.next())
  })
}

// The commonest card has a share of its own. The others are drawn, or else dealt evenly.
fn any_cards(edit rng: random.Rng, catalog: [Card], size: Size) -> List<Card> {
  (common, is_even) = (size * rng.below(10) / 10, rng.chance(0.5))
  List.filled_by(size, i => {
    if i < common { return catalog[0] }
    catalog[1 + if is_even { i % (catalog.size - 1) } else { rng.below(catalog.size - 1) }]
  })
}

type Neighbors = own_nothing | own_the_commonest_card | own_a_few | own_hundreds

fn Neighbors.any_one(self, edit rng: random.Rng, catalog: [Card]) -> List<Card> {
  match self {
    :own_nothing => []
    :own_the_commonest_card => [catalog[0]]
    :own_a_few => any_cards(edit rng, catalog, rng.below(30))
    :own_hundreds => any_cards(edit rng, catalog, rng.below(1001))
  }
}

type Place = first | anywhere | last
type Sample = the_batch | the_collector | the_neighbors | nothing

test "a batch takes at most 200 bytes more than its ideal, in either form" (
  seed: u32,
  neighbors: Neighbors,
  place: Place,
  learned_from: Sample,
) {
  set_time_limit(120s)
  var rng = random.new(seed)
  catalog = any_catalog(edit rng)
  collector = any_cards(edit rng, catalog, 500 + rng.below(500 << rng.below(7)))
  others = List.filled_by(rng.below(1 << rng.below(6)), _ => neighbors.any_one(edit rng, catalog))
  var collections = copy others
  position = match place {
    :first => 0
    :anywhere => rng.below(others.size + 1)
    :last => others.size
  }

  collections.insert(position, collector)
  sample: List<List<Card>> = match learned_from {
    :the_batch => collections
    :the_collector => [collector]
    :the_neighbors => others
    :nothing => []
  }

  expect_near_ideal_as_lists(Model.learn(sample), collections)
  expect_near_ideal_as_entries(
    Model.learn_entries(sample.map(entries_for)),
    collections.map(entries_for),
  )
}

fn entries_for(cards: [Card]) -> List<Entry> { owned(singles(cards)) }

fn expect_near_ideal_as_lists(model: Model, collections: [List<Card>]) {
  prices = PriceList.of(model)
  var ideal = 0.0
  for cards in collections { ideal += prices.ideal_bits(cards) / 8.0 }
  batch = model.pack_batch(collections)
  expect F64(batch.size) - ideal <= max_excess_bytes
  expect model.unpack_batch(batch) == collections.map(cards => cards.sorted())
}

fn expect_near_ideal_as_entries(model: Model, collections: [List<Entry>]) {
  prices = PriceList.of(model)
  var ideal = 0.0
  for entries in collections { ideal += prices.ideal_bits_as_entries(entries) / 8.0 }
  expect F64(model.pack_entries_batch(collections).size) - ideal <= max_excess_bytes
}

// Drawn cases seldom have a model that fits this well, which leaves the fewest bits to borrow.
test "so does one collection that's just what its model expects, of any size" {
  set_time_limit(120s)
  (size, kinds) = (each(999, 1000, 1001, 1024, 4096, 30_000), each(1, 2, 3, 4, 256, 1000))
  lowest = each(Card(0), Card.max_value() - 1000)
  cards = List.filled_by(size, i => lowest + Card(i % kinds))
  expect_near_ideal_as_lists(Model.learn([cards]), [cards])
  expect_near_ideal_as_entries(Model.learn_entries([entries_for(cards)]), [entries_for(cards)])
}

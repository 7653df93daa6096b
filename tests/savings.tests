// What packing saves: no batch is much larger than its ideal, and some known ones stay small.
import cardpack { Card, Entry, Model }
import random
import ./support/players {
  each_sorted, entries_of, most, ones_and_twos, owned, sample_entries, singles,
}
import ./support/prices { PriceList }

const max_excess_bytes = 200.0

// The cards of a game, with the commonest first. Their numbers may rise, fall or be arbitrary.
fn any_catalog(edit rng: random.Rng) -> List<Card> {
  (size, numbering) = (2 + rng.below(1 << rng.below(12)), rng.below(3))
  List.filled_by(size, rank => match numbering {
    0 => Card(rank)
    1 => Card.max_value() - Card(rank)
    else => Card.wrap(rng.next())
  })
}

// The commonest card has a share of its own. The others are drawn, or else dealt evenly.
fn any_cards(edit rng: random.Rng, catalog: [Card], size: Size) -> List<Card> {
  (common, is_even) = (size * rng.below(10) / 10, rng.chance(0.5))
  List.filled_by(size, i => {
    if i < common { return catalog[0] }
    catalog[1 + if is_even { i % (catalog.size - 1) } else { rng.below(catalog.size - 1) }]
  })
}

type Neighbors = own_nothing | own_the_commonest_card | own_a_few | own_hundreds

fn Neighbors.any_one(self, edit rng: random.Rng, catalog: [Card]) -> List<Card> {
  match self {
    :own_nothing => []
    :own_the_commonest_card => [catalog[0]]
    :own_a_few => any_cards(edit rng, catalog, rng.below(30))
    :own_hundreds => any_cards(edit rng, catalog, rng.below(1001))
  }
}

type Place = first | anywhere | last
type Sample = the_batch | the_collector | the_neighbors | nothing

test "a batch takes at most 200 bytes more than its ideal, in either form" (
  seed: u32,
  neighbors: Neighbors,
  place: Place,
  learned_from: Sample,
) {
  set_time_limit(120s)
  var rng = random.new(seed)
  catalog = any_catalog(edit rng)
  collector = any_cards(edit rng, catalog, 500 + rng.below(500 << rng.below(7)))
  others = List.filled_by(rng.below(1 << rng.below(6)), _ => neighbors.any_one(edit rng, catalog))
  var collections = copy others
  position = match place {
    :first => 0
    :anywhere => rng.below(others.size + 1)
    :last => others.size
  }

  collections.insert(position, collector)
  sample: List<List<Card>> = match learned_from {
    :the_batch => collections
    :the_collector => [collector]
    :the_neighbors => others
    :nothing => []
  }

  expect_near_ideal_as_lists(Model.learn(sample), collections)
  expect_near_ideal_as_entries(
    Model.learn_entries(sample.map(entries_for)),
    collections.map(entries_for),
  )
}

fn entries_for(cards: [Card]) -> List<Entry> { owned(singles(cards)) }

fn expect_near_ideal_as_lists(model: Model, collections: [List<Card>]) {
  prices = PriceList.of(model)
  var ideal = 0.0
  for cards in collections { ideal += prices.ideal_bits(cards) / 8.0 }
  batch = model.pack_batch(collections)
  expect F64(batch.size) - ideal <= max_excess_bytes
  expect model.unpack_batch(batch) == each_sorted(collections)
}

fn expect_near_ideal_as_entries(model: Model, collections: [List<Entry>]) {
  prices = PriceList.of(model)
  var ideal = 0.0
  for entries in collections { ideal += prices.ideal_bits_as_entries(entries) / 8.0 }
  expect F64(model.pack_entries_batch(collections).size) - ideal <= max_excess_bytes
}

// Drawn cases seldom have a model that fits this well, which leaves the fewest bits to borrow.
test "so does one collection that's just what its model expects, of any size" {
  set_time_limit(120s)
  (size, kinds) = (each(999, 1000, 1001, 1024, 4096, 30_000), each(1, 2, 3, 4, 256, 1000))
  lowest = each(Card(0), Card.max_value() - 1000)
  cards = List.filled_by(size, i => lowest + Card(i % kinds))
  expect_near_ideal_as_lists(Model.learn([cards]), [cards])
  expect_near_ideal_as_entries(Model.learn_entries([entries_for(cards)]), [entries_for(cards)])
}

fn expect_at_most(size: Size, model: Model, collections: [List<Card>]) {
  batch = model.pack_batch(collections)
  expect batch.size <= size
  expect model.unpack_batch(batch) == each_sorted(collections)
}

test "a million cards don't pay for their order, whether they're alone, last or first" {
  set_time_limit(120s)
  (hoard, few) = (ones_and_twos(500_000), [Card(1), 2, 2].list())
  for collections in [[hoard].list(), [few, hoard], [hoard, few]] {
    expect_at_most(210, Model.learn([hoard]), collections)
  }
}

test "nor do they if the players after them own nothing, or only the lowest card" {
  set_time_limit(120s)
  (copies, size) = each((0, 210), (1, 335))
  collections = [ones_and_twos(500_000)] + List.filled(1023, List.filled(copies, Card(1)))
  expect_at_most(size, Model.learn(collections), collections)
}

test "a collector costs as little last among ordinary players as first" {
  set_time_limit(120s)
  collector = List.filled(40_000, Card(0)) + List.filled_by(200 * 300, i => Card(1 + i / 300))
  var collections = List.filled_by(1023, i => {
    List.filled(10, Card(0)) + List.filled_by(14, j => Card(1 + (14 * i + j) % 200))
  })

  collections.insert(each(0, 1023), collector)
  expect_at_most(9720, Model.learn(collections), collections)
}

test "packing many batches, or a gift, gives the same small batch" {
  set_time_limit(120s)
  hoard = ones_and_twos(5000)
  model = Model.learn([hoard])
  expect_at_most(210, model, [hoard])

  batch = model.pack_batch([hoard])
  expect model.pack(List.filled(300, hoard), batch_size: 1) == List.filled(300, batch)
  expect model.give(model.pack_batch([[]]), 0, entries_of([(2, 5000), (1, 5000)])) == batch
}

fn bytes_per_player(collections: [List<Entry>]) -> F64 {
  batches = Model.learn_entries(collections).pack_entries(collections, 1024)
  F64(batches.sum(batch => batch.size)) / F64(collections.size)
}

test "playsets and hoards cost little, and the entries' order costs nothing" {
  var rng = random.new(1), playsets = List<List<Entry>>(), with_hoards = List<List<Entry>>()
  for player in 0..20_480 {
    var cards = List<Card>()
    while cards.size < 9 { _ = cards.push_unique(Card(rng.below(1024))) }
    entries = cards[..8].map(card => Entry { card, quantity: u32(1 + rng.below(4)) })
    playsets.push(entries)
    with_hoards.push(
      if player % 50 == 0 { entries + entries_of([(cards[8], 500)]) } else { entries }
    )
  }

  expect bytes_per_player(playsets) <= 10.3
  expect bytes_per_player(with_hoards) <= 10.4
}

test "billions of copies take a few bytes" {
  model = Model.learn_entries(sample_entries())
  batch = model.pack_entries_batch([entries_of([(0, most), (most, most - 1), (most, 1)])])
  expect batch.size < 150
  expect model.unpack_entries_batch(batch) == [entries_of([(0, most), (most, most)])]
  expect model.unpack_batch(batch) fails :too_large(cardpack.max_collection_size)
}

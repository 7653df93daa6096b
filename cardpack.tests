import random
import ./coder/lane_set { lane_count }
import ./tests/support/players { mixed_hoard, sample_lists }

test "a saved model loads as it was" (collections: List<List<Card>>) {
  model = Model.learn(collections)
  expect Model.from_bytes(model.to_bytes()) == model
}

test "the order of the sample doesn't change the model" (collections: List<List<Card>>) {
  backward = collections.map(collection => collection.reversed()).reversed()
  expect Model.learn(backward).to_bytes() == Model.learn(collections).to_bytes()
}

test "a sample that's counted in parts gives the model that one count would" {
  var rng = random.new(1), cards = Map<u32, Int>(), sizes = Map<u32, Int>()
  collections = List.filled_by(2 * counting.min_part_size + 1, _ => {
    List.filled_by(rng.below(5), _ => Card.wrap(rng.next() >> rng.below(64)))
  })

  for collection in collections {
    sizes.increment(u32(collection.size))
    for card in collection { cards.increment(card) }
  }

  expect Model.learn(collections)
    == Model.of(Distribution.of_counts(cards), Distribution.of_counts(sizes), Distribution.empty())
}

test "so does a sample of entries, in which a card counts once for each player who owns it" {
  var rng = random.new(1), cards = Map<u32, Int>(), sizes = Map<u32, Int>()
  var quantities = Map<u32, Int>()
  collections = List.filled_by(2 * counting.min_part_size + 1, _ => {
    List.filled_by(rng.below(5), _ => {
      Entry { card: Card.wrap(rng.next() >> rng.below(64)), quantity: u32(rng.below(6)) }
    })
  })

  for entries in collections {
    var owned = Map<u32, u32>()
    for entry in entries { owned.get_or_insert(entry.card, 0) += entry.quantity }
    owned.retain((_, quantity) => quantity > 0)
    sizes.increment(u32(owned.size))
    for card, quantity in owned {
      cards.increment(card)
      quantities.increment(quantity)
    }
  }

  expect Model.learn_entries(collections) == Model.of(
    Distribution.of_counts(cards),
    Distribution.of_counts(sizes),
    Distribution.of_counts(quantities),
  )
}

test "a model's fingerprint depends on its cards and on its sizes" {
  fingerprint = Model.learn([[1, 2]]).fingerprint
  expect Model.learn([[1, 3]]).fingerprint != fingerprint
  expect Model.learn([[1], [2]]).fingerprint != fingerprint
}

fn each_sorted(collections: [List<Card>]) -> List<List<Card>> {
  collections.map(collection => collection.sorted())
}

fn expect_round_trip(model: Model, collections: [List<Card>]) {
  expect model.unpack_batch(model.pack_batch(collections)) == each_sorted(collections)
}

test "collections come back under any model" (known: List<List<Card>>, others: List<List<Card>>) {
  expect_round_trip(Model.learn(known), others + known)
}

test "empty and all-duplicate collections come back" {
  duplicates = List.filled(1000, Card(7))
  for model in [
    Model.learn([]),
    Model.learn([[]]),
    Model.learn([duplicates]),
    Model.learn(sample_lists),
  ] {
    expect_round_trip(model, [])
    expect_round_trip(model, [[]])
    expect_round_trip(model, [[], [], []])
    expect_round_trip(model, [duplicates])
    expect_round_trip(model, [[], duplicates, [], [0, 0], [Card.max_value(), Card.max_value()], []])
  }
}

test "shuffling never changes the bytes" (collections: List<List<u8>>, seed: u32) {
  original = collections.map(collection => collection.map(card => Card(card)))
  var shuffled = copy original, rng = random.new(seed)
  for edit collection in shuffled { rng.shuffle(edit collection) }
  model = Model.learn(sample_lists + original.first_items(2))
  expect model.pack_batch(shuffled) == model.pack_batch(original)
}

test "max_items counts collections and cards" {
  model = Model.learn(sample_lists)
  batch = model.pack_batch(sample_lists)
  expect model.unpack_batch(batch, max_items: 5 + 12) == each_sorted(sample_lists)
  expect model.unpack_batch(batch, max_items: 5 + 11) fails :too_large(16)
}

type BatchSize = Int where 1 <= it <= 5

test "each collection is in the batch that its position gives" (
  collections: List<List<Card>>,
  batch_size: BatchSize,
) {
  model = Model.learn(sample_lists)
  batches = model.pack(collections, batch_size)
  expect batches.size == collections.size.ceil_div(batch_size)
  expect model.unpack(batches) == each_sorted(collections)
  for i, collection in collections {
    expect model.unpack_batch(batches[i / batch_size])[i % batch_size] == collection.sorted()
  }
}

test "a batch that's missing, repeated or out of place isn't noticed" {
  collections: List<List<Card>> = [[1], [2], [3]]
  model = Model.learn(collections)
  batches = model.pack(collections, batch_size: 1)
  expect model.unpack([batches[0], batches[2]]) == [[1], [3]]
  expect model.unpack([batches[2], batches[0], batches[0]]) == [[3], [1], [1]]
}

test "unpack names the first batch that's refused" {
  model = Model.learn(sample_lists)
  var batches = model.pack(sample_lists, batch_size: 1)
  expect model.unpack(batches, max_items: 4) fails BadBatch { index: 0, reason: :too_large(4) }
  batches[2].truncate(20)
  batches[4][20] ^= 1
  expect model.unpack(batches) fails BadBatch { index: 2, reason: :truncated }
}

fn unpack_in_lanes(model: Model, batches: [List<u8>]) -> List<List<Card>>? {
  shares.unpack(try model.tables(), batches, 1 << 20)
}

// `unpack` would hide a fault here, by starting again with one batch at a time.
test "good batches are unpacked in lanes" {
  var rng = random.new(1)
  collections = List.filled_by(2000, _ => {
    List.filled_by(rng.below(2 << rng.below(9)), _ => Card(rng.below(1 + rng.below(2000))))
  })

  model = Model.learn(collections[..each(100, 2000)])
  batches = model.pack(collections, batch_size: 10)
  expect unpack_in_lanes(model, batches) == each_sorted(collections)
}

test "a batch of entries may be among enough others for the lanes" {
  collections = sample_lists.repeat(shares.min_batches_for_lanes)
  model = Model.learn(collections)
  var batches = model.pack(collections, batch_size: 5)
  expect model.suits_lanes(batches.size)

  batches.push(model.pack_entries_batch([[Entry { card: 7, quantity: 2 }]]))
  expect model.unpack(batches) == each_sorted(collections) + [[7, 7]]
}

// `unpack` would hide a fault here too.
test "batches with and without a seed are unpacked in lanes together" {
  set_time_limit(120s)
  collections = ([mixed_hoard] + sample_lists).repeat(lane_count)
  model = Model.learn(collections)
  batches = model.pack(collections, batch_size: 3)
  expect batches[0].starts_with("CPB2") and batches[1].starts_with("CPB1")
  expect unpack_in_lanes(model, batches) == each_sorted(collections)
}

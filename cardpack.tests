// These tests need a model's private parts. Those that only use the public calls are in tests/.
import random
import ./coder/lane_set { lane_count }
import ./tests/support/players { each_sorted, mixed_hoard, sample_lists }

test "a sample that's counted in parts gives the model that one count would" {
  var rng = random.new(1), cards = Map<u32, Int>(), sizes = Map<u32, Int>()
  collections = List.filled_by(2 * counting.min_part_size + 1, _ => {
    List.filled_by(rng.below(5), _ => Card.wrap(rng.next() >> rng.below(64)))
  })

  for collection in collections {
    sizes.increment(u32(collection.size))
    for card in collection { cards.increment(card) }
  }

  expect Model.learn(collections)
    == Model.of(Distribution.of_counts(cards), Distribution.of_counts(sizes), Distribution.empty())
}

test "so does a sample of entries, in which a card counts once for each player who owns it" {
  var rng = random.new(1), cards = Map<u32, Int>(), sizes = Map<u32, Int>()
  var quantities = Map<u32, Int>()
  collections = List.filled_by(2 * counting.min_part_size + 1, _ => {
    List.filled_by(rng.below(5), _ => {
      Entry { card: Card.wrap(rng.next() >> rng.below(64)), quantity: u32(rng.below(6)) }
    })
  })

  for entries in collections {
    var owned = Map<u32, u32>()
    for entry in entries { owned.get_or_insert(entry.card, 0) += entry.quantity }
    owned.retain((_, quantity) => quantity > 0)
    sizes.increment(u32(owned.size))
    for card, quantity in owned {
      cards.increment(card)
      quantities.increment(quantity)
    }
  }

  expect Model.learn_entries(collections) == Model.of(
    Distribution.of_counts(cards),
    Distribution.of_counts(sizes),
    Distribution.of_counts(quantities),
  )
}

fn unpack_in_lanes(model: Model, batches: [List<u8>]) -> List<List<Card>>? {
  shares.unpack(try model.tables(), batches, 1 << 20)
}

// `unpack` would hide a fault here, by starting again with one batch at a time.
test "good batches are unpacked in lanes" {
  var rng = random.new(1)
  collections = List.filled_by(2000, _ => {
    List.filled_by(rng.below(2 << rng.below(9)), _ => Card(rng.below(1 + rng.below(2000))))
  })

  model = Model.learn(collections[..each(100, 2000)])
  batches = model.pack(collections, batch_size: 10)
  expect unpack_in_lanes(model, batches) == each_sorted(collections)
}

test "a batch of entries may be among enough others for the lanes" {
  collections = sample_lists.repeat(shares.min_batches_for_lanes)
  model = Model.learn(collections)
  var batches = model.pack(collections, batch_size: 5)
  expect model.suits_lanes(batches.size)

  batches.push(model.pack_entries_batch([[Entry { card: 7, quantity: 2 }]]))
  expect model.unpack(batches) == each_sorted(collections) + [[7, 7]]
}

// `unpack` would hide a fault here too.
test "batches with and without a seed are unpacked in lanes together" {
  set_time_limit(120s)
  collections = ([mixed_hoard] + sample_lists).repeat(lane_count)
  model = Model.learn(collections)
  batches = model.pack(collections, batch_size: 3)
  expect batches[0].starts_with("CPB2") and batches[1].starts_with("CPB1")
  expect unpack_in_lanes(model, batches) == each_sorted(collections)
}

// Packing plain lists, and reading them back as lists.
import cardpack { BadBatch, Card, Model }
import random
import ./support/players { each_sorted, sample_lists }

fn expect_round_trip(model: Model, collections: [List<Card>]) {
  expect model.unpack_batch(model.pack_batch(collections)) == each_sorted(collections)
}

test "collections come back under any model" (known: List<List<Card>>, others: List<List<Card>>) {
  expect_round_trip(Model.learn(known), others + known)
}

test "empty and all-duplicate collections come back" {
  duplicates = List.filled(1000, Card(7))
  for model in [
    Model.learn([]),
    Model.learn([[]]),
    Model.learn([duplicates]),
    Model.learn(sample_lists),
  ] {
    expect_round_trip(model, [])
    expect_round_trip(model, [[]])
    expect_round_trip(model, [[], [], []])
    expect_round_trip(model, [duplicates])
    expect_round_trip(model, [[], duplicates, [], [0, 0], [Card.max_value(), Card.max_value()], []])
  }
}

test "shuffling never changes the bytes" (collections: List<List<u8>>, seed: u32) {
  original = collections.map(collection => collection.map(card => Card(card)))
  var shuffled = copy original, rng = random.new(seed)
  for edit collection in shuffled { rng.shuffle(edit collection) }
  model = Model.learn(sample_lists + original.first_items(2))
  expect model.pack_batch(shuffled) == model.pack_batch(original)
}

test "max_items counts collections and cards" {
  model = Model.learn(sample_lists)
  batch = model.pack_batch(sample_lists)
  expect model.unpack_batch(batch, max_items: 5 + 12) == each_sorted(sample_lists)
  expect model.unpack_batch(batch, max_items: 5 + 11) fails :too_large(16)
}

type BatchSize = Int where 1 <= it <= 5

test "each collection is in the batch that its position gives" (
  collections: List<List<Card>>,
  batch_size: BatchSize,
) {
  model = Model.learn(sample_lists)
  batches = model.pack(collections, batch_size)
  expect batches.size == collections.size.ceil_div(batch_size)
  expect model.unpack(batches) == each_sorted(collections)
  for i, collection in collections {
    expect model.unpack_batch(batches[i / batch_size])[i % batch_size] == collection.sorted()
  }
}

test "a batch that's missing, repeated or out of place isn't noticed" {
  collections: List<List<Card>> = [[1], [2], [3]]
  model = Model.learn(collections)
  batches = model.pack(collections, batch_size: 1)
  expect model.unpack([batches[0], batches[2]]) == [[1], [3]]
  expect model.unpack([batches[2], batches[0], batches[0]]) == [[3], [1], [1]]
}

test "unpack names the first batch that's refused" {
  model = Model.learn(sample_lists)
  var batches = model.pack(sample_lists, batch_size: 1)
  expect model.unpack(batches, max_items: 4) fails BadBatch { index: 0, reason: :too_large(4) }
  batches[2].truncate(20)
  batches[4][20] ^= 1
  expect model.unpack(batches) fails BadBatch { index: 2, reason: :truncated }
}

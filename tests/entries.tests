// Packing entries, and reading them back as entries.
import cardpack { BadBatch, Card, Entry, Model, TooManyCopies }
import random
import ./support/players {
  any_entries, any_players, entries_of, most, owned, restated, sample_entries,
}

fn overfull_sample() -> List<List<Entry>> {
  [
    entries_of([(1, 1)]),
    entries_of([(8, most), (8, 1), (5, 3_000_000_000), (5, 2_000_000_000)]),
    entries_of([(2, most), (2, 1)]),
  ]
}

test "too many copies of a card names the first collection and its lowest card" {
  expected = TooManyCopies { position: 1, card: 5 }
  model = Model.learn_entries(sample_entries())
  expect Model.learn_entries(overfull_sample()) fails expected
  expect model.pack_entries_batch(overfull_sample()) fails expected
  expect model.pack_entries(overfull_sample(), each(1, 2, 1024)) fails expected
}

test "that position is among all the collections, however the work is shared out" {
  collections = (List.filled(30_000, List<Entry>()) + overfull_sample()).repeat(2)
  expected = TooManyCopies { position: 30_001, card: 5 }
  expect Model.learn_entries(collections) fails expected
  expect Model.learn([]).pack_entries(collections) fails expected
}

test "entries come back added up, and other entries for the same cards give the same bytes" {
  model = Model.learn_entries(sample_entries())
  batch = model.pack_entries_batch(sample_entries())
  loaded = Model.from_bytes(model.to_bytes())
  expect loaded.unpack_entries_batch(batch)
    == [entries_of([(4, 1), (25, 2), (150, 1)]), [], entries_of([(7, 3)])]
  expect loaded.unpack_batch(batch) == [[4, 25, 25, 150], [], [7, 7, 7]]

  others = [entries_of([(150, 1), (25, 2), (4, 1)]), [], entries_of([(7, 1), (7, 2)])]
  expect Model.learn_entries(others).to_bytes() == model.to_bytes()
  expect model.pack_entries_batch(others) == batch
}

test "entries come back under any model" (seed: u32, lists: List<List<Card>>) {
  var rng = random.new(seed)
  collections = any_players(edit rng, rng.below(8))
  for model in [Model.learn_entries(collections.first_items(3)), Model.learn(lists)] {
    batch = model.pack_entries_batch(collections)
    expect model.unpack_entries_batch(batch) == collections.map(owned)
  }
}

test "so do collections of more entries than a hand holds" {
  var rng = random.new(1)
  collections = List.filled_by(3, _ => any_entries(edit rng, 900))
  model = Model.learn_entries(collections[..each(0, 1, 3)])
  expect model.unpack_entries_batch(model.pack_entries_batch(collections)) == collections.map(owned)
}

test "the bytes depend only on what each player owns" (seed: u32) {
  var rng = random.new(seed)
  collections = any_players(edit rng, 5)
  model = Model.learn_entries(collections[..2])
  others = collections.map(entries => restated(edit rng, entries))
  expect model.pack_entries_batch(others) == model.pack_entries_batch(collections)
}

test "the calls for many batches do what those for one would" (seed: u32) {
  var rng = random.new(seed)
  collections = any_players(edit rng, rng.below(12))
  model = Model.learn_entries(collections.first_items(4))
  batch_size = if rng.chance(0.1) { 1 << 56 } else { 1 + rng.below(5) }
  batches = model.pack_entries(collections, batch_size)
  expect batches == collections.chunks(batch_size).map(part => model.pack_entries_batch(part))
  expect model.unpack_entries(batches) == collections.map(owned)
}

test "max_items applies to each batch, and the first that's refused is named" {
  model = Model.learn_entries(sample_entries())
  var batches = model.pack_entries(sample_entries().reversed().repeat(2), batch_size: 1)
  expect model.unpack_entries(batches, 4).size == 6
  expect model.unpack(batches, 5).size == 6
  batches[4].truncate(20)
  expect model.unpack_entries(batches, 3) fails BadBatch { index: 2, reason: :too_large(3) }
  expect model.unpack(batches, 4) fails BadBatch { index: 2, reason: :too_large(4) }
}

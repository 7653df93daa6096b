// With enough batches, `pack` and `unpack` work on many at once, by code of their own. These tests
// compare that with taking the batches one at a time.
import cardpack { BadBatch, Card, Model }
import crc
import random
import ./support/players { each_sorted }

const batch_count = 300

// Mostly small, with a few of each size that's handled differently.
fn any_collection(edit rng: random.Rng, kinds: Int) -> List<Card> {
  size = match rng.below(200) {
    0 => 280 + rng.below(20)
    1 => 300 + rng.below(400)
    2..=9 => 30 + rng.below(100)
    else => rng.below(20)
  }

  if rng.chance(0.02) { return List.filled(size, Card(7 * rng.below(kinds))) }
  List.filled_by(size, _ => Card(7 * rng.below(1 + rng.below(kinds))))
}

fn any_collections(seed: Int, count: Size, kinds: Int) -> List<List<Card>> {
  var rng = random.new(seed)
  List.filled_by(count, _ => any_collection(edit rng, kinds))
}

fn expect_like_single_batches(model: Model, collections: [List<Card>], batch_size: Size) {
  batches = collections.chunks(batch_size).map(chunk => model.pack_batch(chunk))
  expect model.pack(collections, batch_size) == batches
  expect model.unpack(batches) == each_sorted(collections)
}

test "many batches, with few or many kinds of card, some of them unknown" {
  set_time_limit(120s)
  kinds = each(1, 5, 300, 20_000)
  collections = any_collections(kinds, 8 * batch_count - 3, kinds)
  sample = collections[..each(0, 40, 2000)]

  // A model that has seen each card twice doesn't expect unknown ones, and uses the lanes anyway.
  expect_like_single_batches(Model.learn(sample.repeat(each(1, 2))), collections, 8)
}

test "many generated batches" (seed: u32, kinds: u16, known: u8) {
  set_time_limit(120s)
  collections = any_collections(seed, 3 * batch_count, 1 + Int(kinds))
  expect_like_single_batches(
    Model.learn(collections[..4 + 3 * Int(known)].repeat(2)),
    collections,
    3,
  )
}

test "many batches, around the largest number of cards that have 16-bit keys" {
  set_time_limit(120s)
  kinds = each(65_535, 65_536)
  catalog = List.filled_by(kinds, i => Card(7 * i))
  var collections = any_collections(6, 4 * batch_count, kinds)
  collections[1] = copy catalog.last_items(20)
  collections[5] = copy catalog.last_items(400)
  expect_like_single_batches(Model.learn([catalog, catalog] + collections), collections, 4)
}

test "many batches of one collection" {
  collections = any_collections(1, batch_count, 300)
  expect_like_single_batches(Model.learn(collections), collections, 1)
}

test "a batch may be of any size, and there may be any number of them" {
  set_time_limit(120s)
  collections = List.filled_by(70_000, i => List.filled(i % 3, Card(i % 5)))
  expect_like_single_batches(Model.learn(collections), collections, each(1, 65_536, 1 << 56))
}

test "many batches that are nearly all empty" {
  var collections = List.filled(20 * batch_count, List<Card>())
  collections[77] = [1, 2, 3]
  expect_like_single_batches(Model.learn(collections), collections, 20)
}

test "many batches, around the size of the largest counting tree" {
  set_time_limit(120s)
  var collections = any_collections(2, 4 * batch_count, 300)
  model = Model.learn(collections)
  collections[1] = List.filled(65_535, Card(7))
  collections[5] = List.filled_by(65_536, i => Card(7 * (i % 3)))
  expect_like_single_batches(model, collections, 4)
}

test "many batches, some with a seed and some without" {
  set_time_limit(120s)
  var rng = random.new(7), collections = any_collections(7, 3 * batch_count, 300)
  model = Model.learn(collections)
  for _ in 0..batch_count {
    kinds = 1 + rng.below(4)
    collections[rng.below(collections.size)] =
      List.filled_by(998 + rng.below(6), _ => Card(7 * rng.below(kinds)))
  }

  expect_like_single_batches(model, collections, 3)
}

fn unpack_one_by_one(model: Model, batches: [List<u8>], max_items: Size) -> List<List<Card>> {
  var collections = List<List<Card>>()
  for index, batch in batches {
    part = model.unpack_batch(batch, max_items) catch reason { fail BadBatch { index, reason } }
    collections.append(part)
  }

  collections
}

test "among many batches, a damaged or forged one has the effect that it would alone" {
  set_time_limit(120s)
  collections = any_collections(3, 4 * batch_count, 300)
  model = Model.learn(collections)
  packed = model.pack(collections, 4)
  var rng = random.new(4)
  for trial in 0..60 {
    var batches = copy packed
    for _ in 0..2 {
      edit batch = batches[rng.below(batch_count)]
      end = batch.size - 4

      // The counts start at byte 20.
      at = if trial % 3 == 0 { 20 + rng.below(2) } else { rng.below(end) }
      batch[at] ^= u8(1) << rng.below(8)
      if trial % 2 == 0 { batch.store_le32(end, crc.crc32c(0, batch[..end])) }
    }

    expected = unpack_one_by_one(model, batches, 5000) catch refused {
      expect model.unpack(batches, 5000) fails refused
      continue
    }

    expect model.unpack(batches, 5000) == expected
  }
}

test "among many batches, max_items still applies to each" {
  collections = any_collections(5, 4 * batch_count, 300)
  model = Model.learn(collections)
  batches = model.pack(collections, 4)
  items = collections.chunks(4).map(chunk => 4 + chunk.sum(cards => cards.size))
  most = items.max() else panic("no batches")
  index = items.find(most) else panic("no batches")
  expect model.unpack(batches, most).size == collections.size
  expect model.unpack(batches, most - 1) fails BadBatch { index, reason: :too_large(most - 1) }
}

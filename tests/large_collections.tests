// A large collection gets its whole saving, wherever it stands in its batch.
import cardpack { Card, Model }
import ./support/players { entries_of, ones_and_twos }

fn expect_at_most(size: Size, model: Model, collections: [List<Card>]) {
  batch = model.pack_batch(collections)
  expect batch.size <= size
  expect model.unpack_batch(batch) == collections.map(cards => cards.sorted())
}

test "a million cards don't pay for their order, whether they're alone, last or first" {
  set_time_limit(120s)
  (hoard, few) = (ones_and_twos(500_000), [Card(1), 2, 2].list())
  for collections in [[hoard].list(), [few, hoard], [hoard, few]] {
    expect_at_most(210, Model.learn([hoard]), collections)
  }
}

test "nor do they if the players after them own nothing, or only the lowest card" {
  set_time_limit(120s)
  (copies, size) = each((0, 210), (1, 335))
  collections = [ones_and_twos(500_000)] + List.filled(1023, List.filled(copies, Card(1)))
  expect_at_most(size, Model.learn(collections), collections)
}

test "a collector costs as little last among ordinary players as first" {
  set_time_limit(120s)
  collector = List.filled(40_000, Card(0)) + List.filled_by(200 * 300, i => Card(1 + i / 300))
  var collections = List.filled_by(1023, i => {
    List.filled(10, Card(0)) + List.filled_by(14, j => Card(1 + (14 * i + j) % 200))
  })

  collections.insert(each(0, 1023), collector)
  expect_at_most(9720, Model.learn(collections), collections)
}

test "packing many batches, or a gift, gives the same small batch" {
  set_time_limit(120s)
  hoard = ones_and_twos(5000)
  model = Model.learn([hoard])
  expect_at_most(210, model, [hoard])

  batch = model.pack_batch([hoard])
  expect model.pack(List.filled(300, hoard), batch_size: 1) == List.filled(300, batch)
  expect model.give(model.pack_batch([[]]), 0, entries_of([(2, 5000), (1, 5000)])) == batch
}

// Batches and saved models that were cut short, changed, or given to the wrong reader.
import cardpack { BadBatch, Model, Refusal, max_collection_size }
import ./support/bytes { flipped }
import ./support/players { entries_of, ones_and_twos, sample_entries, sample_lists }

// Cuts the bytes at every length, adds to them, and flips each of their bits.
fn expect_damage_refused(whole: [u8], refusal_for: fn([u8]) -> Refusal?) {
  for size in 0..whole.size { expect refusal_for(whole[..size]) == :truncated }
  expect refusal_for(whole + [0]) == :damaged
  for bit in 0..8 * whole.size {
    changed = flipped(whole, bit)
    expect refusal_for(changed) == match bit / 8 {
      0..=3 => :wrong_format
      4..=11 if changed[bit / 8] > whole[bit / 8] => :truncated
      else => :damaged
    }
  }
}

// Returns the reason that both readers and a gift of nothing all give.
fn refusal_of(model: Model, batch: [u8], max_items: Size = Size.largest()) -> Refusal? {
  _ = model.unpack_entries_batch(batch, max_items) catch reason {
    expect model.unpack_batch(batch, max_items) fails reason
    expect model.give(batch, 0, [], max_items) fails :refused(reason)
    return reason
  }

  none
}

fn refusal_of_model(saved: [u8]) -> Refusal? {
  _ = Model.from_bytes(saved) catch reason { return reason }
  none
}

test "a batch that's cut anywhere, or has any bit flipped, is refused" {
  model = Model.learn(sample_lists)
  expect_damage_refused(model.pack_batch(sample_lists), batch => refusal_of(model, batch))
}

test "either reader refuses a batch of entries that's cut, extended or has any bit flipped" {
  collections = [entries_of([(4, 2), (600, 500)]), []]
  model = Model.learn_entries(collections)
  expect_damage_refused(model.pack_entries_batch(collections), batch => refusal_of(model, batch))
}

test "every call refuses a batch with a seed for the same reason" {
  hoard = ones_and_twos(5000)
  model = Model.learn([hoard])
  batch = model.pack_batch([hoard])
  expect batch.size == 55
  expect_damage_refused(batch, damaged => refusal_of(model, damaged))
  expect refusal_of(model, concat(["CPB1", batch[4..]])) == :damaged
  expect refusal_of(model, concat(["CPB3", batch[4..]])) == :wrong_format
  expect refusal_of(model, batch, 10_000) == :too_large(10_000)

  expect model.unpack_batch(batch, 10_001) == [hoard]
  expect model.unpack_entries_batch(batch, 10_001) == [entries_of([(1, 5000), (2, 5000)])]
  expect model.give(batch, 0, [], 10_001) == batch
}

test "a saved model that's cut or damaged is refused" {
  expect_damage_refused(Model.learn(sample_lists).to_bytes(), refusal_of_model)
}

test "so is one that was learned from entries" {
  saved = Model.learn_entries(sample_entries()).to_bytes()
  expect_damage_refused(saved, refusal_of_model)
  expect Model.from_bytes(concat(["CPM1", saved[4..]])) fails :damaged
}

test "a byte after the end of either kind of saved model is damage" {
  of_entries = Model.learn_entries([entries_of([(2, 3), (9, 1)])])
  for model in [Model.learn([ones_and_twos(5000)]), of_entries] {
    expect Model.from_bytes(model.to_bytes() + [0]) fails :damaged
  }
}

test "a batch isn't unpacked with another model, or mistaken for one" {
  model = Model.learn(sample_lists)
  batch = model.pack_batch(sample_lists)
  expect Model.learn(sample_lists[1..]).unpack_batch(batch) fails :wrong_model(model.fingerprint)
  expect Model.from_bytes(batch) fails :wrong_format
  expect model.unpack_batch(model.to_bytes()) fails :wrong_format
}

test "a batch isn't mistaken for the other kind, or for a model" {
  model = Model.learn_entries([entries_of([(4, 2)])])
  batch = model.pack_entries_batch([])
  expect refusal_of(model, concat(["CPB1", batch[4..]])) == :damaged
  expect refusal_of(model, concat(["CPE1", model.pack_batch([])[4..]])) == :damaged
  expect refusal_of(model, model.to_bytes()) == :wrong_format
  expect refusal_of(Model.learn([[4]]), batch) == :wrong_model(model.fingerprint)
  expect Model.from_bytes(batch) fails :wrong_format
}

test "models that differ only in their quantities refuse each other's batches" {
  (singles, playsets) = (entries_of([(7, 1), (8, 1)]), entries_of([(7, 4), (8, 4)]))
  (own, others) = each((singles, playsets), (playsets, singles))
  packer = Model.learn_entries(List.filled(1000, own))
  reader = Model.learn_entries(List.filled(1000, others))
  batch = packer.pack_entries_batch([own])
  expect reader.unpack_entries_batch(batch) fails :wrong_model(packer.fingerprint)
}

test "a refusal has a message" {
  expect "{BadBatch { index: 2, reason: :wrong_model(0xbeef) }}"
    == "batch 2: the batch needs the model whose fingerprint is 000000000000beef"
  expect "{Refusal.too_large(3)}" == "the batch has more collections and cards than max_items (3)"
  expect "{Refusal.too_large(max_collection_size)}".contains("more copies than a list may have")
}

// Bytes that each version of the package has written, from the oldest on. Users have such bytes in
// storage, so if a test here fails, the change needs a new tag, and a reader for the old one.
import cardpack { BadBatch, Card, Model }
import codec
import ./support/players { copies_in, entries_of, most, ones_and_twos }

fn bytes_of(hex: Str) -> List<u8> { codec.from_hex(hex) else panic("not hex") }

// The first version wrote these.
const stored_model = "43504d3130000000000000000403a492c9a40203feffffff070ca492c9a402eb"
  + "cfacf30e92c9a492010300a592c9a40201c9a492c90401c9a492c904b4d54504"

const stored_batch = "435042314200000000000000a368948ff3d51e7a0553847d1f70cf020000803a"
  + "32e1cea8eaf24e7262f6c9d58e176cc9a5fd8be7fef8c3b8d23a5dcabce54d69"
  + "d74479d68d081b4e1b4b293efdb46c385e72"

test "what was stored still unpacks, and packs to the same bytes" {
  collections: List<List<Card>> = [
    [3, 7, 7, 20],
    [],
    [7, 7, 7, 7, 7],
    [0, 3, 99, 4_000_000_000],
    List.filled_by(70, i => Card(i % 9)).sorted(),
  ]

  model = Model.from_bytes(bytes_of(stored_model))
  batch = bytes_of(stored_batch)
  expect model.unpack_batch(batch) == collections
  expect model.pack_batch(collections) == batch
}

// The last version without entries wrote these, for the lists [25, 4, 25] and [].
const list_model =
  "43504d311a000000000000000204b3e6cc990314e6cc99b3060200b3e6cc9903" + "02b3e6cc99030448e69b"

const list_batch = "435042311200000000000000d4c9dc6228404f14020333333333020000002cb8af04"

test "a stored model packs entries, and one call reads its old and new batches" {
  model = Model.from_bytes(bytes_of(list_model))
  expect model.to_bytes() == bytes_of(list_model)

  collections = [entries_of([(4, 1), (25, 2)]), [], entries_of([(4, 2), (600, 500)])]
  pairs = each(1, 150)
  var batches = [bytes_of(list_batch), model.pack_entries_batch(collections[2..])].repeat(pairs)
  expect model.unpack_entries(batches) == collections.repeat(pairs)
  expect model.unpack(batches) == collections.map(copies_in).repeat(pairs)

  _ = batches[1].pop()
  expect model.unpack_entries(batches) fails BadBatch { index: 1, reason: :truncated }
  expect model.unpack(batches) fails BadBatch { index: 1, reason: :truncated }
}

// The first version with entries wrote these.
const entries_model = "43504d323f0000000000000004049c8ec7e301029c8ec7e30111b89c8ec7037c"
  + "9c8ec7e3010300a592c9a40201a592c9a40200a592c9a4020301c9a492c90400"
  + "c9a492c90400a592c9a402c65c6def"

const entries_batch =
  "435045311a00000000000000d1e0fea9844423b804071ef261a6d910a665cfdb" + "debbb881676dc9b2ddbc"

test "stored entries still unpack, and pack to the same bytes" {
  collections = [
    entries_of([(4, 1), (25, 2), (150, 1)]),
    [],
    entries_of([(7, 3), (25, 2)]),
    entries_of([(0, 500), (most, most)]),
  ]

  model = Model.from_bytes(bytes_of(entries_model))
  expect model.unpack_entries_batch(bytes_of(entries_batch)) == collections
  expect model.pack_entries_batch(collections) == bytes_of(entries_batch)
}

// The last version without a seed wrote these, for 5,000 copies each of cards 1 and 2.
const hoard_model =
  "43504d3115000000000000000201b8f2f2ff0700b8f2f2ff0701904ed5aad5aa" + "05060d0771"

const unseeded_hoard = "[REDACTED]"
  + "a8d9de7dbc81c68fe04e8d41113fde102a8dbb8e4286e916bb0d9ca760f7cd98"
  + "49fcb2e45faad7de97abe9ee3822d313f141acd17bf0e7049a21c3f3dac0ca0b"
  + "6d56f94fb883a416a79fc4070eadd72ba5e39ef2d1dddfa50f71bbb1eeb88b25"
  + "948aafd919339f40b783b43295bec24c1b778a83e75cef6644f1f1b18f328508"
  + "4d0ad07a398dc69ee07fe46b83d996b16e0bf0e00752c60c2962c861b4e5f6c4"
  + "e4949197c6db937e6033c3d6b9fb9261a2fbd5290b9886ff4d4cf7a5f112d26c"
  + "622a85a5b3c4b858bdf5c7bc9761e02e25368f66ae2fd8629b61e69d1c90ddf7"
  + "019ce8fa55468983bb94ffab5f6daf70a5efedb42413d4cc891a98dc47e6b7e1"
  + "297ef38a8758f3906c639d57a370ada7a634e21d9c30b1145a6eeed2a0ffa420"
  + "65bcf50a5b49c19382929b94e370a64dcf05daeaf22d9a753ffab84499a9fa28"
  + "9562a3bf46c3dec67b04d806350c861cad51da9b1f9abf45c299f1d0439ac72c"
  + "d333c16e46a2a8357910fe1389d7cb7e0eb88a5523a5e8d94ab0f531d8dace31"
  + "0ca0cd8b2571a63f2595ddb1718ef87d0c07e3cd791acbda6a80f4c1b147c685"
  + "8b34a5f6a188e5e32995a6dcfea1a049889cc9ac95f1eb7f4cf9af70489abda0"
  + "92b1b3d5184afe6192fed97d9b8d8d05892cdd8ac4869301cf4ef2b79fc4cc87"
  + "7092b6534683dfc1ae81ab3cea409129f801943cb304bf0dd58df441eaf7ea05"
  + "678ea8d048fc905468c0ab22cead8380f827aa830e81ff023e9fd1603f44b82d"
  + "457fa7a202ffa2471a37867fa727937e73ffef19f158bdfb33c69c91064baf93"
  + "b176c5960f2e8b01ac1cb4dc0c54f5c33d7ce1b70f42bd4f1c0996bb8efbd9a1"
  + "b633b58531b8eb685ef5a220f6b447cf1697eb"

// The first version with one wrote this.
const seeded_hoard = "[REDACTED]"
  + "62c6c4d11cdc80084e0229d4b2c1ff2e96b841cc75a127"

test "a large collection that was stored without a seed still unpacks, in either form" {
  set_time_limit(120s)
  (model, hoard) = (Model.from_bytes(bytes_of(hoard_model)), ones_and_twos(5000))
  expect Model.learn([hoard]).to_bytes() == bytes_of(hoard_model)

  pairs = each(1, 150)
  batches = [bytes_of(unseeded_hoard), bytes_of(seeded_hoard)].repeat(pairs)
  expect model.unpack(batches) == List.filled(2 * pairs, hoard)
  expect model.unpack_entries(batches) == List.filled(2 * pairs, entries_of([(1, 5000), (2, 5000)]))
}

test "packing it again, or a gift of nothing, gives it a seed" {
  model = Model.from_bytes(bytes_of(hoard_model))
  expect model.pack_batch([ones_and_twos(5000)]) == bytes_of(seeded_hoard)
  expect model.give(bytes_of(each(unseeded_hoard, seeded_hoard)), 0, []) == bytes_of(seeded_hoard)
}

// The last version without a seed wrote this, for 500 copies of each.
const thousand_cards = "435042314f000000000000003080dd688c0b788501e80746f7bbe0bd3c270019"
  + "52678219dde5fa0f9ab2aa2f2c3b9e57836f8d991177991530909eef039c8aae"
  + "8954d5028d10e3e5afb4abda09f2991411f7a0641b998995b27a3ad4575120"

test "a collection of 1,000 cards keeps its bytes" {
  collections = [ones_and_twos(500)]
  model = Model.learn(collections)
  expect model.pack_batch(collections) == bytes_of(thousand_cards)
  expect model.unpack_batch(bytes_of(thousand_cards)) == collections
}

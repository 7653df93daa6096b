// Bytes that version 1 of the format wrote. Users have such bytes in storage, so if this test
// fails, the change needs a new tag, and a reader for the old one.
import cardpack { BadBatch, Card, Model }
import codec
import ./players { copies_in, entries_of, most }

const stored_model = "43504d3130000000000000000403a492c9a40203feffffff070ca492c9a402eb"
  + "cfacf30e92c9a492010300a592c9a40201c9a492c90401c9a492c904b4d54504"

const stored_batch = "435042314200000000000000a368948ff3d51e7a0553847d1f70cf020000803a"
  + "32e1cea8eaf24e7262f6c9d58e176cc9a5fd8be7fef8c3b8d23a5dcabce54d69"
  + "d74479d68d081b4e1b4b293efdb46c385e72"

test "what was stored still unpacks, and packs to the same bytes" {
  collections: List<List<Card>> = [
    [3, 7, 7, 20],
    [],
    [7, 7, 7, 7, 7],
    [0, 3, 99, 4_000_000_000],
    List.filled_by(70, i => Card(i % 9)).sorted(),
  ]

  model = Model.from_bytes(codec.from_hex(stored_model) else panic("not hex"))
  batch = codec.from_hex(stored_batch) else panic("not hex")
  expect model.unpack_batch(batch) == collections
  expect model.pack_batch(collections) == batch
}

fn bytes_of(hex: Str) -> List<u8> { codec.from_hex(hex) else panic("not hex") }

// The last version without entries wrote these, for the lists [25, 4, 25] and [].
const list_model =
  "43504d311a000000000000000204b3e6cc990314e6cc99b3060200b3e6cc9903" + "02b3e6cc99030448e69b"

const list_batch = "435042311200000000000000d4c9dc6228404f14020333333333020000002cb8af04"

test "a stored model packs entries, and one call reads its old and new batches" {
  model = Model.from_bytes(bytes_of(list_model))
  expect model.to_bytes() == bytes_of(list_model)

  collections = [entries_of([(4, 1), (25, 2)]), [], entries_of([(4, 2), (600, 500)])]
  pairs = each(1, 150)
  var batches = [bytes_of(list_batch), model.pack_entries_batch(collections[2..])].repeat(pairs)
  expect model.unpack_entries(batches) == collections.repeat(pairs)
  expect model.unpack(batches) == collections.map(copies_in).repeat(pairs)

  _ = batches[1].pop()
  expect model.unpack_entries(batches) fails BadBatch { index: 1, reason: :truncated }
  expect model.unpack(batches) fails BadBatch { index: 1, reason: :truncated }
}

// The first version with entries wrote these.
const entries_model = "43504d323f0000000000000004049c8ec7e301029c8ec7e30111b89c8ec7037c"
  + "9c8ec7e3010300a592c9a40201a592c9a40200a592c9a4020301c9a492c90400"
  + "c9a492c90400a592c9a402c65c6def"

const entries_batch =
  "435045311a00000000000000d1e0fea9844423b804071ef261a6d910a665cfdb" + "debbb881676dc9b2ddbc"

test "stored entries still unpack, and pack to the same bytes" {
  collections = [
    entries_of([(4, 1), (25, 2), (150, 1)]),
    [],
    entries_of([(7, 3), (25, 2)]),
    entries_of([(0, 500), (most, most)]),
  ]

  model = Model.from_bytes(bytes_of(entries_model))
  expect model.unpack_entries_batch(bytes_of(entries_batch)) == collections
  expect model.pack_entries_batch(collections) == bytes_of(entries_batch)
}

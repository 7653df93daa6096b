// Bytes that version 1 of the format wrote. Users have such bytes in storage, so if this test
// fails, the change needs a new tag, and a reader for the old one.
import cardpack { Card, Model }
import codec

const stored_model = "43504d3130000000000000000403a492c9a40203feffffff070ca492c9a402eb"
  + "cfacf30e92c9a492010300a592c9a40201c9a492c90401c9a492c904b4d54504"

const stored_batch = "435042314200000000000000a368948ff3d51e7a0553847d1f70cf020000803a"
  + "32e1cea8eaf24e7262f6c9d58e176cc9a5fd8be7fef8c3b8d23a5dcabce54d69"
  + "d74479d68d081b4e1b4b293efdb46c385e72"

test "what was stored still unpacks, and packs to the same bytes" {
  collections: List<List<Card>> = [
    [3, 7, 7, 20],
    [],
    [7, 7, 7, 7, 7],
    [0, 3, 99, 4_000_000_000],
    List.filled_by(70, i => Card(i % 9)).sorted(),
  ]

  model = Model.from_bytes(codec.from_hex(stored_model) else panic("not hex"))
  batch = codec.from_hex(stored_batch) else panic("not hex")
  expect model.unpack_batch(batch) == collections
  expect model.pack_batch(collections) == batch
}

// A batch's counts decide how much memory is set aside. A batch that can be refused without being
// decoded must get none, or the caller could run out of memory before it gets the refusal.
import cardpack { BadBatch, Card, Model }
import ./support/bytes { flipped }
import ./support/memory { within_megabytes }

const batch_count = 4000

// It doesn't expect unknown cards, so `unpack` uses the lanes.
fn model_of(card: Card) -> Model { Model.learn([[], List.filled(1000, card)]) }

// Room for 1,024 collections from each batch would take 98 MB.
fn unpack_in_4_mb(model: Model, batches: [List<u8>], max_items: Size) {
  _ = within_megabytes(4, () => model.unpack(batches, max_items))
}

test "junk is refused in little memory" {
  // Where a batch has its number of collections, this has 1,024.
  junk = concat([List.filled(20, u8(0)), [0x80, 8, 0, 0, 0, 0, 0]])
  expect unpack_in_4_mb(model_of(1), List.filled(batch_count, junk), 100_000) fails BadBatch {
    index: 0,
    reason: :wrong_format,
  }
}

type Fault = cut_by(u8) | bit_flipped(u16) | byte_added(u8) | other_model | over_limit_by(u8)

test "batches that are damaged, another model's or too large are refused in little memory" (
  fault: Fault,
) {
  var collections = List.filled(1023, List<Card>())
  collections.push(List.filled(1000, Card(1)))
  var model = model_of(1), max_items: Size = 1024 + 1000
  var batch = model.pack_batch(collections)
  match fault {
    :cut_by(count) => batch.truncate(batch.size - 1 - count % batch.size)
    :bit_flipped(bit) => batch = flipped(batch, bit % (8 * batch.size))
    :byte_added(byte) => batch.push(byte)
    :other_model => model = model_of(2)
    :over_limit_by(count) => max_items -= 1 + Int(count)
  }

  expect unpack_in_4_mb(model, List.filled(batch_count, batch), max_items) fails BadBatch {
    index: 0,
    ..,
  }
}

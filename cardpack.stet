// Packs trading-card collections without paying for the order of their cards.

pub module

import xxh
import ./coder/distribution { Distribution }
import ./format/envelope
import ./format/refusal

// Any number can name a card, and the numbers needn't be close together.
pub type Card = u32

// Why a batch or a saved model can't be read.
pub type Refusal = refusal.Refusal

// The most cards that one collection can have, counting duplicates.
pub const max_collection_size = 0xffff_ffff

// How popular each card is, and how common each size of collection is. Any model can pack any
// collection, and a good one makes it smaller. A batch can only be unpacked with the model that
// packed it, so keep each model for as long as its batches.
pub type Model {
  cards: Distribution,
  sizes: Distribution,
  // A hash of the model, which a batch records. Use it to name a saved model.
  pub readonly fingerprint: u64,
}

// Counts the cards in some typical collections. Their order makes no difference.
pub fn Model.learn(sample: [List<Card>]) -> Model {
  require sample.all(collection => collection.size <= max_collection_size)

  var card_counts = Map<u32, Int>(), size_counts = Map<u32, Int>()
  for collection in sample {
    size_counts.increment(u32(collection.size))
    for card in collection { card_counts.increment(card) }
  }

  Model.of(Distribution.of_counts(card_counts), Distribution.of_counts(size_counts))
}

fn Model.of(take cards: Distribution, take sizes: Distribution) -> Model {
  fingerprint = xxh.xxh64(model_body(cards, sizes))
  Model { cards, sizes, fingerprint }
}

const model_tag = "CPM1".bytes.load_le32(0)

// Returns the bytes to store, for `Model.from_bytes`.
pub fn Model.to_bytes(self) -> List<u8> { envelope.seal(model_tag, model_body(@cards, @sizes)) }

fn model_body(cards: Distribution, sizes: Distribution) -> List<u8> {
  var body = List<u8>()
  cards.write(edit body)
  sizes.write(edit body)
  body
}

pub fn Model.from_bytes(bytes: [u8]) -> Model fails Refusal {
  claim if succeeds { envelope.is_sealed(bytes, model_tag) }

  body = envelope.open(model_tag, bytes)
  var at = 0
  cards = Distribution.read(body, edit at) else fail :malformed
  sizes = Distribution.read(body, edit at) else fail :malformed
  if at != body.size { fail :malformed }
  Model.of(cards, sizes)
}

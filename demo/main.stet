// Packs a small game's collections, and reads one player's back as a server would.
import cardpack { Card, Model }
import random

// Card 0 is the most common, and card 499 the rarest.
fn open_booster(edit rng: random.Rng) -> List<Card> {
  List.filled_by(12, _ => Card(rng.below(1 + rng.below(500))))
}

fn main() {
  var rng = random.new(1)
  collections = List.filled_by(5000, _ => open_booster(edit rng) + open_booster(edit rng))

  // Store the model once, beside the batches.
  model = Model.learn(collections[..1000])
  saved_model = model.to_bytes()
  var batches = model.pack(collections)

  card_count = collections.sum(collection => collection.size)
  packed_size = batches.sum(batch => batch.size)
  bits_per_card = 8.0 * F64(packed_size) / F64(card_count)
  Console.print(
    "{card_count} cards in {batches.size} batches: {bits_per_card.to_fixed(1)} bits each"
  )

  // To read one player's cards, only that player's batch has to be unpacked.
  loaded = Model.from_bytes(saved_model)
  player = 4321
  neighbors = loaded.unpack_batch(batches[player / cardpack.default_batch_size])
  cards = neighbors[player % cardpack.default_batch_size]
  Console.print("player {player} had {collections[player]}")
  Console.print("and gets back {cards}")

  batches[2][100] ^= 1
  _ = loaded.unpack(batches) catch e { Console.print("after a bit is flipped, {e}") }
}

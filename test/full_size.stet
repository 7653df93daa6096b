// Runs the package on as much data as the spec speaks of, and prints the times and the sizes.
import cardpack { Card, Model }
import parallel
import random
import ./support/trial { check, made_up_card, player_count, print_megabytes, timed }

const huge_size = 5_000_000

// Sizes average 24, with a long tail. A few players have no cards, and a few hoard just one.
fn made_up_collection(edit rng: random.Rng) -> List<Card> {
  size = (-24.5 * (1.0 - rng.float()).ln()).to_int() else panic("finite")
  if rng.chance(0.01) { return List.filled(size, made_up_card(edit rng)) }
  List.filled_by(size, _ => made_up_card(edit rng))
}

// The fewest bits in which any coder could list these symbols in order, knowing only their counts.
fn entropy_bits(counts: Map<Int, Int>) -> F64 {
  total = F64(counts.values().sum())
  var bits = 0.0
  for _, count in counts { bits += F64(count) * (total / F64(count)).log2() }
  bits
}

fn ordered_bits(collections: [List<Card>]) -> F64 {
  var cards = Map<Int, Int>(), sizes = Map<Int, Int>()
  for collection in collections {
    sizes.increment(collection.size)
    for card in collection { cards.increment(card) }
  }

  entropy_bits(cards) + entropy_bits(sizes)
}

// log2(n! / (c1! c2! …)), for n cards with c1, c2… copies of each.
fn order_bits(sorted_cards: [Card]) -> F64 {
  var bits = 0.0, copies = 0
  for i, card in sorted_cards {
    copies = if i > 0 and card == sorted_cards[i - 1] { copies + 1 } else { 1 }
    bits += (F64(i + 1) / F64(copies)).log2()
  }

  bits
}

fn many_collections(edit rng: random.Rng) {
  collections = List.filled_by(player_count, _ => made_up_collection(edit rng))
  card_count = collections.sum(collection => collection.size)
  Console.print("{player_count.with_commas()} collections, {card_count.with_commas()} cards")

  model = timed("learn", () => Model.learn(collections))
  batches = timed("pack", () => model.pack(collections))
  unpacked = timed("unpack", () => model.unpack(batches))
  check(unpacked == collections.map(collection => collection.sorted()), "the cards changed")
  check(model.pack(unpacked) == batches, "the order of the cards changed the bytes")

  // `pack` and `unpack` have code of their own for this many batches.
  chunks = unpacked.chunks(cardpack.default_batch_size).list()
  check(parallel.map(chunks, chunk => model.pack_batch(chunk)) == batches, "pack_batch disagrees")
  agrees = parallel.filled_by(batches.size, i => model.unpack_batch(batches[i]) == chunks[i])
  check(not agrees.has(false), "unpack_batch disagrees")

  var in_order = 0.0
  for collection in unpacked { in_order += order_bits(collection) }
  ordered = ordered_bits(collections)
  packed = 8.0 * F64(batches.sum(batch => batch.size))
  print_megabytes("ideal ordered coder", ordered)
  print_megabytes("packed", packed)
  print_megabytes("saved", ordered - packed)
  print_megabytes("information in order", in_order)
  print_megabytes("model", 8.0 * F64(model.to_bytes().size))
  check(ordered - packed > 0.995 * in_order, "less than 99.5% of the order's bits were saved")
  a_new_set(model)
}

fn one_huge_collection(name: Str, cards: List<Card>) {
  Console.print("\none collection of {cards.size.with_commas()} {name}")
  collections = [cards]
  model = Model.learn([copy cards.first_items(1000)])
  batch = timed("pack", () => model.pack_batch(collections))
  unpacked = timed("unpack", () => model.unpack_batch(batch))
  check(unpacked == [cards.sorted()], "the cards changed")
}

// Nearly all that this says is its order, and nothing else in its batch has bits to lend.
fn two_cards_in_any_order() {
  Console.print("\none collection of {huge_size.with_commas()} copies of two cards")
  collections = [List.filled_by(huge_size, i => Card(1 + i % 2))]
  model = Model.learn(collections)
  batch = timed("pack", () => model.pack_batch(collections))
  unpacked = timed("unpack", () => model.unpack_batch(batch))
  check(unpacked == [collections[0].sorted()], "the cards changed")
  check(batch.size <= 200, "it paid for its order, and took {batch.size} bytes")
}

// README.md quotes these sizes.
fn a_new_set(old_model: Model) {
  var rng = random.new(1)
  new_cards = List.filled_by(300, _ => Card.wrap(rng.next()))
  players = List.filled_by(1024, _ => List.filled_by(24, _ => new_cards[rng.below(300)]))
  (stale, fresh) = (old_model.pack_batch(players), Model.learn(players).pack_batch(players))
  Console.print("a batch from a new set  {stale.size} bytes, or {fresh.size} with its own model")
}

fn main() {
  var rng = random.new(2027)
  many_collections(edit rng)
  one_huge_collection("made-up cards", List.filled_by(huge_size, _ => made_up_card(edit rng)))
  one_huge_collection("different cards", List.filled_by(huge_size, i => Card(i)))
  one_huge_collection("copies of a card", List.filled(huge_size, Card(7)))
  two_cards_in_any_order()
}

import random
import ./census { hash }
import ./samples

fn Catalog.key_at(self, slot: u32) -> Key? {
  guess = @guess_key_at(slot)
  if @slots[guess].has(slot) { Key(guess) } else { @key_after(guess, slot) }
}

fn expect_both_ends_found(spans: [Span]) {
  catalog = Catalog.of(spans) else panic("no catalog")
  for key, span in spans {
    expect catalog.cards[key] == span.symbol
    expect catalog.key_at(span.start) == Key(key)
    expect catalog.key_at(span.start + (span.size - 1)) == Key(key)
  }

  last = spans[spans.size - 1]
  expect catalog.key_at(last.start + last.size) is none
  expect catalog.key_at(u32.max_value()) is none
}

fn even_spans(count: Size, size: u32) -> List<Span> {
  List.filled_by(count, i => Span { symbol: u32(3 * i), start: u32(i) * size, size })
}

test "both ends of every card's slots lead to its key" (seed: u32, size: u8) {
  var rng = random.new(seed)
  expect_both_ends_found(samples.any_distribution(edit rng, 1 + Int(size)).spans)
}

test "every key can be used, even if all their slots are in a few blocks" {
  expect_both_ends_found(even_spans(no_key, each(1, 0x1_0001)))
}

test "there's no catalog of no cards, or of too many" {
  expect Catalog.of([]) is none
  expect Catalog.of(even_spans(Int(no_key) + 1, 1)) is none
}

test "a card has a key just if it's in the catalog" (seed: u32, size: u8, others: List<u32>) {
  var rng = random.new(seed)
  spans = samples.any_distribution(edit rng, 1 + Int(size)).spans
  catalog = Catalog.of(spans) else panic("no catalog")
  for card in catalog.cards + others {
    expect catalog.key_of(card) == catalog.cards.find(card).map(key => Key(key))
  }
}

test "cards have their keys even if their hashes all want the same place" {
  // Multiplying by this undoes the hash.
  cards = List.filled_by(100, i => u32(i) *% 0x0e8b_2f51).sorted()
  expect cards.all(card => hash(card) < 100)
  spans = List.filled_by(100, key => Span { symbol: cards[key], start: u32(key), size: 1 })
  catalog = Catalog.of(spans) else panic("no catalog")
  for key, card in cards { expect catalog.key_of(card) == Key(key) }
}

import random
import ./samples

fn Catalog.key_at(self, slot: u32) -> Key? {
  guess = @guess_key_at(slot)
  if @slots[guess].has(slot) { Key(guess) } else { @key_after(guess, slot) }
}

fn expect_both_ends_found(spans: [Span]) {
  catalog = Catalog.of(spans) else panic("no catalog")
  for key, span in spans {
    expect catalog.cards[key] == span.symbol
    expect catalog.key_at(span.start) == Key(key)
    expect catalog.key_at(span.start + (span.size - 1)) == Key(key)
  }

  last = spans[spans.size - 1]
  expect catalog.key_at(last.start + last.size) is none
  expect catalog.key_at(u32.max_value()) is none
}

fn even_spans(count: Size, size: u32) -> List<Span> {
  List.filled_by(count, i => Span { symbol: u32(3 * i), start: u32(i) * size, size })
}

test "both ends of every card's slots lead to its key" (seed: u32, size: u8) {
  var rng = random.new(seed)
  expect_both_ends_found(samples.any_distribution(edit rng, 1 + Int(size)).spans)
}

test "every key can be used, even if all their slots are in a few blocks" {
  expect_both_ends_found(even_spans(no_key, each(1, 0x1_0001)))
}

test "there's no catalog of no cards, or of too many" {
  expect Catalog.of([]) is none
  expect Catalog.of(even_spans(Int(no_key) + 1, 1)) is none
}

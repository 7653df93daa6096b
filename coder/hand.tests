import random

test "a hand counts like a list, and is empty again afterward" (seed: u32, size: u8, kinds: u8) {
  var rng = random.new(seed), hand = Hand.new()
  keys = List.filled_by(Int(size) + 1, _ => Key(rng.below(Int(kinds) + 1)))
  for i, key in keys {
    start = keys[..=i].count(other => other < key)
    copies = keys[..=i].count(other => other == key)
    expect hand.add(key, i) == Run { start, copies }
  }

  cards_by_key = List.filled_by(256, key => u32(10 * key))
  expect hand.take_cards(keys.size, cards_by_key) == keys.sorted().map(key => cards_by_key[key])
  expect hand == Hand.new()
}

// Its cards are the multiples of 10.
fn catalog_of(kinds: Size) -> Catalog {
  spans = List.filled_by(kinds, key => Span { symbol: u32(10 * key), start: u32(key), size: 1 })
  Catalog.of(spans) else panic("no catalog")
}

test "a hand is drawn from like a sorted list, until it's empty" (seed: u32, size: u16, kinds: u8) {
  var rng = random.new(seed), hand = Hand.new()
  keys = List.filled_by(Int(size) % (max_hand_size + 1), _ => Key(rng.below(Int(kinds) + 1)))
  expect hand.deal(keys.map(key => 10 * u32(key)), catalog_of(256))
  hand.sort(keys.size)

  var left = keys.sorted()
  while not left.is_empty() {
    position = rng.below(left.size)
    key = hand.key_at(position)
    ranks = List.filled_by(left.size.ceil_div(row_size), row => hand.remove_from_row(row, key))
    expect ranks.sum(rank => Int(rank.lower)) == left.count(other => other < key)
    expect ranks.sum(rank => Int(rank.same)) == left.count(other => other == key)
    expect key == left.remove(position)
  }

  expect hand == Hand.new()
}

test "a hand isn't dealt cards if one is unknown" {
  var hand = Hand.new()
  expect not hand.deal([10, 20, 25, 30], catalog_of(5))
  expect hand == Hand.new()
}

import random

test "a hand counts like a list, and is empty again afterward" (seed: u32, size: u8, kinds: u8) {
  var rng = random.new(seed), hand = Hand.new()
  keys = List.filled_by(Int(size) + 1, _ => Key(rng.below(Int(kinds) + 1)))
  for i, key in keys {
    start = keys[..=i].count(other => other < key)
    copies = keys[..=i].count(other => other == key)
    expect hand.add(key, i) == Run { start, copies }
  }

  cards_by_key = List.filled_by(256, key => u32(10 * key))
  expect hand.take_cards(keys.size, cards_by_key) == keys.sorted().map(key => cards_by_key[key])
  expect hand == Hand.new()
}

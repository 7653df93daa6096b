fn expect_like_a_list(cards: [u32]) {
  var tally = Tally.new()
  for i, card in cards {
    start = cards[..=i].count(other => other < card)
    copies = cards[..=i].count(other => other == card)
    expect tally.add(card) == Run { start, copies }
  }
}

test "a tally counts like a list" (cards: List<u32>) { expect_like_a_list(cards + cards) }

test "the deepest tree counts like a list" {
  bits = List.filled_by(32, i => u32(1) << i)
  expect_like_a_list(bits + [0, u32.max_value()] + bits.reversed())
  expect_like_a_list(bits.reversed() + [0, u32.max_value()] + bits)
}

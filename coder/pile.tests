test "a draw says which copy it took" {
  var pile = Pile.new([3, 7, 7, 7, 9])
  expect pile.draw(2) == Draw { card: 7, which: 1, copies: 3 }
  expect pile.draw(3) == Draw { card: 9, which: 0, copies: 1 }
  expect pile.draw(0) == Draw { card: 3, which: 0, copies: 1 }
  expect pile.size() == 2
}

test "a pile draws like a sorted list" (cards: List<u8>, picks: List<u16>) {
  var left = cards.map(card => u32(card)).sorted()
  var pile = Pile.new(left)
  for pick in picks.first_items(cards.size) {
    position = Int(pick) % left.size
    card = left[position]
    which = position - left.count(other => other < card)
    expect pile.draw(position) == Draw { card, which, copies: left.count(other => other == card) }
    _ = left.remove(position)
  }

  expect pile.size() == left.size
}

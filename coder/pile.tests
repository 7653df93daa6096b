test "a draw says which copy it took" {
  var pile = Pile.new([3, 7, 7, 7, 9])
  expect pile.draw(2) == Draw { kind: 1, which: 1, copies: 3 }
  expect pile.draw(3) == Draw { kind: 2, which: 0, copies: 1 }
  expect pile.draw(0) == Draw { kind: 0, which: 0, copies: 1 }
  expect pile.size() == 2
}

test "a pile draws like a sorted list" (cards: List<u8>, picks: List<u16>) {
  sorted_cards = cards.map(card => u32(card)).sorted()
  var pile = Pile.new(sorted_cards), left = copy sorted_cards
  for pick in picks.first_items(cards.size) {
    position = Int(pick) % left.size
    card = left[position]
    kind = Set.of(sorted_cards).count(other => other < card)
    which = position - left.count(other => other < card)
    expect pile.draw(position) == Draw { kind, which, copies: left.count(other => other == card) }
    _ = left.remove(position)
  }

  expect pile.size() == left.size
}

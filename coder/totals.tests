const most = u32.max_value()

fn entries_of(pairs: [(u32, u32)]) -> List<Entry> {
  pairs.map(((card, quantity)) => Entry { card, quantity })
}

test "entries are sorted and joined, and cards with no copies are dropped" {
  expect add_up(entries_of([(25, 1), (4, 1), (9, 0), (150, 1), (25, 1), (4, 0)]), 0)
    == entries_of([(4, 1), (25, 2), (150, 1)])
  expect add_up(entries_of([(9, 0), (9, 0)]), 0) == []
}

test "a total may be the largest quantity, and no more" {
  expect add_up(entries_of([(most, most - 1), (0, most), (most, 1)]), 0)
    == entries_of([(0, most), (most, most)])
  expect add_up(entries_of([(8, most), (8, 1)]), 3) fails TooManyCopies { position: 3, card: 8 }
}

// With so few cards, entries often share one.
type FewCards = u32 where it < 6

test "the totals are those of a plain sum for each card" (pairs: List<(FewCards, u32)>) {
  entries = pairs.map(((card, quantity)) => Entry { card, quantity })
  var expected = List<Entry>()
  for card in u32(0)..6 {
    total = entries.sum(entry => if entry.card == card { Int(entry.quantity) } else { 0 })
    if total > most {
      expect add_up(entries, 7) fails TooManyCopies { position: 7, card }
      return
    }

    if total > 0 { expected.push(Entry { card, quantity: u32(total) }) }
  }

  expect add_up(entries, 7) == expected
}

test "too many copies has a message" {
  expect "{TooManyCopies { position: 1, card: 5 }}"
    == "collection 1 has more than 4294967295 copies of card 5"
}

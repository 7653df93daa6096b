// Cards 0 to 99, each less popular than the one before.
fn popularity() -> Distribution {
  Distribution.of_counts(Map.of_pairs(List.filled_by(100, i => (u32(i), 1000 / (i + 1)))))
}

// A stack with plenty of bits to lend.
fn full_stack() -> Stack {
  var stack = Stack.new()
  for i in 1..=300 { stack.push(i * 2_654_435_761 % ans.max_range, ans.max_range) }
  stack
}

fn bits_in(stack: Stack) -> F64 {
  var bytes = List<u8>()
  stack.write(edit bytes)
  F64(8 * (bytes.size - 8)) + F64(bytes.load_le64(0)).log2()
}

// How many fewer bits the cards take than when they're pushed in order.
fn bits_saved(cards: [u32]) -> F64 {
  by_popularity = popularity()
  var ordered = full_stack(), unordered = full_stack()
  for card in cards { by_popularity.push(edit ordered, card) }
  push(edit unordered, by_popularity, cards.sorted())
  bits_in(ordered) - bits_in(unordered)
}

fn expect_round_trip(cards: [u32]) {
  by_popularity = popularity()
  for before in [Stack.new(), full_stack()] {
    var stack = copy before
    push(edit stack, by_popularity, cards.sorted())
    expect pop(edit stack, by_popularity, u32(cards.size)) == cards.sorted()
    expect stack == before
  }
}

test "cards come back, and so do the borrowed bits" (common: List<u8>, rare: List<u32>) {
  expect_round_trip(common.map(card => u32(card)) + rare)
}

test "cards come back at every size, however many are duplicates" {
  for size in 0..=70 {
    for kinds in [1, 2, 7, 150] {
      expect_round_trip(List.filled_by(size, i => u32(i * 37 % kinds)))
    }
  }
}

test "cards come back on both sides of the switch from scanning to the tree" {
  size = each(max_scanned - 1, max_scanned, max_scanned + 1, 3 * max_scanned)
  kinds = each(1, 2, 7, 150, 1000)
  expect_round_trip(List.filled_by(size, i => u32(i * 37 % kinds)))
}

test "the saving is the logarithm of the number of orders" {
  cases: List<(List<u32>, F64)> = [
    ([], 1.0),
    ([5], 1.0),
    ([5, 5, 5, 5], 1.0),
    ([5, 9], 2.0),
    ([1, 2, 3, 4, 5000], 120.0),
    ([3, 1, 4, 4, 1, 4, 4, 1, 2, 2, 1], 34_650.0),  // These repeat like the letters of Mississippi.
    (List.filled_by(100, i => u32(i)), 9.332_621_544e157),
  ]

  for (cards, orders) in cases { expect (bits_saved(cards) - orders.log2()).abs() < 0.001 }
}

test "a collection can be finished after some of its cards were popped" {
  size = each(5, 2 * max_scanned, 2 * max_scanned + 2)
  by_popularity = popularity()
  var whole = full_stack(), in_parts = full_stack()
  found = pop(edit in_parts, by_popularity, u32(size / 2))
  cards = pop(edit in_parts, by_popularity, u32(size), found)
  expect cards == pop(edit whole, by_popularity, u32(size)) and in_parts == whole
}

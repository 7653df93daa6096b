fn Census.counts(self) -> Map<u32, Int> {
  var counts = Map<u32, Int>()
  @add_to(edit counts)
  counts
}

test "a census counts like a Map, however crowded its table is" (
  common: List<u8>,
  rare: List<u32>,
  expected: u8,
) {
  symbols = common.map(symbol => u32(symbol)) + rare + rare
  var census = Census.new(expected), counts = Map<u32, Int>()
  census.add_all(symbols)
  for symbol in symbols { counts.increment(symbol) }
  expect census.counts() == counts
}

test "a count can pass 32 bits" {
  var census = Census.new(0)
  census.add_all([7])
  for edit place in census.places {
    if place.count > 0 { place.count = u32.max_value() - 1 }
  }

  census.add_all([7, 7, 7])
  expect census.counts() == Map.of_pairs([(u32(7), (1 << 32) + 1)])
}

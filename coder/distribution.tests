// Counts as large as 2^40 make some symbols far rarer than one in 2^32.
type Count = Int where 1 <= it <= 1 << 40

fn of_pairs(pairs: [(u32, Count)]) -> Distribution {
  Distribution.of_counts(Map.of(pairs, ((symbol, count)) => (symbol, Int(count))))
}

fn bytes_for(distribution: Distribution, symbols: [u32]) -> Size {
  var stack = Stack.new(), bytes = List<u8>()
  for symbol in symbols { distribution.push(edit stack, symbol) }
  stack.write(edit bytes)
  bytes.size
}

fn expect_round_trip(distribution: Distribution, symbols: [u32]) {
  var stack = Stack.new()
  for symbol in symbols { distribution.push(edit stack, symbol) }
  for symbol in reverse symbols { expect distribution.pop(edit stack) == symbol }
  expect stack.is_empty()
}

test "slots are shared out by count, with some left for the escape" {
  distribution = of_pairs([(9, 2), (4, 5)])
  expect distribution.spans == [
    Span { symbol: 4, start: 0, size: 0x9fff_ffff },
    Span { symbol: 9, start: 0x9fff_ffff, size: 0x4000_0000 },
  ]
  expect distribution.escape_start == 0xdfff_ffff
}

test "known and unknown symbols come back" (pairs: List<(u32, Count)>, others: List<u32>) {
  expect_round_trip(of_pairs(pairs), pairs.map(pair => pair.0) + others)
}

test "a symbol that's one in a trillion comes back" {
  expect_round_trip(of_pairs([(0, 1), (1, 1 << 40), (2, 1)]), [0, 1, 2, 3, 1, 1, 2, 0])
}

test "a symbol of any width can be spelled out" {
  for width in 0..32 {
    lowest = u32(1) << width
    expect_round_trip(of_pairs([]), [lowest - 1, lowest, lowest + (lowest - 1)])
  }
}

test "a symbol costs log2(1 / likelihood) bits" {
  // These take 1, 2 and 2 bits.
  distribution = of_pairs([(10, 2 << 30), (20, 1 << 30), (30, 1 << 30)])
  bits = 800 * (1 + 2 + 2)
  symbols = List.filled_by(3 * 800, i => u32(10 + 10 * (i % 3)))
  expect bits / 8 <= bytes_for(distribution, symbols) <= bits / 8 + 8
}

fn read_varints(numbers: [Int]) -> Distribution? {
  var bytes = List<u8>(), at = 0
  for number in numbers { leb128.put(edit bytes, u64(number)) }
  Distribution.read(bytes, edit at)
}

test "a distribution reads back as it was written" (pairs: List<(u32, Count)>) {
  var bytes = List<u8>(), at = 0
  of_pairs(pairs).write(edit bytes)
  expect Distribution.read(bytes, edit at) == of_pairs(pairs) and at == bytes.size
}

test "an impossible distribution is refused" {
  last = slot_count - 1
  expect read_varints([1, last, last]) is not none
  expect read_varints([2, 0, 5]) is none           // The second symbol is missing.
  expect read_varints([1, 0, 0]) is none           // The symbol has no slot.
  expect read_varints([2, 0, last, 0, 1]) is none  // The escape has no slot.
  expect read_varints([2, last, 1, 0, 1]) is none  // The second symbol needs 33 bits.
}

test "the guide finds both ends of every span" (pairs: List<(u32, Count)>) {
  distribution = of_pairs(pairs)
  for span in distribution.spans {
    expect distribution.span_at(span.start) == span
    expect distribution.span_at(span.start + span.size - 1) == span
  }
}

data Choice { value: u32, range: Range }

fn Choice.in_range(self) -> Int { Int(@value) % @range }

fn stack_of(choices: [Choice]) -> Stack {
  var stack = Stack.new()
  for choice in choices { stack.push(choice.in_range(), choice.range) }
  stack
}

test "a small stack is a number whose digits are the choices" {
  var stack = Stack.new()
  for digit in [4, 0, 7] { stack.push(digit, 10) }
  expect stack.head == 407
  expect stack.pop(100) == 7 and stack.pop(3) == 1 and stack.head == 1
}

test "the head gives up a word only when it overflows" {
  var stack = Stack { head: (1 << 63) - 1, words: [] }
  stack.push(1, 2)
  expect stack == Stack { head: u64.max_value(), words: [] }
  stack.push(1, 2)
  expect stack == Stack { head: (1 << 33) - 1, words: [0xffff_ffff] }
}

test "an empty stack gives zeros" (range: Range) {
  var stack = Stack.new()
  expect stack.pop(range) == 0 and stack.is_empty()
}

test "choices come back last first" (choices: List<Choice>) {
  var stack = stack_of(choices)
  for choice in reverse choices { expect stack.pop(choice.range) == choice.in_range() }
  expect stack.is_empty()
}

test "borrowed bits can be returned" (choices: List<Choice>, ranges: List<Range>) {
  var stack = stack_of(choices)
  borrowed = ranges.map(range => stack.pop(range))
  for i, range in reverse ranges { stack.push(borrowed[i], range) }
  expect stack == stack_of(choices)
}

test "a choice among three takes log2(3) bits" {
  var stack = Stack.new()
  for i in 1..=10_000 { stack.push(i % 3, 3) }
  bits = 32 * stack.words.size + stack.head.bit_width()
  expect 15_849 <= bits <= 15_850
}

test "a stack reads back as it was written" (choices: List<Choice>) {
  var bytes = List<u8>()
  stack_of(choices).write(edit bytes)
  expect Stack.read(bytes) == stack_of(choices)
}

test "bytes that no stack would write are refused" {
  expect Stack.read([1, 0, 0, 0, 0, 0, 0]) is none
  expect Stack.read([0, 0, 0, 0, 1, 0, 0, 0, 9]) is none
  expect Stack.read([255, 255, 255, 255, 0, 0, 0, 0, 9, 9, 9, 9]) is none
}

// A stack of choices, kept in close to the fewest bits: asymmetric numeral systems (ANS).
//
// Think of the stack as one large number. Pushing a choice among `range` multiplies the number by
// `range` and adds the choice, and popping divides it and returns the remainder. To keep that
// quick, only the top 64 bits, the head, take part in the arithmetic. The rest waits in 32-bit
// words.
//
// Each of `push` and `pop` undoes the other, in either order and for any range. Bits-back coding
// depends on that, since it pops choices that were never pushed.
import ../reference/stack as reference { State, pop_is }

part proofs/ans

must only panic explicitly

pub const max_range = 1 << 32

// The number of options that a choice has.
pub type Range = Int where 1 <= it <= max_range

pub type Stack { pub readonly head: u64, pub readonly words: List<u32> }
  // This is how `pop` can tell whether the matching `push` moved a word out of the head.
  claim @words.is_empty() or @head >= 1 << 32

pub spec fn Stack.state(self) -> State { State.of(@head, @words) }

pub fn Stack.new() -> Stack { Stack { head: 0, words: [] } }

// These two let a fast coder work on the head and the words directly, and then hand them back.
pub inline fn Stack.take_parts(edit self) -> (u64, List<u32>) {
  (replace(edit @head, 0), @words.take())
}

pub inline fn Stack.of_parts(head: u64, take words: List<u32>) -> Stack {
  require words.is_empty() or head >= 1 << 32

  Stack { head, words }
}

pub fn Stack.is_empty(self) -> Bool { @head == 0 }

// Adds log2(range) bits to the stack.
pub inline fn Stack.push(edit self, choice: Int, range: Range) {
  require 0 <= choice < range

  claim @state() == (old self).state().pushed(choice, range)

  wide = i128(@head) * range + choice
  if wide >= 1 << 64 {
    @words.push(u32.wrap(wide))
    @head = u64(wide >> 32)
  } else {
    @head = u64(wide)
  }
}

// Takes log2(range) bits off the stack. An empty stack gives 0, and stays empty.
pub inline fn Stack.pop(edit self, range: Range) -> Int {
  claim 0 <= result < range
  claim result == (old self).state().choice(range)
  claim @state() == (old self).state().popped(range)

  spec before = @state()
  var high = u64(0), low = @head
  if @head >> 32 < u64(range) and @words.pop() is some(word) {
    high = @head >> 32
    low = (@head <<% 32) + word
  }

  (quotient, choice) = high.div_wide(low, u64(range))
  proof pop_is(before, range, quotient, choice)
  @head = quotient
  Int(choice)
}

// This is `push` for the largest range, which needs no arithmetic.
pub inline fn Stack.push_word(edit self, word: u32) {
  claim @state() == (old self).state().pushed(word, max_range)

  if @head >= 1 << 32 { @words.push(word) } else { @head = (@head << 32) + word }
}

// This is `pop` for the largest range.
pub inline fn Stack.pop_word(edit self) -> u32 {
  claim result == (old self).state().choice(max_range)
  claim @state() == (old self).state().popped(max_range)

  if @words.pop() is some(word) { return word }
  word = u32.wrap(@head)
  @head >>= 32
  word
}

// Appends the head and then the words, from the bottom of the stack up, all little-endian.
pub fn Stack.write(self, edit output: List<u8>) {
  claim output == old output + @state().bytes()

  output.put_le64(@head)
  output.put_le32s(@words, word => word)
}

// Returns none unless `write` could have written exactly these bytes.
pub fn Stack.read(bytes: [u8]) -> Stack? {
  claim if result is some(found) {
    State.read(bytes) == found.state()
  } else {
    State.read(bytes) is none
  }

  claim never panics

  head = try bytes.le64(0)
  rest = bytes[8..]
  if rest.size % 4 != 0 or (not rest.is_empty() and head < 1 << 32) { return none }
  Stack { head, words: rest.load_le32s(word => word) }
}

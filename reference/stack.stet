// What a stack of choices is, in exact arithmetic. The files in this folder define the format for
// the proofs, and are never compiled. Each real coder is proved to do what they say.

pub const word_count = 1 << 32

pub spec type State { pub readonly head: Int, pub readonly words: List<u32> }
  claim 0 <= @head < 1 << 64
  claim @words.size == 0 or @head >= word_count

pub spec fn State.of(head: Int, words: [u32]) -> State {
  require 0 <= head < 1 << 64, words.size == 0 or head >= word_count

  State { head, words }
}

pub spec fn State.empty() -> State { State { head: 0, words: [] } }

// The stack with one more choice on it.
pub spec fn State.pushed(self, choice: Int, range: Int) -> State {
  opaque

  if not (0 <= choice < range <= word_count) { return self }
  wide = @head * range + choice
  if wide < 1 << 64 { return State { head: wide, words: @words } }
  State { head: wide / word_count, words: @words + [u32(wide % word_count)] }
}

pub spec fn State.needs_word(self, range: Int) -> Bool {
  @words.size > 0 and @head < range * word_count
}

// The number that a pop divides.
pub spec fn State.dividend(self, range: Int) -> Int {
  if @needs_word(range) { @head * word_count + @words[@words.size - 1] } else { @head }
}

// The choice that's on top of the stack.
pub spec fn State.choice(self, range: Int) -> Int {
  opaque

  claim result >= 0
  claim if range > 0 { result < range }

  if range > 0 { @dividend(range) % range } else { 0 }
}

// The stack without that choice.
pub spec fn State.popped(self, range: Int) -> State {
  opaque

  if not (1 <= range <= word_count) { return self }
  words = if @needs_word(range) { @words[..@words.size - 1] } else { @words }
  State { head: @dividend(range) / range, words }
}

// A pop can be recognized by multiplying, which is easier to reason about than dividing.
pub proof fn pop_is(state: State, range: Int, quotient: Int, remainder: Int) {
  require 0 <= remainder < range <= word_count
  require quotient * range + remainder == state.dividend(range)

  claim state.choice(range) == remainder and state.popped(range).head == quotient
  claim state.popped(range).words
    == if state.needs_word(range) { state.words[..state.words.size - 1] } else { state.words }
}

// The largest range needs no arithmetic.
pub proof fn pop_of_word(state: State) {
  claim if state.words.last() is some(word) {
    state.choice(word_count) == word
      and state.popped(word_count) == State.of(state.head, state.words[..state.words.size - 1])
  } else {
    state.choice(word_count) == state.head % word_count
      and state.popped(word_count) == State.of(state.head / word_count, [])
  }
}

// What was pushed is what's popped, and the stack is then as it was.
pub proof fn pop_undoes_push(state: State, choice: Int, range: Int) {
  require 0 <= choice < range <= word_count

  claim state.pushed(choice, range).choice(range) == choice
  claim state.pushed(choice, range).popped(range) == state

  // The pop takes a word just when the push gave one up, so it divides the number that was made.
  prove state.pushed(choice, range).dividend(range) == state.head * range + choice
}

// Borrowed bits can always be returned, even to a stack that had too few to lend.
pub proof fn push_undoes_pop(state: State, range: Int) {
  require 1 <= range <= word_count

  claim state.popped(range).pushed(state.choice(range), range) == state
}

// The head and then the words, from the bottom of the stack up, all little-endian.
pub spec fn State.bytes(self) -> [u8] {
  opaque

  u64(@head).le_bytes() + range_list(0, 4 * @words.size).map(at => byte_of(@words[at / 4], at % 4))
}

pub spec fn byte_of(word: u32, at: Int) -> u8 {
  u8.wrap(
    if at == 0 {
      word
    } else if at == 1 {
      word >> 8
    } else if at == 2 {
      word >> 16
    } else {
      word >> 24
    }
  )
}

pub spec fn State.read(bytes: [u8]) -> State? {
  opaque

  if bytes.size < 8 or bytes.size % 4 != 0 { return none }
  if bytes.size > 8 and bytes.load_le64(0) < word_count { return none }
  State {
    head: bytes.load_le64(0),
    words: range_list(0, bytes.size / 4 - 2).map(at => bytes.load_le32(8 + 4 * at)),
  }
}

pub proof fn a_stack_reads_back(state: State) { claim State.read(state.bytes()) == state }

// The laws of a stack, which bits-back coding depends on.
part of ans

// What was pushed is what's popped, and the stack is then as it was.
pub fn pop_undoes_push(before: Stack, choice: Int, range: Range) -> Bool {
  require 0 <= choice < range

  claim result

  proof reference.pop_undoes_push(before.state(), choice, range)
  var stack = before
  stack.push(choice, range)
  stack.pop(range) == choice and stack == before
}

// Borrowed bits can always be returned, even to a stack that had too few to lend.
pub fn push_undoes_pop(before: Stack, range: Range) -> Bool {
  claim result

  var stack = before
  choice = stack.pop(range)
  stack.push(choice, range)
  stack == before
}

// The shortcuts for a whole word do just what the general calls would.
pub fn push_word_is_a_push(before: Stack, word: u32) -> Bool {
  claim result

  var short = before, general = before
  short.push_word(word)
  general.push(word, max_range)
  short == general
}

pub fn pop_word_is_a_pop(before: Stack) -> Bool {
  claim result

  var short = before, general = before
  short.pop_word() == general.pop(max_range) and short == general
}

// Laws that involve more than one call. This file is only here for its proofs.
import ./coder/ans { Range, Stack }

// What was pushed is what's popped, and the stack is then as it was.
pub fn pop_undoes_push(before: Stack, choice: Int, range: Range) -> Bool {
  require 0 <= choice < range

  claim result

  var stack = before
  stack.push(choice, range)
  stack.pop(range) == choice and stack == before
}

// Borrowed bits can always be returned, even to a stack that had too few to lend.
pub fn push_undoes_pop(before: Stack, range: Range) -> Bool {
  claim result

  var stack = before
  choice = stack.pop(range)
  stack.push(choice, range)
  stack == before
}

// Laws that involve more than one call. This file is only here for its proofs.
import ./cardpack { Card, Model }
import ./coder/ans { Range, Stack }
import ./format/envelope

pub fn a_cut_batch_is_refused(model: Model, collections: [List<Card>], size: Size) -> Bool {
  claim result

  batch = model.pack_batch(collections)
  size >= batch.size or is_refused(model, batch[..size])
}

pub fn a_changed_byte_is_refused(
  model: Model,
  collections: [List<Card>],
  at: Size,
  byte: u8,
) -> Bool {
  claim result

  var batch = model.pack_batch(collections)
  if at >= batch.size or batch[at] == byte { return true }
  proof envelope.changing_a_byte_breaks_the_seal(batch, batch.load_le32(0), at, byte)
  batch[at] = byte
  is_refused(model, batch)
}

pub fn another_model_is_refused(packer: Model, other: Model, collections: [List<Card>]) -> Bool {
  claim result

  packer.fingerprint == other.fingerprint or is_refused(other, packer.pack_batch(collections))
}

fn is_refused(model: Model, batch: [u8]) -> Bool {
  _ = model.unpack_batch(batch) catch _ { return true }
  false
}

// What was pushed is what's popped, and the stack is then as it was.
pub fn pop_undoes_push(before: Stack, choice: Int, range: Range) -> Bool {
  require 0 <= choice < range

  claim result

  var stack = before
  stack.push(choice, range)
  stack.pop(range) == choice and stack == before
}

// Borrowed bits can always be returned, even to a stack that had too few to lend.
pub fn push_undoes_pop(before: Stack, range: Range) -> Bool {
  claim result

  var stack = before
  choice = stack.pop(range)
  stack.push(choice, range)
  stack == before
}

// The shortcuts for a whole word do just what the general calls would.
pub fn push_word_is_a_push(before: Stack, word: u32) -> Bool {
  claim result

  var short = before, general = before
  short.push_word(word)
  general.push(word, ans.max_range)
  short == general
}

pub fn pop_word_is_a_pop(before: Stack) -> Bool {
  claim result

  var short = before, general = before
  short.pop_word() == general.pop(ans.max_range) and short == general
}

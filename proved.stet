// Laws that involve more than one call. This file is only here for its proofs.
import ./cardpack { Card, Model }
import ./coder/ans { Range, Stack }
import ./format/batch as batch_format
import ./format/envelope
import ./reference/codebook { are_shuffles, card_count, chunk, each_sorted }
import ./reference/stack as reference

// Every collection comes back in its place, with the same cards in the same quantities.
pub fn a_batch_comes_back(
  model: Model,
  collections: [List<Card>],
  max_items: Size,
) -> List<List<Card>> {
  proved require collections.size + card_count(collections) <= max_items

  claim succeeds and result == each_sorted(collections)

  batch = model.pack_batch(collections)
  proof batch_format.a_batch_reads_back(model.book(), collections, max_items)
  model.unpack_batch(batch, max_items)
}

// A saved model loads, and then packs and unpacks just as it did.
pub fn a_saved_model_loads(model: Model) -> Model {
  claim succeeds and result.book() == model.book()

  Model.from_bytes(model.to_bytes())
}

pub fn shuffling_never_changes_a_batch(model: Model, a: [List<Card>], b: [List<Card>]) -> Bool {
  proved require are_shuffles(a, b)

  claim result

  proof codebook.shuffles_pack_alike(model.book(), a, b)
  model.pack_batch(a) == model.pack_batch(b)
}

pub fn shuffling_never_changes_the_batches(
  model: Model,
  a: [List<Card>],
  b: [List<Card>],
  batch_size: Size,
) -> Bool {
  require batch_size > 0
  proved require are_shuffles(a, b)

  claim result

  (from_a, from_b) = (model.pack(a, batch_size), model.pack(b, batch_size))
  prove every i in 0..from_a.size { from_a[i] == from_b[i] } by {
    codebook.chunks_of_shuffles(a, b, i, batch_size)
    codebook.shuffles_pack_alike(model.book(), chunk(a, i, batch_size), chunk(b, i, batch_size))
  }

  from_a == from_b
}

pub fn a_cut_batch_is_refused(model: Model, collections: [List<Card>], size: Size) -> Bool {
  claim result

  batch = model.pack_batch(collections)
  proof batch_format.a_batch_names_its_model(model.book(), collections)
  size >= batch.size or is_refused(model, batch[..size])
}

pub fn a_changed_byte_is_refused(
  model: Model,
  collections: [List<Card>],
  at: Size,
  byte: u8,
) -> Bool {
  claim result

  var batch = model.pack_batch(collections)
  proof batch_format.a_batch_names_its_model(model.book(), collections)
  if at >= batch.size or batch[at] == byte { return true }
  proof envelope.changing_a_byte_breaks_the_seal(batch, batch.load_le32(0), at, byte)
  batch[at] = byte
  is_refused(model, batch)
}

pub fn another_model_is_refused(packer: Model, other: Model, collections: [List<Card>]) -> Bool {
  claim result

  batch = packer.pack_batch(collections)
  proof batch_format.a_batch_names_its_model(packer.book(), collections)
  packer.fingerprint == other.fingerprint or is_refused(other, batch)
}

fn is_refused(model: Model, batch: [u8]) -> Bool {
  _ = model.unpack_batch(batch) catch _ { return true }
  false
}

// What was pushed is what's popped, and the stack is then as it was.
pub fn pop_undoes_push(before: Stack, choice: Int, range: Range) -> Bool {
  require 0 <= choice < range

  claim result

  proof reference.pop_undoes_push(before.state(), choice, range)
  var stack = before
  stack.push(choice, range)
  stack.pop(range) == choice and stack == before
}

// Borrowed bits can always be returned, even to a stack that had too few to lend.
pub fn push_undoes_pop(before: Stack, range: Range) -> Bool {
  claim result

  proof reference.push_undoes_pop(before.state(), range)
  var stack = before
  choice = stack.pop(range)
  stack.push(choice, range)
  stack == before
}

// The shortcuts for a whole word do just what the general calls would.
pub fn push_word_is_a_push(before: Stack, word: u32) -> Bool {
  claim result

  var short = before, general = before
  short.push_word(word)
  general.push(word, ans.max_range)
  short == general
}

pub fn pop_word_is_a_pop(before: Stack) -> Bool {
  claim result

  var short = before, general = before
  short.pop_word() == general.pop(ans.max_range) and short == general
}

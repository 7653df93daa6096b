// The package's rules, as laws about its public calls. This file is only here for its proofs.
import ./cardpack { Card, Entry, Model }
import ./coder/ans { Range, Stack }
import ./format/batch as batch_format { layout_for }
import ./format/envelope
import ./reference/codebook { all_fit, are_shuffles, card_count, chunk, each_sorted }
import ./reference/entry_stack { entry_count }
import ./reference/expansion { all_fit_lists, are_copies_of, item_count }
import ./reference/ownership {
  all_totals_fit, each_canonical, is_canonical, own_the_same, total_of,
}
import ./reference/stack as reference

part proved_entries, proved_gifts, proved_versions

// Packs collections and saves the model, as a server does, and then loads it and unpacks them.
// Every collection comes back in its place, with the same cards in the same quantities.
pub fn every_collection_comes_back(
  model: Model,
  collections: [List<Card>],
  batch_size: Size,
  max_items: Size,
) -> List<List<Card>> {
  require batch_size > 0
  proved require all_fit(collections)
  proved require every index in 0..collections.size.ceil_div(batch_size) {
    part = chunk(collections, index, batch_size)
    part.size + card_count(part) <= max_items
  }

  claim succeeds and result == each_sorted(collections)
  claim if succeeds { are_shuffles(result, collections) }

  batches = model.pack(collections, batch_size)
  loaded = Model.from_bytes(model.to_bytes())
  proof batch_format.batches_read_back(model.book(), collections, batch_size, max_items, batches)
  loaded.unpack(batches, max_items)
}

// So do the collections of a single batch.
pub fn a_batch_comes_back(
  model: Model,
  collections: [List<Card>],
  max_items: Size,
) -> List<List<Card>> {
  proved require collections.size + card_count(collections) <= max_items

  claim succeeds and result == each_sorted(collections)
  claim never panics except [batch_format.too_many_cards]

  batch = model.pack_batch(collections)
  proof batch_format.a_batch_reads_back(
    layout_for(collections),
    model.book(),
    collections,
    max_items,
  )
  model.unpack_batch(batch, max_items)
}

// A saved model loads, and then packs to the same bytes.
pub fn a_saved_model_loads(model: Model, collections: [List<Card>]) -> Bool {
  claim succeeds and result

  Model.from_bytes(model.to_bytes()).pack_batch(collections) == model.pack_batch(collections)
}

// So one player's collection can be read from its batch alone, whichever coder packed it.
pub fn pack_is_pack_batch_on_each_part(
  model: Model,
  collections: [List<Card>],
  batch_size: Size,
  index: Size,
) -> Bool {
  require batch_size > 0, index < collections.size.ceil_div(batch_size)

  claim result

  part = collections[index * batch_size..].first_items(batch_size)
  model.pack(collections, batch_size)[index] == model.pack_batch(part)
}

pub fn shuffling_never_changes_a_batch(model: Model, a: [List<Card>], b: [List<Card>]) -> Bool {
  proved require are_shuffles(a, b)

  claim result

  proof batch_format.shuffles_give_one_batch(model.book(), a, b)
  model.pack_batch(a) == model.pack_batch(b)
}

pub fn shuffling_never_changes_the_batches(
  model: Model,
  a: [List<Card>],
  b: [List<Card>],
  batch_size: Size,
) -> Bool {
  require batch_size > 0
  proved require are_shuffles(a, b)

  claim result

  (from_a, from_b) = (model.pack(a, batch_size), model.pack(b, batch_size))
  prove every i in 0..from_a.size { from_a[i] == from_b[i] } by {
    batch_format.shuffles_give_one_batch(
      model.book(),
      chunk(a, i, batch_size),
      chunk(b, i, batch_size),
    )
  }

  from_a == from_b
}

// In the next four laws, the bad batch may be anywhere among any others.

pub fn a_cut_batch_is_refused(
  model: Model,
  collections: [List<Card>],
  size: Size,
  among: Place,
) -> Bool {
  claim result

  batch = model.pack_batch(collections)
  proof batch_format.a_batch_names_its_model(layout_for(collections), model.book(), collections)
  size >= batch.size or is_refused(model, batch[..size], among)
}

pub fn bytes_after_a_batch_are_refused(
  model: Model,
  collections: [List<Card>],
  extra: [u8],
  among: Place,
) -> Bool {
  claim result

  var batch = model.pack_batch(collections)
  proof batch_format.a_batch_names_its_model(layout_for(collections), model.book(), collections)
  batch.extend(extra)
  extra.is_empty() or is_refused(model, batch, among)
}

pub fn a_changed_byte_is_refused(
  model: Model,
  collections: [List<Card>],
  at: Size,
  byte: u8,
  among: Place,
) -> Bool {
  claim result

  var batch = model.pack_batch(collections)
  proof batch_format.a_batch_names_its_model(layout_for(collections), model.book(), collections)
  if at >= batch.size or batch[at] == byte { return true }
  proof envelope.changing_a_byte_breaks_the_seal(batch, batch.load_le32(0), at, byte)
  batch[at] = byte
  is_refused(model, batch, among)
}

pub fn another_model_is_refused(
  packer: Model,
  other: Model,
  collections: [List<Card>],
  among: Place,
) -> Bool {
  claim result

  batch = packer.pack_batch(collections)
  proof batch_format.a_batch_names_its_model(layout_for(collections), packer.book(), collections)
  packer.fingerprint == other.fingerprint or is_refused(other, batch, among)
}

// The batches on either side of one, and the limit that they're all unpacked with.
pub data Place { earlier: List<List<u8>>, later: List<List<u8>>, max_items: Size }

// It's refused both alone and among others, whether it's read as lists or as entries.
fn is_refused(model: Model, batch: [u8], among: Place) -> Bool {
  claim result == not batch_format.is_decodable(model.book(), batch, among.max_items)

  var batches = copy among.earlier
  batches.push(copy batch)
  batches.extend(among.later)
  fails_alone(model, batch, among.max_items)
    and fails_together(model, batches, among.max_items)
    and entries_fail_alone(model, batch, among.max_items)
    and entries_fail_together(model, batches, among.max_items)
}

fn fails_alone(model: Model, batch: [u8], max_items: Size) -> Bool {
  _ = model.unpack_batch(batch, max_items) catch _ { return true }
  false
}

fn fails_together(model: Model, batches: [List<u8>], max_items: Size) -> Bool {
  _ = model.unpack(batches, max_items) catch _ { return true }
  false
}

fn entries_fail_alone(model: Model, batch: [u8], max_items: Size) -> Bool {
  _ = model.unpack_entries_batch(batch, max_items) catch _ { return true }
  false
}

fn entries_fail_together(model: Model, batches: [List<u8>], max_items: Size) -> Bool {
  _ = model.unpack_entries(batches, max_items) catch _ { return true }
  false
}

// A caller may throw away a batch that it's told is damaged. So if a whole one needs another
// model or is over the limit, the refusal says that, and names the model or the limit.
pub fn a_whole_batch_is_refused_for_the_right_reason(
  packer: Model,
  reader: Model,
  collections: [List<Card>],
  max_items: Size,
) {
  spec items = collections.size + card_count(collections)

  proved require items <= 1 << 56

  claim if reader.fingerprint != packer.fingerprint {
    fails :wrong_model(packer.fingerprint)
  } else if items > max_items {
    fails :too_large(max_items)
  }

  batch = packer.pack_batch(collections)
  proof batch_format.a_batch_names_its_model(layout_for(collections), packer.book(), collections)
  proof batch_format.a_batch_states_its_counts(layout_for(collections), packer.book(), collections)
  _ = reader.unpack_batch(batch, max_items)
}

// What was pushed is what's popped, and the stack is then as it was.
pub fn pop_undoes_push(before: Stack, choice: Int, range: Range) -> Bool {
  require 0 <= choice < range

  claim result

  proof reference.pop_undoes_push(before.state(), choice, range)
  var stack = before
  stack.push(choice, range)
  stack.pop(range) == choice and stack == before
}

// Borrowed bits can always be returned, even to a stack that had too few to lend.
pub fn push_undoes_pop(before: Stack, range: Range) -> Bool {
  claim result

  var stack = before
  choice = stack.pop(range)
  stack.push(choice, range)
  stack == before
}

// The shortcuts for a whole word do just what the general calls would.
pub fn push_word_is_a_push(before: Stack, word: u32) -> Bool {
  claim result

  var short = before, general = before
  short.push_word(word)
  general.push(word, ans.max_range)
  short == general
}

pub fn pop_word_is_a_pop(before: Stack) -> Bool {
  claim result

  var short = before, general = before
  short.pop_word() == general.pop(ans.max_range) and short == general
}

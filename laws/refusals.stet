// Which batches are refused, and for what reason.
part of proved

pub fn a_cut_batch_is_refused(
  model: Model,
  collections: [List<Card>],
  size: Size,
  among: Place,
) -> Bool {
  claim result

  batch = model.pack_batch(collections)
  proof batch_format.a_batch_names_its_model(layout_for(collections), model.book(), collections)
  size >= batch.size or is_refused(model, batch[..size], among)
}

pub fn bytes_after_a_batch_are_refused(
  model: Model,
  collections: [List<Card>],
  extra: [u8],
  among: Place,
) -> Bool {
  claim result

  var batch = model.pack_batch(collections)
  proof batch_format.a_batch_names_its_model(layout_for(collections), model.book(), collections)
  batch.extend(extra)
  extra.is_empty() or is_refused(model, batch, among)
}

pub fn a_changed_byte_is_refused(
  model: Model,
  collections: [List<Card>],
  at: Size,
  byte: u8,
  among: Place,
) -> Bool {
  claim result

  var batch = model.pack_batch(collections)
  proof batch_format.a_batch_names_its_model(layout_for(collections), model.book(), collections)
  if at >= batch.size or batch[at] == byte { return true }
  proof envelope.changing_a_byte_breaks_the_seal(batch, batch.load_le32(0), at, byte)
  batch[at] = byte
  is_refused(model, batch, among)
}

// A batch of entries that's cut, or has bytes added, or has one changed, is refused by every
// reader.
pub fn damaged_entries_are_refused(
  model: Model,
  collections: [List<Entry>],
  at: Size,
  byte: u8,
  extra: [u8],
  among: Place,
) -> Bool {
  proved require all_totals_fit(collections)

  claim succeeds and result

  batch = model.pack_entries_batch(collections)
  proof batch_format.entries_name_their_model(model.book(), batch, each_canonical(collections))
  is_refused_when_damaged(model, batch, at, byte, extra, among)
}

// One that's cut, or has bytes added, or has one changed, is refused by every reader.
pub fn a_damaged_unseeded_batch_is_refused(
  model: Model,
  batch: [u8],
  collections: [List<Card>],
  at: Size,
  byte: u8,
  extra: [u8],
  among: Place,
) -> Bool {
  proved require batch == unseeded_bytes(model, collections)

  claim result

  proof batch_format.a_batch_names_its_model(:lists, model.book(), collections)
  is_refused_when_damaged(model, batch, at, byte, extra, among)
}

fn is_refused_when_damaged(
  model: Model,
  batch: [u8],
  at: Size,
  byte: u8,
  extra: [u8],
  among: Place,
) -> Bool {
  proved require batch_format.is_whole(batch)

  claim result

  var longer = copy batch, changed = copy batch
  longer.extend(extra)
  if not (extra.is_empty() or is_refused(model, longer, among)) { return false }
  if at >= batch.size { return true }

  proof if byte != batch[at] {
    envelope.changing_a_byte_breaks_the_seal(batch, batch.load_le32(0), at, byte)
  }

  changed[at] = byte
  is_refused(model, batch[..at], among) and (byte == batch[at] or is_refused(model, changed, among))
}

pub fn another_model_is_refused(
  packer: Model,
  other: Model,
  collections: [List<Card>],
  among: Place,
) -> Bool {
  claim result

  batch = packer.pack_batch(collections)
  proof batch_format.a_batch_names_its_model(layout_for(collections), packer.book(), collections)
  packer.fingerprint == other.fingerprint or is_refused(other, batch, among)
}

pub fn entries_need_their_own_model(
  packer: Model,
  other: Model,
  collections: [List<Entry>],
  among: Place,
) -> Bool {
  proved require all_totals_fit(collections)

  claim succeeds and result

  batch = packer.pack_entries_batch(collections)
  proof batch_format.entries_name_their_model(packer.book(), batch, each_canonical(collections))
  packer.fingerprint == other.fingerprint or is_refused(other, batch, among)
}

// A caller may throw away a batch that it's told is damaged. So if a whole one needs another
// model or is over the limit, the refusal says that, and names the model or the limit.
pub fn a_whole_batch_is_refused_for_the_right_reason(
  packer: Model,
  reader: Model,
  collections: [List<Card>],
  max_items: Size,
) {
  spec items = collections.size + card_count(collections)

  proved require items <= 1 << 56

  claim if reader.fingerprint != packer.fingerprint {
    fails :wrong_model(packer.fingerprint)
  } else if items > max_items {
    fails :too_large(max_items)
  }

  batch = packer.pack_batch(collections)
  proof batch_format.a_batch_names_its_model(layout_for(collections), packer.book(), collections)
  proof batch_format.a_batch_states_its_counts(layout_for(collections), packer.book(), collections)
  _ = reader.unpack_batch(batch, max_items)
}

pub fn an_unseeded_batch_is_refused_for_the_right_reason(
  packer: Model,
  reader: Model,
  batch: [u8],
  collections: [List<Card>],
  max_items: Size,
) {
  spec items = collections.size + card_count(collections)

  proved require batch == unseeded_bytes(packer, collections), items <= 1 << 56

  claim if reader.fingerprint != packer.fingerprint {
    fails :wrong_model(packer.fingerprint)
  } else if items > max_items {
    fails :too_large(max_items)
  }

  proof batch_format.a_batch_names_its_model(:lists, packer.book(), collections)
  proof batch_format.a_batch_states_its_counts(:lists, packer.book(), collections)
  _ = reader.unpack_batch(batch, max_items)
}

// As entries, a whole batch is only refused for its model, or for its collections and entries.
pub fn the_limit_counts_entries(
  packer: Model,
  reader: Model,
  collections: [List<Entry>],
  max_items: Size,
) -> List<List<Entry>> {
  spec owned = each_canonical(collections)
  spec items = owned.size + entry_count(owned)

  proved require all_totals_fit(collections), items <= 1 << 56

  claim if reader.fingerprint != packer.fingerprint {
    fails :wrong_model(packer.fingerprint)
  } else if items > max_items {
    fails :too_large(max_items)
  } else if reader.book() == packer.book() {
    succeeds and result == owned
  }

  batch = packer.pack_entries_batch(collections)
  proof batch_format.entries_read_back(packer.book(), batch, owned, max_items)
  reader.unpack_entries_batch(batch, max_items)
}

// As lists, it's refused just if it has too many copies, and the refusal names the limit.
pub fn as_lists_the_limit_counts_copies(
  model: Model,
  collections: [List<Entry>],
  max_items: Size,
) -> List<List<Card>> {
  spec owned = each_canonical(collections)

  proved require all_totals_fit(collections), owned.size + entry_count(owned) <= 1 << 56

  claim if item_count(owned) > max_items {
    fails :too_large(max_items)
  } else if not all_fit_lists(owned) {
    fails :too_large(4_294_967_295)
  } else {
    succeeds and result == expansion.each_expanded(owned)
  }

  batch = model.pack_entries_batch(collections)
  proof batch_format.entries_read_back(model.book(), batch, owned, max_items)
  proof expansion.entries_are_no_more_than_copies(owned)
  model.unpack_batch(batch, max_items)
}

// The batches on either side of one, and the limit that they're all unpacked with.
pub data Place { earlier: List<List<u8>>, later: List<List<u8>>, max_items: Size }

// It's refused both alone and among others, whether it's read as lists or as entries.
fn is_refused(model: Model, batch: [u8], among: Place) -> Bool {
  claim result == not batch_format.is_decodable(model.book(), batch, among.max_items)

  var batches = copy among.earlier
  batches.push(copy batch)
  batches.extend(among.later)
  fails_alone(model, batch, among.max_items)
    and fails_together(model, batches, among.max_items)
    and entries_fail_alone(model, batch, among.max_items)
    and entries_fail_together(model, batches, among.max_items)
}

fn fails_alone(model: Model, batch: [u8], max_items: Size) -> Bool {
  _ = model.unpack_batch(batch, max_items) catch _ { return true }
  false
}

fn fails_together(model: Model, batches: [List<u8>], max_items: Size) -> Bool {
  _ = model.unpack(batches, max_items) catch _ { return true }
  false
}

fn entries_fail_alone(model: Model, batch: [u8], max_items: Size) -> Bool {
  _ = model.unpack_entries_batch(batch, max_items) catch _ { return true }
  false
}

fn entries_fail_together(model: Model, batches: [List<u8>], max_items: Size) -> Bool {
  _ = model.unpack_entries(batches, max_items) catch _ { return true }
  false
}

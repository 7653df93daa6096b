// The rules for entries, as laws about the public calls.
part of proved

// Packs entries and saves the model, and then loads it and unpacks them. Every collection comes
// back in its place, with each owned card once, in ascending order, and with its exact total.
pub fn every_total_comes_back(
  model: Model,
  collections: [List<Entry>],
  batch_size: Size,
  max_items: Size,
) -> List<List<Entry>> {
  require batch_size > 0
  proved require all_totals_fit(collections)
  proved require every index in 0..collections.size.ceil_div(batch_size) {
    part = each_canonical(chunk(collections, index, batch_size))
    part.size + entry_count(part) <= max_items
  }

  claim succeeds and result.size == collections.size
  claim if succeeds {
    every i in 0..result.size {
      is_canonical(result[i]) and own_the_same(result[i], collections[i])
    }
  }

  batches = model.pack_entries(collections, batch_size)
  loaded = Model.from_bytes(model.to_bytes())
  proof batch_format.entry_batches_read_back(
    model.book(),
    collections,
    batch_size,
    max_items,
    batches,
  )
  proof ownership.each_has_it_all(collections)
  loaded.unpack_entries(batches, max_items)
}

// They also come back as lists, if they have few enough copies.
pub fn entries_come_back_as_lists(
  model: Model,
  collections: [List<Entry>],
  batch_size: Size,
  max_items: Size,
) -> List<List<Card>> {
  require batch_size > 0
  proved require all_totals_fit(collections)
  proved require every index in 0..collections.size.ceil_div(batch_size) {
    part = each_canonical(chunk(collections, index, batch_size))
    item_count(part) <= max_items and all_fit_lists(part)
  }

  claim succeeds and result.size == collections.size
  claim if succeeds {
    every i in 0..result.size { are_copies_of(result[i], collections[i]) }
  }

  batches = model.pack_entries(collections, batch_size)
  prove every index in 0..batches.size {
    part = each_canonical(chunk(collections, index, batch_size))
    part.size + entry_count(part) <= max_items
      and batch_format.is_accepted(model.book(), batches[index], max_items)
  } by {
    part = each_canonical(chunk(collections, index, batch_size))
    expansion.entries_are_no_more_than_copies(part)
    batch_format.entries_read_back(model.book(), batches[index], part, max_items)
  }

  proof {
    batch_format.entry_batches_read_back(model.book(), collections, batch_size, max_items, batches)
    batch_format.all_agree_in_both_forms(model.book(), batches, max_items)
    ownership.each_has_it_all(collections)
  }

  model.unpack(batches, max_items)
}

pub fn lists_come_back_as_entries(
  model: Model,
  collections: [List<Card>],
  batch_size: Size,
  max_items: Size,
) -> List<List<Entry>> {
  require batch_size > 0
  proved require all_fit(collections)
  proved require every index in 0..collections.size.ceil_div(batch_size) {
    part = chunk(collections, index, batch_size)
    part.size + card_count(part) <= max_items
  }

  claim succeeds and result.size == collections.size
  claim if succeeds {
    every i in 0..result.size {
      is_canonical(result[i]) and are_copies_of(collections[i], result[i])
    }
  }

  batches = model.pack(collections, batch_size)
  proof batch_format.batches_read_back(model.book(), collections, batch_size, max_items, batches)
  proof batch_format.all_agree_in_both_forms(model.book(), batches, max_items)
  model.unpack_entries(batches, max_items)
}

// Any batches that can be read as lists, in any mix of kinds, have the same holdings as entries.
pub fn both_readers_agree(model: Model, batches: [List<u8>], max_items: Size) -> ProofOnly<Bool> {
  claim succeeds and result

  lists = model.unpack(batches, max_items) catch _ { return proof_only(true) }
  owned = model.unpack_entries(batches, max_items)
  proof batch_format.all_agree_in_both_forms(model.book(), batches, max_items)
  proof_only(expansion.are_two_forms(lists, owned))
}

pub fn pack_entries_is_pack_entries_batch_on_each_part(
  model: Model,
  collections: [List<Entry>],
  batch_size: Size,
  index: Size,
) -> Bool {
  require batch_size > 0, index < collections.size.ceil_div(batch_size)
  proved require all_totals_fit(collections)

  claim succeeds and result

  part = collections[index * batch_size..].first_items(batch_size)
  model.pack_entries(collections, batch_size)[index] == model.pack_entries_batch(part)
}

// So shuffling entries, splitting or joining them, or adding empty ones changes nothing.
pub fn the_bytes_depend_only_on_what_is_owned(
  model: Model,
  a: [List<Entry>],
  b: [List<Entry>],
  batch_size: Size,
) -> Bool {
  require batch_size > 0
  proved require all_totals_fit(a),
    a.size == b.size,
    every i in 0..a.size { own_the_same(a[i], b[i]) }

  claim succeeds and result

  proof ownership.same_holdings_same_forms(a, b)
  (from_a, from_b) = (model.pack_entries(a, batch_size), model.pack_entries(b, batch_size))
  prove every i in 0..from_a.size { from_a[i] == from_b[i] } by {
    ownership.same_holdings_same_forms(chunk(a, i, batch_size), chunk(b, i, batch_size))
  }

  from_a == from_b and model.pack_entries_batch(a) == model.pack_entries_batch(b)
}

// A batch of entries that's cut, or has bytes added, or has one changed, is refused by every
// reader.
pub fn damaged_entries_are_refused(
  model: Model,
  collections: [List<Entry>],
  at: Size,
  byte: u8,
  extra: [u8],
  among: Place,
) -> Bool {
  proved require all_totals_fit(collections)

  claim succeeds and result

  batch = model.pack_entries_batch(collections)
  proof batch_format.entries_name_their_model(model.book(), batch, each_canonical(collections))
  is_refused_when_damaged(model, batch, at, byte, extra, among)
}

fn is_refused_when_damaged(
  model: Model,
  batch: [u8],
  at: Size,
  byte: u8,
  extra: [u8],
  among: Place,
) -> Bool {
  proved require batch_format.is_whole(batch)

  claim result

  var longer = copy batch, changed = copy batch
  longer.extend(extra)
  if not (extra.is_empty() or is_refused(model, longer, among)) { return false }
  if at >= batch.size { return true }

  proof if byte != batch[at] {
    envelope.changing_a_byte_breaks_the_seal(batch, batch.load_le32(0), at, byte)
  }

  changed[at] = byte
  is_refused(model, batch[..at], among) and (byte == batch[at] or is_refused(model, changed, among))
}

pub fn entries_need_their_own_model(
  packer: Model,
  other: Model,
  collections: [List<Entry>],
  among: Place,
) -> Bool {
  proved require all_totals_fit(collections)

  claim succeeds and result

  batch = packer.pack_entries_batch(collections)
  proof batch_format.entries_name_their_model(packer.book(), batch, each_canonical(collections))
  packer.fingerprint == other.fingerprint or is_refused(other, batch, among)
}

// As entries, a whole batch is only refused for its model, or for its collections and entries.
pub fn the_limit_counts_entries(
  packer: Model,
  reader: Model,
  collections: [List<Entry>],
  max_items: Size,
) -> List<List<Entry>> {
  spec owned = each_canonical(collections)
  spec items = owned.size + entry_count(owned)

  proved require all_totals_fit(collections), items <= 1 << 56

  claim if reader.fingerprint != packer.fingerprint {
    fails :wrong_model(packer.fingerprint)
  } else if items > max_items {
    fails :too_large(max_items)
  } else if reader.book() == packer.book() {
    succeeds and result == owned
  }

  batch = packer.pack_entries_batch(collections)
  proof batch_format.entries_read_back(packer.book(), batch, owned, max_items)
  reader.unpack_entries_batch(batch, max_items)
}

// As lists, it's refused just if it has too many copies, and the refusal names the limit.
pub fn as_lists_the_limit_counts_copies(
  model: Model,
  collections: [List<Entry>],
  max_items: Size,
) -> List<List<Card>> {
  spec owned = each_canonical(collections)

  proved require all_totals_fit(collections), owned.size + entry_count(owned) <= 1 << 56

  claim if item_count(owned) > max_items {
    fails :too_large(max_items)
  } else if not all_fit_lists(owned) {
    fails :too_large(4_294_967_295)
  } else {
    succeeds and result == expansion.each_expanded(owned)
  }

  batch = model.pack_entries_batch(collections)
  proof batch_format.entries_read_back(model.book(), batch, owned, max_items)
  proof expansion.entries_are_no_more_than_copies(owned)
  model.unpack_batch(batch, max_items)
}

// Which batches are refused, and for what reason.
part of proved

// Every way that a stored batch can have been packed. A law that takes one covers them all.
pub type Origin =
  | lists(List<List<Card>>)               // By `pack_batch`, with a seed or without.
  | entries(List<List<Entry>>)            // By `pack_entries_batch`.
  | unseeded(List<List<Card>>, List<u8>)  // By a version before the seed, into these bytes.

spec fn Origin.is_possible(self, packer: Model) -> Bool {
  match self {
    :lists(_) => true
    :entries(collections) => all_totals_fit(collections)
    :unseeded(collections, stored) => stored == unseeded_bytes(packer, collections)
  }
}

// How many collections and cards the batch has, or collections and entries.
spec fn Origin.items(self) -> Int {
  match self {
    :lists(collections) | :unseeded(collections, _) => collections.size + card_count(collections)
    :entries(collections) => collections.size + entry_count(each_canonical(collections))
  }
}

fn Origin.batch(self, packer: Model) -> List<u8> {
  proved require @is_possible(packer)

  claim succeeds and batch_format.is_whole(result)
  claim if succeeds and batch_format.header_of(result) is some(header) {
    header.fingerprint == packer.fingerprint
  }

  claim if succeeds and @items() <= 1 << 56 {
    batch_format.header_of(result) is some(header)
      and header.collection_count + header.card_or_entry_count == @items()
  }

  spec book = packer.book()
  spec is_countable = @items() <= 1 << 56
  match self {
    :lists(collections) => {
      batch = packer.pack_batch(collections)
      proof batch_format.a_batch_names_its_model(layout_for(collections), book, collections)
      proof if is_countable {
        batch_format.a_batch_states_its_counts(layout_for(collections), book, collections)
      }

      batch
    }
    :entries(collections) => {
      batch = packer.pack_entries_batch(collections)
      proof batch_format.entries_name_their_model(book, batch, each_canonical(collections))
      proof if is_countable {
        batch_format.entries_read_back(book, batch, each_canonical(collections), 0)
      }

      batch
    }
    :unseeded(collections, stored) => {
      proof batch_format.a_batch_names_its_model(:lists, book, collections)
      stored
    }
  }
}

pub type Damage = cut_to(Size) | extended_by(List<u8>) | byte_set(Size, u8)

// A batch that's cut short anywhere, or has bytes added, or has any one byte changed, is refused.
pub fn damage_is_refused(model: Model, origin: Origin, damage: Damage, among: Place) -> Bool {
  proved require origin.is_possible(model)

  claim succeeds and result

  var batch = origin.batch(model)
  match damage {
    :cut_to(size) => {
      if size >= batch.size { return true }
      batch.truncate(size)
    }
    :extended_by(extra) => {
      if extra.is_empty() { return true }
      batch.extend(extra)
    }
    :byte_set(at, byte) => {
      if at >= batch.size or batch[at] == byte { return true }
      proof envelope.changing_a_byte_breaks_the_seal(batch, batch.load_le32(0), at, byte)
      batch[at] = byte
    }
  }

  is_refused(model, batch, among)
}

pub fn another_model_is_refused(packer: Model, other: Model, origin: Origin, among: Place) -> Bool {
  proved require origin.is_possible(packer)

  claim succeeds and result

  batch = origin.batch(packer)
  packer.fingerprint == other.fingerprint or is_refused(other, batch, among)
}

// A caller may throw away a batch that it's told is damaged. So if a whole one needs another
// model or is over the limit, either reader says that, and names the model or the limit.
pub fn a_whole_batch_is_refused_for_the_right_reason(
  packer: Model,
  reader: Model,
  origin: Origin,
  max_items: Size,
  is_read_as_lists: Bool,
) {
  proved require origin.is_possible(packer), origin.items() <= 1 << 56

  claim if reader.fingerprint != packer.fingerprint {
    fails :wrong_model(packer.fingerprint)
  } else if origin.items() > max_items {
    fails :too_large(max_items)
  }

  batch = origin.batch(packer)
  if is_read_as_lists {
    _ = reader.unpack_batch(batch, max_items)
  } else {
    _ = reader.unpack_entries_batch(batch, max_items)
  }
}

// A batch of entries that's read as lists by its own model is refused just if it has too many
// copies, and the refusal names the limit.
pub fn as_lists_the_limit_counts_copies(
  model: Model,
  collections: [List<Entry>],
  max_items: Size,
) -> List<List<Card>> {
  spec owned = each_canonical(collections)

  proved require all_totals_fit(collections), owned.size + entry_count(owned) <= 1 << 56

  claim if item_count(owned) > max_items {
    fails :too_large(max_items)
  } else if not all_fit_lists(owned) {
    fails :too_large(max_collection_size)
  } else {
    succeeds and result == expansion.each_expanded(owned)
  }

  batch = model.pack_entries_batch(collections)
  proof batch_format.entries_read_back(model.book(), batch, owned, max_items)
  proof expansion.entries_are_no_more_than_copies(owned)
  model.unpack_batch(batch, max_items)
}

// The batches on either side of one, and the limit that they're all unpacked with.
pub data Place { earlier: List<List<u8>>, later: List<List<u8>>, max_items: Size }

// It's refused both alone and among others, whether it's read as lists or as entries.
fn is_refused(model: Model, batch: [u8], among: Place) -> Bool {
  claim result == not batch_format.reads_as_entries(model.book(), batch, among.max_items)

  var batches = copy among.earlier
  batches.push(copy batch)
  batches.extend(among.later)
  fails_alone(model, batch, among.max_items)
    and fails_together(model, batches, among.max_items)
    and entries_fail_alone(model, batch, among.max_items)
    and entries_fail_together(model, batches, among.max_items)
}

fn fails_alone(model: Model, batch: [u8], max_items: Size) -> Bool {
  _ = model.unpack_batch(batch, max_items) catch _ { return true }
  false
}

fn fails_together(model: Model, batches: [List<u8>], max_items: Size) -> Bool {
  _ = model.unpack(batches, max_items) catch _ { return true }
  false
}

fn entries_fail_alone(model: Model, batch: [u8], max_items: Size) -> Bool {
  _ = model.unpack_entries_batch(batch, max_items) catch _ { return true }
  false
}

fn entries_fail_together(model: Model, batches: [List<u8>], max_items: Size) -> Bool {
  _ = model.unpack_entries(batches, max_items) catch _ { return true }
  false
}

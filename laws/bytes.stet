// What a batch's bytes depend on, and what they don't.
part of proved

// One player's collection can be read from its batch alone, whichever coder packed it.
pub fn pack_is_pack_batch_on_each_part(
  model: Model,
  collections: [List<Card>],
  batch_size: Size,
  index: Size,
) -> Bool {
  require batch_size > 0, index < collections.size.ceil_div(batch_size)

  claim result

  part = collections[index * batch_size..].first_items(batch_size)
  model.pack(collections, batch_size)[index] == model.pack_batch(part)
}

pub fn pack_entries_is_pack_entries_batch_on_each_part(
  model: Model,
  collections: [List<Entry>],
  batch_size: Size,
  index: Size,
) -> Bool {
  require batch_size > 0, index < collections.size.ceil_div(batch_size)
  proved require all_totals_fit(collections)

  claim succeeds and result

  part = collections[index * batch_size..].first_items(batch_size)
  model.pack_entries(collections, batch_size)[index] == model.pack_entries_batch(part)
}

pub fn shuffling_never_changes_a_batch(model: Model, a: [List<Card>], b: [List<Card>]) -> Bool {
  proved require are_shuffles(a, b)

  claim result

  proof batch_format.shuffles_give_one_batch(model.book(), a, b)
  model.pack_batch(a) == model.pack_batch(b)
}

pub fn shuffling_never_changes_the_batches(
  model: Model,
  a: [List<Card>],
  b: [List<Card>],
  batch_size: Size,
) -> Bool {
  require batch_size > 0
  proved require are_shuffles(a, b)

  claim result

  (from_a, from_b) = (model.pack(a, batch_size), model.pack(b, batch_size))
  prove every i in 0..from_a.size { from_a[i] == from_b[i] } by {
    batch_format.shuffles_give_one_batch(
      model.book(),
      chunk(a, i, batch_size),
      chunk(b, i, batch_size),
    )
  }

  from_a == from_b
}

// So shuffling entries, splitting or joining them, or adding empty ones changes nothing.
pub fn the_bytes_depend_only_on_what_is_owned(
  model: Model,
  a: [List<Entry>],
  b: [List<Entry>],
  batch_size: Size,
) -> Bool {
  require batch_size > 0
  proved require all_totals_fit(a),
    a.size == b.size,
    every i in 0..a.size { own_the_same(a[i], b[i]) }

  claim succeeds and result

  proof ownership.same_holdings_same_forms(a, b)
  (from_a, from_b) = (model.pack_entries(a, batch_size), model.pack_entries(b, batch_size))
  prove every i in 0..from_a.size { from_a[i] == from_b[i] } by {
    ownership.same_holdings_same_forms(chunk(a, i, batch_size), chunk(b, i, batch_size))
  }

  from_a == from_b and model.pack_entries_batch(a) == model.pack_entries_batch(b)
}

// A batch only has other bytes than it did before the seed if it has a collection of more than
// 1,000 cards that aren't all the same. It then has a tag that those versions refuse.
pub fn only_a_large_collection_changes_a_batch(
  model: Model,
  collections: [List<Card>],
) -> List<u8> {
  claim if any cards in collections {
    cards.size > 1000 and any card in cards { card != cards[0] }
  } {
    result.load_le32(0) == "CPB2".bytes.load_le32(0)
  } else {
    result == unseeded_bytes(model, collections)
  }

  batch = model.pack_batch(collections)
  proof batch_format.a_batch_names_its_model(layout_for(collections), model.book(), collections)
  batch
}

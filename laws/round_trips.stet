// What was packed comes back, in either form.
part of proved

// Packs collections and saves the model, as a server does, and then loads it and unpacks them.
// Every collection comes back in its place, with the same cards in the same quantities.
pub fn every_collection_comes_back(
  model: Model,
  collections: [List<Card>],
  batch_size: Size,
  max_items: Size,
) -> List<List<Card>> {
  require batch_size > 0
  proved require all_fit(collections)
  proved require every index in 0..collections.size.ceil_div(batch_size) {
    part = chunk(collections, index, batch_size)
    part.size + card_count(part) <= max_items
  }

  claim succeeds and result == each_sorted(collections)
  claim if succeeds { are_shuffles(result, collections) }

  batches = model.pack(collections, batch_size)
  loaded = Model.from_bytes(model.to_bytes())
  proof batch_format.batches_read_back(model.book(), collections, batch_size, max_items, batches)
  loaded.unpack(batches, max_items)
}

// So do the collections of a single batch.
pub fn a_batch_comes_back(
  model: Model,
  collections: [List<Card>],
  max_items: Size,
) -> List<List<Card>> {
  proved require collections.size + card_count(collections) <= max_items

  claim succeeds and result == each_sorted(collections)
  claim never panics except [batch_format.too_many_cards]

  batch = model.pack_batch(collections)
  proof batch_format.a_batch_reads_back(
    layout_for(collections),
    model.book(),
    collections,
    max_items,
  )
  model.unpack_batch(batch, max_items)
}

// So do those of a batch from before the seed, however large they are, and in either form.
pub fn an_unseeded_batch_comes_back(
  model: Model,
  batch: [u8],
  collections: [List<Card>],
  max_items: Size,
) -> ProofOnly<Bool> {
  proved require all_fit(collections), batch == unseeded_bytes(model, collections)
  proved require collections.size + card_count(collections) <= max_items

  claim succeeds and result

  proof batch_format.a_batch_reads_back(:lists, model.book(), collections, max_items)
  proof batch_format.both_forms_agree(model.book(), batch, max_items)
  lists = model.unpack_batch(batch, max_items)
  owned = model.unpack_entries_batch(batch, max_items)
  proof_only(lists == each_sorted(collections) and expansion.are_two_forms(lists, owned))
}

// Packs entries and saves the model, and then loads it and unpacks them. Every collection comes
// back in its place, with each owned card once, in ascending order, and with its exact total.
pub fn every_total_comes_back(
  model: Model,
  collections: [List<Entry>],
  batch_size: Size,
  max_items: Size,
) -> List<List<Entry>> {
  require batch_size > 0
  proved require all_totals_fit(collections)
  proved require every index in 0..collections.size.ceil_div(batch_size) {
    part = each_canonical(chunk(collections, index, batch_size))
    part.size + entry_count(part) <= max_items
  }

  claim succeeds and result.size == collections.size
  claim if succeeds {
    every i in 0..result.size {
      is_canonical(result[i]) and own_the_same(result[i], collections[i])
    }
  }

  batches = model.pack_entries(collections, batch_size)
  loaded = Model.from_bytes(model.to_bytes())
  proof batch_format.entry_batches_read_back(
    model.book(),
    collections,
    batch_size,
    max_items,
    batches,
  )
  proof ownership.each_has_it_all(collections)
  loaded.unpack_entries(batches, max_items)
}

// So do those of a single batch, whatever their quantities, if the reader has the same model.
pub fn a_batch_of_entries_comes_back(
  packer: Model,
  reader: Model,
  collections: [List<Entry>],
  max_items: Size,
) -> List<List<Entry>> {
  spec owned = each_canonical(collections)

  proved require all_totals_fit(collections), owned.size + entry_count(owned) <= max_items
  proved require reader.book() == packer.book()

  claim succeeds and result == owned

  batch = packer.pack_entries_batch(collections)
  proof batch_format.entries_read_back(packer.book(), batch, owned, max_items)
  reader.unpack_entries_batch(batch, max_items)
}

// Entries also come back as lists, if they have few enough copies.
pub fn entries_come_back_as_lists(
  model: Model,
  collections: [List<Entry>],
  batch_size: Size,
  max_items: Size,
) -> List<List<Card>> {
  require batch_size > 0
  proved require all_totals_fit(collections)
  proved require every index in 0..collections.size.ceil_div(batch_size) {
    part = each_canonical(chunk(collections, index, batch_size))
    item_count(part) <= max_items and all_fit_lists(part)
  }

  claim succeeds and result.size == collections.size
  claim if succeeds {
    every i in 0..result.size { are_copies_of(result[i], collections[i]) }
  }

  batches = model.pack_entries(collections, batch_size)
  prove every index in 0..batches.size {
    part = each_canonical(chunk(collections, index, batch_size))
    part.size + entry_count(part) <= max_items
      and batch_format.reads_as_lists(model.book(), batches[index], max_items)
  } by {
    part = each_canonical(chunk(collections, index, batch_size))
    expansion.entries_are_no_more_than_copies(part)
    batch_format.entries_read_back(model.book(), batches[index], part, max_items)
  }

  proof {
    batch_format.entry_batches_read_back(model.book(), collections, batch_size, max_items, batches)
    batch_format.all_agree_in_both_forms(model.book(), batches, max_items)
    ownership.each_has_it_all(collections)
  }

  model.unpack(batches, max_items)
}

// Lists also come back as entries.
pub fn lists_come_back_as_entries(
  model: Model,
  collections: [List<Card>],
  batch_size: Size,
  max_items: Size,
) -> List<List<Entry>> {
  require batch_size > 0
  proved require all_fit(collections)
  proved require every index in 0..collections.size.ceil_div(batch_size) {
    part = chunk(collections, index, batch_size)
    part.size + card_count(part) <= max_items
  }

  claim succeeds and result.size == collections.size
  claim if succeeds {
    every i in 0..result.size {
      is_canonical(result[i]) and are_copies_of(collections[i], result[i])
    }
  }

  batches = model.pack(collections, batch_size)
  proof batch_format.batches_read_back(model.book(), collections, batch_size, max_items, batches)
  proof batch_format.all_agree_in_both_forms(model.book(), batches, max_items)
  model.unpack_entries(batches, max_items)
}

// Any batches that can be read as lists, in any mix of kinds, have the same holdings as entries.
pub fn both_readers_agree(model: Model, batches: [List<u8>], max_items: Size) -> ProofOnly<Bool> {
  claim succeeds and result

  lists = model.unpack(batches, max_items) catch _ { return proof_only(true) }
  owned = model.unpack_entries(batches, max_items)
  proof batch_format.all_agree_in_both_forms(model.book(), batches, max_items)
  proof_only(expansion.are_two_forms(lists, owned))
}

// A saved model loads, and then packs to the same bytes.
pub fn a_saved_model_loads(model: Model, collections: [List<Card>]) -> Bool {
  claim succeeds and result

  Model.from_bytes(model.to_bytes()).pack_batch(collections) == model.pack_batch(collections)
}

// Why a batch says the same in both forms, and why one of entries reads back.
part of batch

pub proof fn lists_ascend(book: Codebook, batch: [u8]) {
  require layout_of(batch) is not :entries

  claim every cards in lists_in(book, batch) {
    ranks.is_ascending(cards) and cards.size <= max_collection_size
  }

  codebook.unpacked_cards_ascend(book, state_of(batch) else State.empty(), stated_count(batch))
}

pub proof fn both_forms_agree(book: Codebook, batch: [u8], max_items: Int) {
  require reads_as_entries(book, batch, max_items)

  spec owned = entries_in(book, batch)

  claim expansion.are_two_forms(lists_in(book, batch), owned)
  claim owned.size + entry_count(owned) <= max_items

  if layout_of(batch) is not :entries {
    lists_ascend(book, batch)
    expansion.each_groups(lists_in(book, batch))
  } else {
    expansion.each_expands(owned)
  }
}

pub proof fn all_agree_in_both_forms(book: Codebook, batches: [List<u8>], max_items: Int) {
  require all_read_as_entries(book, batches, max_items)
  decreases batches.size

  claim expansion.are_two_forms(all_lists_in(book, batches), all_entries_in(book, batches))

  if batches.last() is some(last) {
    all_agree_in_both_forms(book, batches[..batches.size - 1], max_items)
    both_forms_agree(book, last, max_items)
  }
}

pub proof fn entries_name_their_model(book: Codebook, batch: [u8], owned: [List<Entry>]) {
  require batch == bytes_for_entries(book, owned), batch.size <= 1 << 56

  claim layout_of(batch) is :entries and is_whole(batch)
  claim if header_of(batch) is some(header) { header.fingerprint == book.fingerprint }

  state = entry_stack.packed(book, owned)
  envelope.sealing_works(
    Layout.entries.tag,
    body_with(book.fingerprint, owned.size, entry_count(owned), state),
  )
}

pub proof fn entries_read_back(book: Codebook, batch: [u8], owned: [List<Entry>], max_items: Int) {
  require book.is_valid(), is_batch_of_entries(book, batch, owned), batch.size <= 1 << 56
  require owned.size + entry_count(owned) <= 1 << 56

  claim layout_of(batch) is :entries and is_whole(batch) and entries_in(book, batch) == owned
  claim header_of(batch) is some(header)
    and (header.fingerprint, header.collection_count, header.card_or_entry_count)
      == (book.fingerprint, owned.size, entry_count(owned))
  claim reads_as_entries(book, batch, max_items) == (owned.size + entry_count(owned) <= max_items)

  (count, cards, state) = (owned.size, entry_count(owned), entry_stack.packed(book, owned))
  envelope.sealing_works(Layout.entries.tag, body_with(book.fingerprint, count, cards, state))
  a_body_reads_back(:entries, book.fingerprint, count, cards, state)
  entry_stack.the_collections_come_back(book, owned)
}

// `batches` is the first of those that the collections are packed into.
pub proof fn entry_batches_read_back(
  book: Codebook,
  collections: [List<Entry>],
  batch_size: Int,
  max_items: Size,
  batches: [List<u8>],
) {
  require book.is_valid(), batch_size > 0, batches.size <= collections.size.ceil_div(batch_size)
  require every index in 0..batches.size {
    part = each_canonical(chunk(collections, index, batch_size))
    is_batch_of_entries(book, batches[index], part)
      and batches[index].size <= 1 << 56
      and part.size + entry_count(part) <= max_items
  }

  decreases batches.size

  claim all_read_as_entries(book, batches, max_items)
  claim all_entries_in(book, batches)
    == each_canonical(collections[..min(batches.size * batch_size, collections.size)])

  if batches.size > 0 {
    last = batches.size - 1
    part = chunk(collections, last, batch_size)
    entry_batches_read_back(book, collections, batch_size, max_items, batches[..last])
    entries_read_back(book, batches[last], each_canonical(part), max_items)
  }
}

// Holdings that are packed as plain lists read back as the same entries.
pub proof fn copies_read_back(book: Codebook, owned: [List<Entry>], max_items: Size) {
  spec lists = each_expanded(owned)
  spec batch = bytes_for(book, lists)

  require book.is_valid(), batch.size <= 1 << 56, limit_passed(owned, max_items) is none
  require every entries in owned { ownership.is_canonical(entries) }

  claim reads_as_entries(book, batch, max_items) and entries_in(book, batch) == owned

  a_batch_reads_back(layout_for(lists), book, lists, max_items)
  both_forms_agree(book, batch, max_items)
  expansion.each_expands(owned)
  found = entries_in(book, batch)
  prove every i in 0..owned.size { found[i] == owned[i] } by {
    ownership.only_one_canonical_form(found[i], owned[i])
    ownership.only_one_canonical_form(owned[i], owned[i])
  }
}

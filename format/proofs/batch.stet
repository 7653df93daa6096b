// Why a batch reads back, and how several batches' collections fit together.
part of batch

proof fn a_body_reads_back(
  layout: Layout,
  fingerprint: u64,
  count: Size,
  cards: Size,
  state: State,
) {
  spec body = body_with(fingerprint, count, cards, state)

  claim header_in(layout, body) is some(header)
    and (header.fingerprint, header.collection_count, header.card_or_entry_count)
      == (fingerprint, count, cards)
    and State.read(body[header.size..]) == state

  leb128.reads_back(body[8..], u64(count))
  prove body[8 + leb128.encoding(count).size + leb128.encoding(cards).size..] == state.bytes()
  stack.a_stack_reads_back(state)
}

pub proof fn a_batch_reads_back(
  layout: Layout,
  book: Codebook,
  collections: [List<u32>],
  max_items: Size,
) {
  spec batch = bytes_as(layout, book, collections)

  require layout is not :entries, book.is_valid(), all_fit(collections), batch.size <= 1 << 56
  require collections.size + card_count(collections) <= max_items

  claim reads_as_lists(book, batch, max_items) and lists_in(book, batch) == each_sorted(collections)

  (count, cards) = (collections.size, card_count(collections))
  state = book.packed(layout.bottom(), collections)
  envelope.sealing_works(layout.tag, body_with(book.fingerprint, count, cards, state))
  a_body_reads_back(layout, book.fingerprint, count, cards, state)
  codebook.the_collections_come_back(book, layout.bottom(), collections)
}

pub proof fn a_batch_names_its_model(layout: Layout, book: Codebook, collections: [List<u32>]) {
  spec batch = bytes_as(layout, book, collections)

  require batch.size <= 1 << 56

  claim envelope.is_sealed(batch, layout.tag) and layout_of(batch) == layout
  claim if header_of(batch) is some(header) { header.fingerprint == book.fingerprint }

  state = book.packed(layout.bottom(), collections)
  envelope.sealing_works(
    layout.tag,
    body_with(book.fingerprint, collections.size, card_count(collections), state),
  )
}

pub proof fn a_batch_states_its_counts(layout: Layout, book: Codebook, collections: [List<u32>]) {
  spec batch = bytes_as(layout, book, collections)

  require batch.size <= 1 << 56, collections.size + card_count(collections) <= 1 << 56

  claim header_of(batch) is some(header)
    and (header.collection_count, header.card_or_entry_count)
      == (collections.size, card_count(collections))
}

pub proof fn shuffles_give_one_batch(book: Codebook, a: [List<u32>], b: [List<u32>]) {
  require codebook.are_shuffles(a, b)

  claim bytes_for(book, a) == bytes_for(book, b) and card_count(a) == card_count(b)

  codebook.shuffles_pack_alike(book, layout_for(a).bottom(), a, b)
}

pub proof fn collections_join(book: Codebook, batches: [List<u8>], middle: Int, end: Int) {
  require 0 <= middle <= end <= batches.size
  decreases end

  claim all_lists_in(book, batches[..end])
    == all_lists_in(book, batches[..middle]) + all_lists_in(book, batches[middle..end])

  if middle < end { collections_join(book, batches, middle, end - 1) }
}

pub proof fn one_of_all(book: Codebook, batches: [List<u8>], at: Int) {
  require 0 <= at < batches.size

  spec from = total_count(batches[..at])
  spec to = total_count(batches[..at + 1])

  claim from + stated_count(batches[at]) == to <= total_count(batches)
  claim all_lists_in(book, batches)[from..to] == lists_in(book, batches[at])
}

pub proof fn items_are_limited(book: Codebook, batches: [List<u8>], max_items: Int) {
  require all_read_as_lists(book, batches, max_items)
  decreases batches.size

  spec all = all_lists_in(book, batches)

  claim all.size + card_count(all) <= batches.size * max_items

  unfold all_lists_in(book, batches)
  if batches.size > 0 {
    items_are_limited(book, batches[..batches.size - 1], max_items)
  }
}

// `batches` is the first of those that the collections are packed into.
pub proof fn batches_read_back(
  book: Codebook,
  collections: [List<u32>],
  batch_size: Int,
  max_items: Size,
  batches: [List<u8>],
) {
  require book.is_valid(), batch_size > 0, batches.size <= collections.size.ceil_div(batch_size)
  require every index in 0..batches.size {
    part = chunk(collections, index, batch_size)
    batches[index] == bytes_for(book, part)
      and batches[index].size <= 1 << 56
      and all_fit(part)
      and part.size + card_count(part) <= max_items
  }

  decreases batches.size

  claim all_read_as_lists(book, batches, max_items)
  claim all_lists_in(book, batches)
    == each_sorted(collections[..min(batches.size * batch_size, collections.size)])

  unfold all_lists_in(book, batches)
  if batches.size > 0 {
    last = batches.size - 1
    part = chunk(collections, last, batch_size)
    batches_read_back(book, collections, batch_size, max_items, batches[..last])
    a_batch_reads_back(layout_for(part), book, part, max_items)
    prove collections[..min(batches.size * batch_size, collections.size)]
      == collections[..last * batch_size] + part
  }
}

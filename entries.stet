// The calls for collections that are kept as entries, each a card and a quantity.
part of cardpack

// Some copies of one card. A collection's entries may come in any order. Those for the same card
// add up, and a card whose total is 0 isn't owned.
pub type Entry = ownership.Entry

// Names the first collection in which a card's total doesn't fit a quantity, by its `position` from
// 0, and its lowest such `card`.
pub type TooManyCopies = totals.TooManyCopies

// Counts, on all cores, how many players own each card, how many different cards each one owns, and
// how common each quantity is.
pub fn Model.learn_entries(sample: [List<Entry>]) -> Model fails TooManyCopies {
  claim succeeds == all_totals_fit(sample)
  claim if fails excess { excess.is_first_in(sample, 0) }

  Model.of_counts(counting.count_entries(sample))
}

// Packs collections of entries into batches, on all cores, as `pack` does for plain lists.
pub fn Model.pack_entries(
  self,
  collections: [List<Entry>],
  batch_size: Size = default_batch_size,
) -> List<List<u8>> fails TooManyCopies {
  require batch_size > 0

  claim succeeds == all_totals_fit(collections)
  claim if succeeds { @are_entry_batches_for(result, collections, batch_size) }
  claim if fails excess { excess.is_first_in(collections, 0) }

  outcomes = parallel.filled_by(collections.size.ceil_div(batch_size), index => {
    @pack_entries_at(collections, index, batch_size)
  })

  var batches = List<List<u8>>()
  for index, outcome in take outcomes {
    // This is why the first batch to fail has the first excess of all.
    invariant totals.all_fit_before(collections, index * batch_size)
    invariant batches.size == index and every i in 0..index {
      @is_entry_batch_for(batches[i], chunk(collections, i, batch_size))
    }

    proof totals.one_more_chunk(collections, index, batch_size)
    match take outcome {
      :done(batch) => batches.push(batch)
      :failed(excess) => fail excess
    }
  }

  batches
}

// Packs batch number `index`.
fn Model.pack_entries_at(
  self,
  collections: [List<Entry>],
  index: Size,
  batch_size: Size,
) -> Outcome<List<u8>, TooManyCopies> {
  proved require batch_size > 0, index < collections.size.ceil_div(batch_size)

  claim @is_packing_of(result, collections, index, batch_size)
  claim never panics except [batch_format.too_many_cards]
  claim terminates

  part = chunk_at(collections, index, batch_size)
  owned = totals.add_up_each(part, index * batch_size) catch excess { return :failed(excess) }
  :done(@pack_totals(owned))
}

// Unpacks batches of either kind on all cores, and joins their collections. `max_items` applies to
// each batch, as in `unpack_entries_batch`.
pub fn Model.unpack_entries(
  self,
  batches: [List<u8>],
  max_items: Size = system.default_decode_limit,
) -> List<List<Entry>> fails BadBatch {
  claim succeeds == all_read_as_entries(@book(), batches, max_items)
  claim if succeeds { result == all_entries_in(@book(), batches) }
  claim if fails bad {
    bad.index < batches.size
      and all_read_as_entries(@book(), batches[..bad.index], max_items)
      and @unpack_entries_batch(batches[bad.index], max_items) fails bad.reason
  }

  claim never panics
  claim terminates

  unpack_each(batches, batch => @unpack_entries_batch(batch, max_items))
}

// Packs collections of entries into one batch.
pub fn Model.pack_entries_batch(self, collections: [List<Entry>]) -> List<u8> fails TooManyCopies {
  claim succeeds == all_totals_fit(collections)
  claim if succeeds { @is_entry_batch_for(result, collections) }
  claim if fails excess { excess.is_first_in(collections, 0) }
  claim never panics except [batch_format.too_many_cards]
  claim terminates

  @pack_totals(totals.add_up_each(collections, 0))
}

fn Model.pack_totals(self, collections: [List<Entry>]) -> List<u8> {
  proved require every entries in collections { is_canonical(entries) }

  claim batch_format.is_batch_of_entries(@book(), result, collections)
  claim never panics except [batch_format.too_many_cards]
  claim terminates

  cards = collections.map(totals.cards_of)
  prove every i in 0..cards.size { cards[i] == entry_stack.cards_in(collections[i]) }
  card_count = batch_format.count_cards(cards)
  var stack = Layout.entries.starting_stack()
  for i, entries in reverse collections {
    invariant stack.state() == entry_stack.packed(@book(), collections[i..])

    quantity_coder.push(edit stack, @quantities, entries)
    multiset.push(edit stack, @cards, cards[i])
    @sizes.push(edit stack, u32(cards[i].size))
  }

  batch_format.seal(:entries, @fingerprint, collections.size, card_count, stack)
}

// Returns a batch's collections in the order they were given. Each has every owned card once, with
// its total, in ascending order of card.
//
// `max_items` limits the collections and entries, counted together. If the batch was packed from
// plain lists, then every copy has to be decoded, so it limits the collections and copies.
pub fn Model.unpack_entries_batch(
  self,
  batch: [u8],
  max_items: Size = system.default_decode_limit,
) -> List<List<Entry>> fails Refusal {
  claim succeeds == reads_as_entries(@book(), batch, max_items)
  claim if succeeds { result == entries_in(@book(), batch) }
  claim if succeeds {
    result.size + entry_count(result) <= max_items
      and every entries in result { is_canonical(entries) }
  } by {
    batch_format.both_forms_agree(@book(), batch, max_items)
  }

  claim if fails reason {
    batch_format.is_true_of(reason, batch, @fingerprint, max_items)
  }

  claim never panics
  claim terminates

  (header, stack) = batch_format.open(batch, @fingerprint, max_items)
  if header.layout is :entries { return @decode_entries(header, stack) }
  proof batch_format.lists_ascend(@book(), batch)
  @decode_lists(header, stack).map(cards => copies.group(cards))
}

// The rest of this file is only for the proofs.

// These are the bytes for the collections' canonical forms.
internal spec fn Model.is_entry_batch_for(self, batch: [u8], collections: [List<Entry>]) -> Bool {
  batch_format.is_batch_of_entries(@book(), batch, each_canonical(collections))
}

// Each batch has the bytes that `pack_entries_batch` gives for its part of the collections.
internal spec fn Model.are_entry_batches_for(
  self,
  batches: [List<u8>],
  collections: [List<Entry>],
  batch_size: Int,
) -> Bool {
  batch_size > 0
    and batches.size == collections.size.ceil_div(batch_size)
    and every i in 0..batches.size {
      @is_entry_batch_for(batches[i], chunk(collections, i, batch_size))
    }
}

spec fn Model.is_packing_of(
  self,
  outcome: Outcome<List<u8>, TooManyCopies>,
  collections: [List<Entry>],
  index: Int,
  size: Int,
) -> Bool {
  totals.is_verdict_on(outcome, collections, index, size) and match outcome {
    :done(batch) => @is_entry_batch_for(batch, chunk(collections, index, size))
    :failed(_) => true
  }
}

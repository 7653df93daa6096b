// Packs trading-card collections without paying for the order of their cards.
//
// Learn a Model from some typical collections, and use it to `pack` and `unpack` them. A collection
// is a plain list of copies here, and entries.stet has the same calls for cards with quantities.
// gifts.stet has the call that adds cards to a stored batch.

pub module

import parallel
import system
import sorted/numbers
import ./coder/ans { Stack }
import ./coder/catalog { Catalog }
import ./coder/chunks { Outcome, chunk_at }
import ./coder/copies
import ./coder/counting
import ./coder/distribution { Distribution }
import ./coder/hand { Hand }
import ./coder/multiset
import ./coder/quantity_coder
import ./coder/quick
import ./coder/shares
import ./coder/tables { Tables }
import ./coder/totals
import ./format/batch as batch_format {
  Header, Layout, all_entries_in, all_lists_in, all_read_as_entries, all_read_as_lists, bytes_for,
  entries_in, lists_in, reads_as_entries, reads_as_lists,
}
import ./format/envelope
import ./format/limits
import ./format/refusal
import ./format/saved_model
import ./reference/codebook { Codebook, chunk }
import ./reference/collection { Work }
import ./reference/entry_stack { entry_count }
import ./reference/expansion
import ./reference/ownership { all_totals_fit, each_canonical, is_canonical }

part entries, gifts, unpacking

must only panic explicitly
must terminate

// Any number can name a card, and the numbers needn't be close together.
pub type Card = u32

// Why a batch or a saved model can't be read.
pub type Refusal = refusal.Refusal

// The most cards that a plain list can have, counting duplicates. A collection of entries can have
// this many different cards.
pub const max_collection_size = limits.max_collection_size

// How popular each card is, and how common each size of collection and each quantity is. Any model
// can pack any collection in either form, and a good one makes it smaller. A batch can only be
// unpacked with the model that packed it, so keep each model for as long as its batches.
pub type Model {
  cards: Distribution,
  sizes: Distribution,
  // A model that was learned from plain lists knows none.
  quantities: Distribution,
  // The cards again, for the fast coders. Without it, only the general ones run.
  catalog: Catalog?,
  // A hash of the model, which a batch records. Use it to name a saved model.
  pub readonly fingerprint: u64,
}
  claim if @catalog is some(catalog) { catalog.spans() == @cards.spans }
  claim @fingerprint == saved_model.fingerprint_for(@cards, @sizes, @quantities)

// Counts the cards in some typical collections, on all cores. Their order makes no difference.
// Like `pack`, it panics if a collection is larger than `max_collection_size`.
pub fn Model.learn(sample: [List<Card>]) -> Model { Model.of_counts(counting.count_lists(sample)) }

fn Model.of_counts(counts: counting.Counts) -> Model {
  Model.of(
    Distribution.of_counts(counts.cards),
    Distribution.of_counts(counts.sizes),
    Distribution.of_counts(counts.quantities),
  )
}

fn Model.of(
  take cards: Distribution,
  take sizes: Distribution,
  take quantities: Distribution,
) -> Model {
  claim result.cards.spans == cards.spans and result.sizes.spans == sizes.spans
  claim result.quantities.spans == quantities.spans

  fingerprint = saved_model.fingerprint(cards, sizes, quantities)
  Model { catalog: Catalog.of(cards.spans), cards, sizes, quantities, fingerprint }
}

// Returns the bytes to store, for `Model.from_bytes`.
pub fn Model.to_bytes(self) -> List<u8> {
  claim result == @saved()

  saved_model.seal(@cards, @sizes, @quantities)
}

// Loads a model that `to_bytes` saved. Only load one that you trust.
pub fn Model.from_bytes(bytes: [u8]) -> Model fails Refusal {
  claim if succeeds {
    envelope.is_sealed(bytes, saved_model.tag_for(result.quantities))
  }

  claim every model: Model {
    if bytes == model.saved() { succeeds and result.book() == model.book() }
  }

  claim never panics
  claim terminates

  saved_model.Contents { cards, sizes, quantities } = saved_model.open(bytes)
  Model.of(cards, sizes, quantities)
}

// A batch takes about 40 to 60 bytes besides its collections. At this size that's too little to
// notice, and unpacking a batch to reach one player still takes under a millisecond.
pub const default_batch_size = 1024

// Packs collections into batches, on all cores. Collection `i` is number `i % batch_size` in batch
// `i / batch_size`, and each batch can be stored and unpacked by itself.
pub fn Model.pack(
  self,
  collections: [List<Card>],
  batch_size: Size = default_batch_size,
) -> List<List<u8>> {
  require batch_size > 0

  claim @are_batches_for(result, collections, batch_size)

  batch_count = collections.size.ceil_div(batch_size)
  if @suits_lanes(batch_count) and @tables() is some(tables) {
    return shares.pack(tables, collections, batch_size)
  }

  parallel.filled_by(batch_count, index => @pack_batch(chunk_at(collections, index, batch_size)))
}

// The first batch that was refused, by its position in the list, and why.
pub data BadBatch { index: Size, reason: Refusal }

pub BadBatch is Shown {
  fn text(self) -> Text { "batch {@index}: {@reason}" }
}

// Unpacks batches of either kind on all cores, and joins their collections. `max_items` applies to
// each batch, as in `unpack_batch`.
pub fn Model.unpack(
  self,
  batches: [List<u8>],
  max_items: Size = system.default_decode_limit,
) -> List<List<Card>> fails BadBatch {
  claim succeeds == all_read_as_lists(@book(), batches, max_items)
  claim if succeeds { result == all_lists_in(@book(), batches) }
  claim if succeeds {
    result.size + codebook.card_count(result) <= batches.size * max_items
  } by {
    batch_format.items_are_limited(@book(), batches, max_items)
  }

  claim if fails bad {
    bad.index < batches.size
      and all_read_as_lists(@book(), batches[..bad.index], max_items)
      and @unpack_batch(batches[bad.index], max_items) fails bad.reason
  }

  claim never panics
  claim terminates

  if @suits_lanes(batches.size) and @tables() is some(tables) {
    if shares.unpack(tables, batches, max_items) is some(all) { return all }
  }

  unpack_each(batches, batch => @unpack_batch(batch, max_items))
}

// Packs collections into one batch. They share a stack, so each borrows bits from those that were
// packed before it. If one is large, the stack starts with some bits to lend. It panics if a
// collection is larger than `max_collection_size`.
pub fn Model.pack_batch(self, collections: [List<Card>]) -> List<u8> {
  claim result == bytes_for(@book(), collections) and codebook.all_fit(collections)
  claim never panics except [batch_format.too_many_cards]
  claim terminates

  card_count = batch_format.count_cards(collections)
  layout = batch_format.choose_layout(collections)
  var stack = layout.starting_stack()
  for i, collection in reverse collections {  // What's pushed last is unpacked first.
    invariant stack.state() == @book().packed(layout.bottom(), collections[i..])

    var cards = copy collection
    numbers.sort_u32s(edit cards)
    multiset.push(edit stack, @cards, cards)
    @sizes.push(edit stack, u32(cards.size))
  }

  batch_format.seal(layout, @fingerprint, collections.size, card_count, stack)
}

// Returns a batch's collections in the order they were given, each with its cards in ascending
// order. The batch may have been packed from entries, and is then too large if a collection has
// more than `max_collection_size` copies.
//
// A few bytes can stand for billions of cards, each of which takes 4 bytes here. So if the batch
// may be of entries, or isn't your own, set `max_items`, which limits the collections and cards,
// counted together.
pub fn Model.unpack_batch(
  self,
  batch: [u8],
  max_items: Size = system.default_decode_limit,
) -> List<List<Card>> fails Refusal {
  claim succeeds == reads_as_lists(@book(), batch, max_items)
  claim if succeeds { result == lists_in(@book(), batch) }
  claim if succeeds {
    result.size + result.sum(collection => collection.size) <= max_items
  }

  claim if fails reason {
    if reads_as_entries(@book(), batch, max_items) {
      reason is :too_large(limit)
        and expansion.limit_passed(entries_in(@book(), batch), max_items) == limit
    } else {
      batch_format.is_true_of(reason, batch, @fingerprint, max_items)
    }
  }

  claim if fails { copies.expand never called }
  claim never panics
  claim terminates

  (header, stack) = batch_format.open(batch, @fingerprint, max_items)
  if header.layout is not :entries { return @decode_lists(header, stack) }
  collections = @decode_entries(header, stack)
  if copies.limit_passed(collections, max_items) is some(limit) { fail :too_large(limit) }
  collections.map(entries => copies.expand(entries))
}

// Tests ask this too, to be sure that they reach the lanes.
internal fn Model.suits_lanes(self, batch_count: Size) -> Bool {
  shares.suit_lanes(@cards, batch_count)
}

// Returns none if the model has too many cards for the lanes.
fn Model.tables(self) -> Tables? {
  claim if result is some(tables) { tables.book() == @book() }

  catalog = try @catalog
  Tables.new(@cards, @sizes, @quantities, catalog, @fingerprint)
}

// The rest of this file is only for the proofs.

// All of a model that its batches depend on.
internal spec fn Model.book(self) -> Codebook {
  claim result.is_valid() and result.fingerprint == @fingerprint

  Codebook {
    cards: @cards.spans,
    sizes: @sizes.spans,
    quantities: @quantities.spans,
    fingerprint: @fingerprint,
  }
}

// Each batch has the bytes that `pack_batch` gives for its part of the collections.
internal spec fn Model.are_batches_for(
  self,
  batches: [List<u8>],
  collections: [List<Card>],
  batch_size: Int,
) -> Bool {
  batch_size > 0
    and batches.size == collections.size.ceil_div(batch_size)
    and every i in 0..batches.size {
      batches[i] == bytes_for(@book(), chunk(collections, i, batch_size))
    }
}

// What `to_bytes` returns.
internal spec fn Model.saved(self) -> [u8] { saved_model.bytes_for(@cards, @sizes, @quantities) }

// Packs trading-card collections without paying for the order of their cards.
//
// Learn a Model from some typical collections, and use it to `pack` and `unpack` them. A collection
// is a plain list of copies here, and entries.stet has the same calls for cards with quantities.
// gifts.stet has the call that adds cards to a stored batch.

pub module

import parallel
import system
import sorted/numbers
import ./coder/ans { Stack }
import ./coder/catalog { Catalog }
import ./coder/chunks { Outcome, chunk_at }
import ./coder/copies
import ./coder/counting
import ./coder/distribution { Distribution, are_positive }
import ./coder/hand { Hand }
import ./coder/lane_decoder
import ./coder/lane_encoder
import ./coder/lane_set { lane_count }
import ./coder/multiset
import ./coder/quantity_coder
import ./coder/quick
import ./coder/tables { Tables }
import ./coder/totals
import ./format/batch as batch_format {
  Header, Layout, all_read_as_lists, all_lists_in, bytes_for, lists_in, reads_as_lists,
  reads_as_entries, entries_in, all_entries_in, all_read_as_entries, share_start, total_count,
}
import ./format/envelope
import ./format/refusal
import ./format/saved_model
import ./reference/codebook { Codebook, chunk }
import ./reference/collection { Work }
import ./reference/entry_stack { entry_count }
import ./reference/expansion
import ./reference/ownership { all_totals_fit, each_canonical, is_canonical }
import ./reference/ranks

part entries, gifts

must only panic explicitly
must terminate

// Any number can name a card, and the numbers needn't be close together.
pub type Card = u32

// Why a batch or a saved model can't be read.
pub type Refusal = refusal.Refusal

// The most cards that a plain list can have, counting duplicates. A collection of entries can have
// this many different cards.
pub const max_collection_size = copies.max_list_size

// How popular each card is, and how common each size of collection and each quantity is. Any model
// can pack any collection in either form, and a good one makes it smaller. A batch can only be
// unpacked with the model that packed it, so keep each model for as long as its batches.
pub type Model {
  cards: Distribution,
  sizes: Distribution,
  // A model that was learned from plain lists knows none.
  quantities: Distribution,
  // The cards again, for the fast coders. Without it, only the general ones run.
  catalog: Catalog?,
  // A hash of the model, which a batch records. Use it to name a saved model.
  pub readonly fingerprint: u64,
}
  claim if @catalog is some(catalog) { catalog.spans() == @cards.spans }
  claim @fingerprint == saved_model.fingerprint_for(@cards, @sizes, @quantities)

// Counts the cards in some typical collections, on all cores. Their order makes no difference.
// Like `pack`, it panics if a collection is larger than `max_collection_size`.
pub fn Model.learn(sample: [List<Card>]) -> Model { Model.of_counts(counting.count_lists(sample)) }

fn Model.of_counts(counts: counting.Counts) -> Model {
  Model.of(
    Distribution.of_counts(counts.cards),
    Distribution.of_counts(counts.sizes),
    Distribution.of_counts(counts.quantities),
  )
}

fn Model.of(
  take cards: Distribution,
  take sizes: Distribution,
  take quantities: Distribution,
) -> Model {
  claim result.cards.spans == cards.spans and result.sizes.spans == sizes.spans
  claim result.quantities.spans == quantities.spans

  fingerprint = saved_model.fingerprint(cards, sizes, quantities)
  Model { catalog: Catalog.of(cards.spans), cards, sizes, quantities, fingerprint }
}

// Returns the bytes to store, for `Model.from_bytes`.
pub fn Model.to_bytes(self) -> List<u8> {
  claim result == @saved()

  saved_model.seal(@cards, @sizes, @quantities)
}

// Loads a model that `to_bytes` saved. Only load one that you trust.
pub fn Model.from_bytes(bytes: [u8]) -> Model fails Refusal {
  claim if succeeds {
    envelope.is_sealed(bytes, saved_model.tag_for(result.quantities))
  }

  claim every model: Model {
    if bytes == model.saved() { succeeds and result.book() == model.book() }
  }

  claim never panics
  claim terminates

  saved_model.Contents { cards, sizes, quantities } = saved_model.open(bytes)
  Model.of(cards, sizes, quantities)
}

// A batch takes about 40 to 60 bytes besides its collections. At this size that's too little to
// notice, and unpacking a batch to reach one player still takes under a millisecond.
pub const default_batch_size = 1024

// Packs collections into batches, on all cores. Collection `i` is number `i % batch_size` in batch
// `i / batch_size`, and each batch can be stored and unpacked by itself.
pub fn Model.pack(
  self,
  collections: [List<Card>],
  batch_size: Size = default_batch_size,
) -> List<List<u8>> {
  require batch_size > 0

  claim @are_batches_for(result, collections, batch_size)

  batch_count = collections.size.ceil_div(batch_size)
  if @suits_lanes(batch_count) and @catalog is some(catalog) {
    return pack_in_lanes(
      Tables.new(@cards, @sizes, @quantities, catalog, @fingerprint),
      collections,
      batch_size,
    )
  }

  parallel.filled_by(batch_count, index => @pack_batch(chunk_at(collections, index, batch_size)))
}

fn pack_in_lanes(tables: Tables, collections: [List<Card>], batch_size: Size) -> List<List<u8>> {
  require batch_size > 0

  claim result.size == collections.size.ceil_div(batch_size)
  claim every i in 0..result.size {
    result[i] == bytes_for(tables.book(), chunk(collections, i, batch_size))
  }

  var batches = List.filled(collections.size.ceil_div(batch_size), List<u8>())
  batches.parallel_chunks(batches_per_share(batches.size), (first, edit output) => {
    invariant every i in 0..min(first, batches.size) {
      batches[i] == bytes_for(tables.book(), chunk(collections, i, batch_size))
    }

    pack_share(tables, collections, batch_size, first, edit output)
  })

  batches
}

// Fills `output` with the batches from number `first` on.
fn pack_share(
  tables: Tables,
  collections: [List<Card>],
  batch_size: Size,
  first: Size,
  edit output: [List<u8>],
) {
  proved require batch_size > 0, output.size > 0
  proved require first + output.size <= collections.size.ceil_div(batch_size)

  claim every i in 0..output.size {
    output[i] == bytes_for(tables.book(), chunk(collections, first + i, batch_size))
  }

  claim never panics except [batch_format.too_many_cards]
  claim terminates

  proof codebook.chunks_of_a_share(collections, batch_size, first, output.size)
  share = collections[first * batch_size..].first_items(output.size * batch_size)
  lane_encoder.pack(tables, share, batch_size, edit output)
}

// The first batch that was refused, by its position in the list, and why.
pub data BadBatch { index: Size, reason: Refusal }

pub BadBatch is Shown {
  fn text(self) -> Text { "batch {@index}: {@reason}" }
}

// Unpacks batches of either kind on all cores, and joins their collections. `max_items` applies to
// each batch, as in `unpack_batch`.
pub fn Model.unpack(
  self,
  batches: [List<u8>],
  max_items: Size = system.default_decode_limit,
) -> List<List<Card>> fails BadBatch {
  claim succeeds == all_read_as_lists(@book(), batches, max_items)
  claim if succeeds { result == all_lists_in(@book(), batches) }
  claim if succeeds {
    result.size + codebook.card_count(result) <= batches.size * max_items
  } by {
    batch_format.items_are_limited(@book(), batches, max_items)
  }

  claim if fails bad {
    bad.index < batches.size
      and all_read_as_lists(@book(), batches[..bad.index], max_items)
      and @unpack_batch(batches[bad.index], max_items) fails bad.reason
  }

  claim never panics
  claim terminates

  if @suits_lanes(batches.size) and @unpack_in_lanes(batches, max_items) is some(all) { return all }

  outcomes = parallel.filled_by(batches.size, index => @outcome_of(batches[index], max_items))
  spec found = outcomes
  prove every i in 0..batches.size { @is_outcome_of(found[i], batches[i], max_items) }
  var collections = List<List<Card>>()
  for index, outcome in take outcomes {
    invariant all_read_as_lists(@book(), batches[..index], max_items)
    invariant collections == all_lists_in(@book(), batches[..index])

    match take outcome {
      :done(part) => collections.append(part)
      :failed(reason) => fail BadBatch { index, reason }
    }

    proof unfold all_lists_in(@book(), batches[..index + 1])
  }

  collections
}

fn Model.outcome_of(self, batch: [u8], max_items: Size) -> Outcome<List<List<Card>>, Refusal> {
  claim @is_outcome_of(result, batch, max_items)
  claim never panics
  claim terminates

  :done(@unpack_batch(batch, max_items) catch reason { return :failed(reason) })
}

// With fewer batches than this, sharing them among the cores does more good than filling lanes.
const min_batches_for_lanes = 4 * lane_count

// One unknown card takes its whole collection out of the lanes, so they're a loss if that's common.
const max_chance_of_unknown = 0.02

internal fn Model.suits_lanes(self, batch_count: Size) -> Bool {
  batch_count >= min_batches_for_lanes and @cards.chance_of_unknown() <= max_chance_of_unknown
}

// Some lanes are idle at the end of a share, so the shares are few and large.
fn batches_per_share(batch_count: Size) -> Size {
  claim lane_count <= result <= 16 * lane_count

  batch_count.ceil_div(16).clamp(lane_count, 16 * lane_count)
}

// Returns what `unpack` does, or none if a batch is refused or doesn't suit this way of working.
fn Model.unpack_in_lanes(self, batches: [List<u8>], max_items: Size) -> List<List<Card>>? {
  claim if result is some(all) {
    all_read_as_lists(@book(), batches, max_items) and all == all_lists_in(@book(), batches)
  }

  claim never panics
  claim terminates

  catalog = try @catalog
  tables = Tables.new(@cards, @sizes, @quantities, catalog, @fingerprint)

  // Each collection goes straight to its place in the answer.
  share_size = batches_per_share(batches.size)
  bounds = try @share_bounds(batches, share_size, max_items)
  var collections = parallel.filled_by(bounds[bounds.size - 1], _ => List<Card>())
  worked = unpack_shares(tables, batches, max_items, share_size, bounds, edit collections)
  if worked.has(false) { return none }
  proof batch_format.shares_join(@book(), batches, max_items, share_size, collections, worked.size)
  collections
}

// Returns whether each share was unpacked.
fn unpack_shares(
  tables: Tables,
  batches: [List<u8>],
  max_items: Size,
  share_size: Size,
  bounds: [Int],
  edit collections: [List<Card>],
) -> List<Bool> {
  proved require are_bounds(bounds, batches, share_size), collections.size == total_count(batches)

  claim result.size == bounds.size - 1
  claim every share in 0..result.size {
    not result[share]
      or batch_format.has_share(tables.book(), batches, max_items, share_size, collections, share)
  }

  claim never panics
  claim terminates

  parallel.map_parts(edit collections, bounds, (share, edit output) => {
    unpack_share(tables, batches, max_items, share_size, share, edit output)
  })
}

fn unpack_share(
  tables: Tables,
  batches: [List<u8>],
  max_items: Size,
  share_size: Size,
  share: Size,
  edit output: [List<Card>],
) -> Bool {
  spec first = share_start(batches, share_size, share)
  spec end = share_start(batches, share_size, share + 1)

  proved require share_size > 0, share < batches.size.ceil_div(share_size)
  proved require output.size == total_count(batches[..end]) - total_count(batches[..first])

  claim if result {
    batch_format.is_share(tables.book(), batches, max_items, share_size, output, share)
  }

  claim never panics
  claim terminates

  own = batches[share * share_size..].first_items(share_size)
  lane_decoder.unpack(tables, own, max_items, edit output) catch _ { return false }
  true
}

// Returns where each share's collections start, and where the last one's end.
fn Model.share_bounds(self, batches: [List<u8>], share_size: Size, max_items: Size) -> List<Int>? {
  require 0 < share_size <= 1 << 16

  claim if result is some(bounds) { are_bounds(bounds, batches, share_size) }
  claim never panics
  claim terminates

  counts = parallel.filled_by(batches.size, i => @room_for(batches[i], max_items))
  var starts: List<Size> = [0]
  for i, count in counts {
    invariant starts.size == i + 1 and every k in 0..=i { starts[k] == total_count(batches[..k]) }
    invariant every k in 0..=i {
      every j in 0..k { starts[j] <= starts[k] }
    }

    starts.push(try Size.of(starts[i] + try count))
  }

  List.filled_by(
    batches.size.ceil_div(share_size) + 1,
    share => Int(starts[min(share * share_size, batches.size)]),
  )
}

// Returns how many collections to set memory aside for, before a batch is decoded. It's none if the
// batch can already be refused, or if its count is out of proportion to it, as a forged one may be.
// It's also none for a batch of entries, which the lanes can't read.
fn Model.room_for(self, batch: [u8], max_items: Size) -> Size? {
  claim if result is some(count) { count == batch_format.stated_count(batch) }

  // This comes first, to save a pass over the batch for its checksum.
  if batch_format.read_layout(batch) is :entries { return none }
  (header, _) = batch_format.open_header(batch, @fingerprint, max_items) catch _ { return none }
  if header.collection_count > max(batch.size, default_batch_size) { return none }
  header.collection_count
}

// Packs collections into one batch. They share a stack, so each borrows bits from those that were
// packed before it. If one is large, the stack starts with some bits to lend. It panics if a
// collection is larger than `max_collection_size`.
pub fn Model.pack_batch(self, collections: [List<Card>]) -> List<u8> {
  claim result == bytes_for(@book(), collections) and codebook.all_fit(collections)
  claim never panics except [batch_format.too_many_cards]
  claim terminates

  card_count = batch_format.count_cards(collections)
  layout = batch_format.choose_layout(collections)
  var stack = layout.starting_stack()
  for i, collection in reverse collections {  // What's pushed last is unpacked first.
    invariant stack.state() == @book().packed(layout.bottom(), collections[i..])

    var cards = copy collection
    numbers.sort_u32s(edit cards)
    multiset.push(edit stack, @cards, cards)
    @sizes.push(edit stack, u32(cards.size))
  }

  batch_format.seal(layout, @fingerprint, collections.size, card_count, stack)
}

// Returns a batch's collections in the order they were given, each with its cards in ascending
// order. The batch may have been packed from entries, and is then too large if a collection has
// more than `max_collection_size` copies.
//
// A few bytes can stand for billions of cards, each of which takes 4 bytes here. So if the batch
// may be of entries, or isn't your own, set `max_items`, which limits the collections and cards,
// counted together.
pub fn Model.unpack_batch(
  self,
  batch: [u8],
  max_items: Size = system.default_decode_limit,
) -> List<List<Card>> fails Refusal {
  claim succeeds == reads_as_lists(@book(), batch, max_items)
  claim if succeeds { result == lists_in(@book(), batch) }
  claim if succeeds {
    result.size + result.sum(collection => collection.size) <= max_items
  }

  claim if fails reason {
    if reads_as_entries(@book(), batch, max_items) {
      reason is :too_large(limit)
        and expansion.limit_passed(entries_in(@book(), batch), max_items) == limit
    } else {
      batch_format.is_true_of(reason, batch, @fingerprint, max_items)
    }
  }

  claim if fails { copies.expand never called }
  claim never panics
  claim terminates

  (header, stack) = batch_format.open(batch, @fingerprint, max_items)
  if header.layout is not :entries { return @decode_lists(header, stack) }
  collections = @decode_entries(header, stack)
  if copies.limit_passed(collections, max_items) is some(limit) { fail :too_large(limit) }
  collections.map(entries => copies.expand(entries))
}

// Reads a batch that was packed from plain lists.
fn Model.decode_lists(self, header: Header, take stack: Stack) -> List<List<Card>> fails Refusal {
  spec book = @book()
  spec bottom = header.layout.bottom()
  spec start = (old stack).state()
  spec is_good = book.holds(bottom, start, header.collection_count, header.card_or_entry_count)

  claim succeeds == is_good
  claim if succeeds { result == book.unpacked(start, header.collection_count) }
  claim if fails reason { reason is :malformed }
  claim never panics
  claim terminates

  var collections = List<List<Card>>(), cards_left = header.card_or_entry_count, hand = Hand.new()
  for done in 0..header.collection_count {
    spec left = header.collection_count - done

    invariant collections + book.unpacked(stack.state(), left)
      == book.unpacked(start, header.collection_count)
    invariant book.holds(bottom, stack.state(), left, cards_left) == is_good

    size = @sizes.pop(edit stack)
    if size > cards_left { fail :malformed }
    cards_left -= size
    collections.push(@pop_cards(edit stack, edit hand, size))
  }

  if cards_left > 0 or not header.layout.is_starting_stack(stack) { fail :malformed }
  collections
}

inline fn Model.pop_cards(self, edit stack: Stack, edit hand: Hand, size: u32) -> List<u32> {
  proved require hand.holds([])

  claim Work { cards: result, state: stack.state() }
    == Work { cards: [], state: (old stack).state() }.popped_to(@cards.spans, size)
  claim hand.holds([])

  match @catalog {
    some(catalog) => quick.pop(edit stack, @cards, catalog, edit hand, size)
    none => multiset.pop(edit stack, @cards, size)
  }
}

// The rest of this file is only for the proofs.

// All of a model that its batches depend on.
internal spec fn Model.book(self) -> Codebook {
  claim result.is_valid() and result.fingerprint == @fingerprint

  Codebook {
    cards: @cards.spans,
    sizes: @sizes.spans,
    quantities: @quantities.spans,
    fingerprint: @fingerprint,
  }
}

// Each batch has the bytes that `pack_batch` gives for its part of the collections.
internal spec fn Model.are_batches_for(
  self,
  batches: [List<u8>],
  collections: [List<Card>],
  batch_size: Int,
) -> Bool {
  batch_size > 0
    and batches.size == collections.size.ceil_div(batch_size)
    and every i in 0..batches.size {
      batches[i] == bytes_for(@book(), chunk(collections, i, batch_size))
    }
}

// What `to_bytes` returns.
internal spec fn Model.saved(self) -> [u8] { saved_model.bytes_for(@cards, @sizes, @quantities) }

spec fn Model.is_outcome_of(
  self,
  outcome: Outcome<List<List<Card>>, Refusal>,
  batch: [u8],
  max_items: Size,
) -> Bool {
  match outcome {
    :done(part) => reads_as_lists(@book(), batch, max_items) and part == lists_in(@book(), batch)
    :failed(reason) =>
      not reads_as_lists(@book(), batch, max_items) and @unpack_batch(batch, max_items) fails reason
  }
}

spec fn are_bounds(bounds: [Int], batches: [List<u8>], share_size: Int) -> Bool {
  share_size > 0
    and bounds.size == batches.size.ceil_div(share_size) + 1
    and bounds[bounds.size - 1] == total_count(batches)
    and (every share in 0..bounds.size {
      bounds[share] == total_count(batches[..share_start(batches, share_size, share)])
    })
    and every share in 1..bounds.size { bounds[share - 1] <= bounds[share] <= total_count(batches) }
}

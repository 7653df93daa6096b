// The call that gives cards to one player in a stored batch.
part of cardpack

// Why a gift wasn't made. If several of these are true, it's the first.
pub type GiftFailure =
  | refused(Refusal)  // The old batch can't be read.
  | no_such_position(NoSuchPosition)
  | too_many_copies(TooManyCopies)
  | too_large(Size)  // The new batch would be over `max_items`, or else `max_collection_size`.

pub data NoSuchPosition { position: Int, collection_count: Size }

pub GiftFailure is Shown {
  fn text(self) -> Text {
    match self {
      :refused(reason) => "{reason}"
      :no_such_position(NoSuchPosition { position, collection_count }) =>
        "there's no position {position} in a batch of {collection_count.with_noun("collection")}"
      :too_many_copies(excess) => "with the gift, {excess}"
      :too_large(limit) if limit == max_collection_size =>
        "the gift would exceed max_items or max_collection_size ({limit})"
      :too_large(limit) => "the gift would put the batch over max_items ({limit})"
    }
  }
}

// Adds a gift to what the player at `position` owns, counting from 0, and returns the batch to
// store in place of this one. It's of the same kind, and has the bytes that packing afresh gives.
//
// `max_items` limits both the old batch and the new one, as in `unpack_entries_batch`. A batch of
// plain lists takes time and memory for every copy, so set it for every gift to one. In a batch of
// entries it doesn't count copies, so the new batch may be over it when it's read as lists.
pub fn Model.give(
  self,
  batch: [u8],
  position: Int,
  gift: [Entry],
  max_items: Size = system.default_decode_limit,
) -> List<u8> fails GiftFailure {
  spec layout = batch_format.layout_of(batch)
  spec before = entries_in(@book(), batch)
  spec after = with_gift(before, position, gift)

  claim if not reads_as_entries(@book(), batch, max_items) {
    fails :refused(reason) and batch_format.is_true_of(reason, batch, @fingerprint, max_items)
  } else if not (0 <= position < before.size) {
    fails :no_such_position(missing)
      and (missing.position, missing.collection_count) == (position, before.size)
  } else if not ownership.totals_fit(before[position] + gift) {
    fails :too_many_copies(excess)
      and excess.position == position
      and ownership.is_lowest_excess(before[position] + gift, excess.card)
  } else if limit_passed_as(layout, after, max_items) is some(limit) {
    fails :too_large(named) and named == limit
  } else {
    succeeds and match layout {
      :lists | :seeded_lists => result == bytes_for(@book(), expansion.each_expanded(after))
      :entries => batch_format.is_batch_of_entries(@book(), result, after)
    }
  }

  claim if fails or layout is :entries { copies.expand never called }
  claim never panics except [batch_format.too_many_cards]
  claim terminates

  var collections = @unpack_entries_batch(batch, max_items) catch reason { fail :refused(reason) }
  if not (0 <= position < collections.size) {
    fail :no_such_position(NoSuchPosition { position, collection_count: collections.size })
  }

  edit owned = collections[position]
  owned.extend(gift)
  owned = totals.add_up(owned, position) catch excess { fail :too_many_copies(excess) }

  match batch_format.read_layout(batch) {
    :lists | :seeded_lists => @repack_lists(collections, max_items)
    :entries => @repack_entries(collections, max_items)
  }
}

fn Model.repack_lists(self, collections: [List<Entry>], max_items: Size) -> List<u8>
    fails GiftFailure {
  claim if limit_passed_as(:lists, collections, max_items) is some(limit) {
    fails :too_large(named) and named == limit
  } else {
    succeeds and result == bytes_for(@book(), expansion.each_expanded(collections))
  }

  claim if fails { copies.expand never called }
  claim never panics except [batch_format.too_many_cards]
  claim terminates

  if copies.limit_passed(collections, max_items) is some(limit) { fail :too_large(limit) }
  @pack_batch(collections.map(entries => copies.expand(entries)))
}

fn Model.repack_entries(self, collections: [List<Entry>], max_items: Size) -> List<u8>
    fails GiftFailure {
  proved require every entries in collections { is_canonical(entries) }

  claim if limit_passed_as(:entries, collections, max_items) is some(limit) {
    fails :too_large(named) and named == limit
  } else {
    succeeds and batch_format.is_batch_of_entries(@book(), result, collections)
  }

  claim never panics except [batch_format.too_many_cards]
  claim terminates

  items = collections.size + collections.sum(entries => i128(entries.size))
  if items > max_items { fail :too_large(max_items) }
  if collections.any(entries => entries.size > max_collection_size) {
    fail :too_large(max_collection_size)
  }

  @pack_totals(collections)
}

// The rest of this file is only for the proofs.

// What each player owns after a gift, if the position is there and the totals fit.
internal spec fn with_gift(owned: [List<Entry>], position: Int, gift: [Entry]) -> [List<Entry>] {
  if not (0 <= position < owned.size) { return owned }
  owned.with_item_at(position, ownership.canonical(owned[position] + gift))
}

// The limit that these holdings would be over as a batch of this kind, if there is one.
internal spec fn limit_passed_as(layout: Layout, owned: [List<Entry>], max_items: Int) -> Int? {
  match layout {
    :lists | :seeded_lists => expansion.limit_passed(owned, max_items)
    :entries => entry_stack.limit_passed(owned, max_items)
  }
}

// The call that gives cards to one player in a stored batch.
part of cardpack

// Why a gift wasn't made. If several of these are true, it's the first.
pub type GiftFailure =
  | refused(Refusal)  // The old batch can't be read.
  | no_such_position(NoSuchPosition)
  | too_many_copies(TooManyCopies)
  | too_large(Size)  // The new batch would be over `max_items`, or else `max_collection_size`.

pub data NoSuchPosition { position: Int, collection_count: Size }

pub GiftFailure is Shown {
  fn text(self) -> Text {
    match self {
      :refused(reason) => "{reason}"
      :no_such_position(NoSuchPosition { position, collection_count }) =>
        "there's no position {position} in a batch of {collection_count.with_noun("collection")}"
      :too_many_copies(excess) => "with the gift, {excess}"
      :too_large(limit) if limit == max_collection_size =>
        "the gift would exceed max_items or max_collection_size ({limit})"
      :too_large(limit) => "the gift would put the batch over max_items ({limit})"
    }
  }
}

// Adds a gift to what the player at `position` owns, counting from 0, and returns the batch to
// store in place of this one. It's of the same kind, and has the bytes that packing it afresh would
// give.
//
// `max_items` limits both the old batch and the new one, as in `unpack_entries_batch`. A batch of
// plain lists takes time and memory for every copy, so set it if the gift's quantities aren't your
// own.
pub fn Model.give(
  self,
  batch: [u8],
  position: Int,
  gift: [Entry],
  max_items: Size = system.default_decode_limit,
) -> List<u8> fails GiftFailure {
  var collections = @unpack_entries_batch(batch, max_items) catch reason { fail :refused(reason) }
  if not (0 <= position < collections.size) {
    fail :no_such_position(NoSuchPosition { position, collection_count: collections.size })
  }

  collections[position] = totals.add_up(collections[position] + gift, position) catch excess {
    fail :too_many_copies(excess)
  }

  match batch_format.read_form(batch) {
    :lists => @repack_lists(collections, max_items)
    :entries => @repack_entries(collections, max_items)
  }
}

fn Model.repack_lists(self, collections: [List<Entry>], max_items: Size) -> List<u8>
    fails GiftFailure {
  if copies.limit_passed(collections, max_items) is some(limit) { fail :too_large(limit) }
  @pack_batch(collections.map(entries => copies.expand(entries)))
}

fn Model.repack_entries(self, collections: [List<Entry>], max_items: Size) -> List<u8>
    fails GiftFailure {
  items = collections.size + collections.sum(entries => i128(entries.size))
  if items > max_items { fail :too_large(max_items) }
  if collections.any(entries => entries.size > max_collection_size) {
    fail :too_large(max_collection_size)
  }

  @pack_totals(collections)
}

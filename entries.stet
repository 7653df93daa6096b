// The calls for collections that are kept as entries, each a card and a quantity.
part of cardpack

// Some copies of one card. A collection's entries may come in any order. Those for the same card
// add up, and a card whose total is 0 isn't owned.
pub type Entry = ownership.Entry

// Names the first collection in which a card's total doesn't fit a quantity, by its `position` from
// 0, and its lowest such `card`.
pub type TooManyCopies = totals.TooManyCopies

// Counts, on all cores, how many players own each card, how many different cards each one owns, and
// how common each quantity is.
pub fn Model.learn_entries(sample: [List<Entry>]) -> Model fails TooManyCopies {
  part_size = census_size(sample.size)
  parts = parallel.filled_by(sample.size.ceil_div(part_size), index => {
    count_entries(chunk_at(sample, index, part_size), index * part_size)
  })

  var card_counts = Map<u32, Int>(), size_counts = Map<u32, Int>()
  var quantity_counts = Map<u32, Int>()
  for (cards, sizes, quantities) in parts {
    cards.add_to(edit card_counts)
    sizes.add_to(edit size_counts)
    quantities.add_to(edit quantity_counts)
  }

  Model.of(
    Distribution.of_counts(card_counts),
    Distribution.of_counts(size_counts),
    Distribution.of_counts(quantity_counts),
  )
}

// Counts the cards, sizes and quantities of the part of a sample that starts at position `first`.
fn count_entries(collections: [List<Entry>], first: Size) -> (Census, Census, Census)
    fails TooManyCopies {
  expected = Size(collections.first_items(min_census_size).sum(entries => entries.size))
  var cards = Census.new(expected), quantities = Census.new(expected)
  var sizes = Census.new(expected.isqrt())
  for i, entries in collections {
    owned = totals.add_up(entries, first + i)
    owned_cards = owned.map(entry => entry.card)
    sizes.add_all([batch_format.size_of(owned_cards)])
    cards.add_all(owned_cards)
    quantities.add_all(owned.map(entry => entry.quantity))
  }

  (cards, sizes, quantities)
}

// Packs collections of entries into batches, on all cores, as `pack` does for plain lists.
pub fn Model.pack_entries(
  self,
  collections: [List<Entry>],
  batch_size: Size = default_batch_size,
) -> List<List<u8>> fails TooManyCopies {
  require batch_size > 0

  outcomes = parallel.filled_by(collections.size.ceil_div(batch_size), index => {
    @packing_outcome_of(chunk_at(collections, index, batch_size), index * batch_size)
  })

  var batches = List<List<u8>>()
  for outcome in take outcomes {
    match take outcome {
      :done(batch) => batches.push(batch)
      :failed(excess) => fail excess
    }
  }

  batches
}

// Packs one batch, whose first collection is at position `first`.
fn Model.packing_outcome_of(
  self,
  collections: [List<Entry>],
  first: Size,
) -> Outcome<List<u8>, TooManyCopies> {
  proved require first + collections.size <= 1 << 56

  :done(@pack_totals(totals.add_up_each(collections, first) catch excess {
    return :failed(excess)
  }))
}

// Unpacks batches of either kind on all cores, and joins their collections. `max_items` applies to
// each batch, as in `unpack_entries_batch`.
pub fn Model.unpack_entries(
  self,
  batches: [List<u8>],
  max_items: Size = system.default_decode_limit,
) -> List<List<Entry>> fails BadBatch {
  outcomes = parallel.filled_by(batches.size, i => @entries_outcome_of(batches[i], max_items))
  var collections = List<List<Entry>>()
  for index, outcome in take outcomes {
    match take outcome {
      :done(part) => collections.append(part)
      :failed(reason) => fail BadBatch { index, reason }
    }
  }

  collections
}

fn Model.entries_outcome_of(
  self,
  batch: [u8],
  max_items: Size,
) -> Outcome<List<List<Entry>>, Refusal> {
  :done(@unpack_entries_batch(batch, max_items) catch reason { return :failed(reason) })
}

// Packs collections of entries into one batch.
pub fn Model.pack_entries_batch(self, collections: [List<Entry>]) -> List<u8> fails TooManyCopies {
  @pack_totals(totals.add_up_each(collections, 0))
}

fn Model.pack_totals(self, collections: [List<Entry>]) -> List<u8> {
  cards = collections.map(entries => entries.map(entry => entry.card))
  card_count = batch_format.count_cards(cards)
  var stack = Stack.new()
  for i, entries in reverse collections {
    quantity_coder.push(edit stack, @quantities, entries)
    multiset.push(edit stack, @cards, cards[i])
    @sizes.push(edit stack, u32(cards[i].size))
  }

  batch_format.seal(:entries, @fingerprint, collections.size, card_count, stack)
}

// Returns a batch's collections in the order they were given. Each has every owned card once, with
// its total, in ascending order of card.
//
// `max_items` limits the collections and entries, counted together. If the batch was packed from
// plain lists, then every copy has to be decoded, so it limits the collections and copies.
pub fn Model.unpack_entries_batch(
  self,
  batch: [u8],
  max_items: Size = system.default_decode_limit,
) -> List<List<Entry>> fails Refusal {
  if batch_format.read_form(batch) is :entries { return @decode_entries(batch, max_items) }
  @decode_lists(batch, max_items).map(cards => copies.group(cards))
}

// Reads a batch that was packed from entries.
fn Model.decode_entries(self, batch: [u8], max_items: Size) -> List<List<Entry>> fails Refusal {
  var (header, stack) = batch_format.open(:entries, batch, @fingerprint, max_items)
  var collections = List<List<Entry>>(), cards_left = header.card_count, hand = Hand.new()
  for _ in 0..header.collection_count {
    size = @sizes.pop(edit stack)
    if size > cards_left { fail :malformed }
    cards_left -= size
    cards = @pop_cards(edit stack, edit hand, size)
    entries = quantity_coder.pop(edit stack, @quantities, cards)
    if not totals.are_added_up(entries) { fail :malformed }
    collections.push(entries)
  }

  if cards_left > 0 or not stack.is_empty() { fail :malformed }
  collections
}

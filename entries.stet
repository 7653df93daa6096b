// The calls for collections that are kept as entries, each a card and a quantity.
part of cardpack

// Some copies of one card. A collection's entries may come in any order. Those for the same card
// add up, and a card whose total is 0 isn't owned.
pub type Entry = ownership.Entry

// Names the first collection in which a card's total doesn't fit a quantity, by its `position` from
// 0, and its lowest such `card`.
pub type TooManyCopies = totals.TooManyCopies

// Counts, on all cores, how many players own each card, how many different cards each one owns, and
// how common each quantity is.
pub fn Model.learn_entries(sample: [List<Entry>]) -> Model fails TooManyCopies {
  part_size = census_size(sample.size)
  parts = parallel.filled_by(sample.size.ceil_div(part_size), index => {
    count_entries(chunk_at(sample, index, part_size), index * part_size)
  })

  var card_counts = Map<u32, Int>(), size_counts = Map<u32, Int>()
  var quantity_counts = Map<u32, Int>()
  for (cards, sizes, quantities) in parts {
    cards.add_to(edit card_counts)
    sizes.add_to(edit size_counts)
    quantities.add_to(edit quantity_counts)
  }

  Model.of(
    Distribution.of_counts(card_counts),
    Distribution.of_counts(size_counts),
    Distribution.of_counts(quantity_counts),
  )
}

// Counts the cards, sizes and quantities of the part of a sample that starts at position `first`.
fn count_entries(collections: [List<Entry>], first: Size) -> (Census, Census, Census)
    fails TooManyCopies {
  expected = Size(collections.first_items(min_census_size).sum(entries => entries.size))
  var cards = Census.new(expected), quantities = Census.new(expected)
  var sizes = Census.new(expected.isqrt())
  for i, entries in collections {
    owned = totals.add_up(entries, first + i)
    owned_cards = cards_of(owned)
    sizes.add_all([batch_format.size_of(owned_cards)])
    cards.add_all(owned_cards)
    quantities.add_all(owned.map(entry => entry.quantity))
  }

  (cards, sizes, quantities)
}

fn cards_of(entries: [Entry]) -> List<Card> {
  claim result == entry_stack.cards_in(entries)

  entries.map(entry => entry.card)
}

// Packs collections of entries into batches, on all cores, as `pack` does for plain lists.
pub fn Model.pack_entries(
  self,
  collections: [List<Entry>],
  batch_size: Size = default_batch_size,
) -> List<List<u8>> fails TooManyCopies {
  require batch_size > 0

  outcomes = parallel.filled_by(collections.size.ceil_div(batch_size), index => {
    @packing_outcome_of(chunk_at(collections, index, batch_size), index * batch_size)
  })

  var batches = List<List<u8>>()
  for outcome in take outcomes {
    match take outcome {
      :done(batch) => batches.push(batch)
      :failed(excess) => fail excess
    }
  }

  batches
}

// Packs one batch, whose first collection is at position `first`.
fn Model.packing_outcome_of(
  self,
  collections: [List<Entry>],
  first: Size,
) -> Outcome<List<u8>, TooManyCopies> {
  proved require first + collections.size <= 1 << 56

  :done(@pack_totals(totals.add_up_each(collections, first) catch excess {
    return :failed(excess)
  }))
}

// Unpacks batches of either kind on all cores, and joins their collections. `max_items` applies to
// each batch, as in `unpack_entries_batch`.
pub fn Model.unpack_entries(
  self,
  batches: [List<u8>],
  max_items: Size = system.default_decode_limit,
) -> List<List<Entry>> fails BadBatch {
  claim succeeds == all_are_decodable(@book(), batches, max_items)
  claim if succeeds { result == all_entries_in(@book(), batches) }
  claim if fails bad {
    bad.index < batches.size
      and all_are_decodable(@book(), batches[..bad.index], max_items)
      and @unpack_entries_batch(batches[bad.index], max_items) fails bad.reason
  }

  claim never panics
  claim terminates

  outcomes = parallel.filled_by(batches.size, i => @entries_outcome_of(batches[i], max_items))
  spec found = outcomes
  prove every i in 0..batches.size { @is_entries_outcome_of(found[i], batches[i], max_items) }
  var collections = List<List<Entry>>()
  for index, outcome in take outcomes {
    invariant all_are_decodable(@book(), batches[..index], max_items)
    invariant collections == all_entries_in(@book(), batches[..index])

    match take outcome {
      :done(part) => collections.append(part)
      :failed(reason) => fail BadBatch { index, reason }
    }

    proof unfold all_entries_in(@book(), batches[..index + 1])
  }

  collections
}

fn Model.entries_outcome_of(
  self,
  batch: [u8],
  max_items: Size,
) -> Outcome<List<List<Entry>>, Refusal> {
  claim @is_entries_outcome_of(result, batch, max_items)
  claim never panics
  claim terminates

  :done(@unpack_entries_batch(batch, max_items) catch reason { return :failed(reason) })
}

// Packs collections of entries into one batch.
pub fn Model.pack_entries_batch(self, collections: [List<Entry>]) -> List<u8> fails TooManyCopies {
  @pack_totals(totals.add_up_each(collections, 0))
}

fn Model.pack_totals(self, collections: [List<Entry>]) -> List<u8> {
  proved require every entries in collections { is_canonical(entries) }

  claim result == bytes_for_entries(@book(), collections) and are_packable(collections)
  claim never panics except [batch_format.too_many_cards]
  claim terminates

  cards = collections.map(cards_of)
  prove every i in 0..cards.size { cards[i] == entry_stack.cards_in(collections[i]) }
  card_count = batch_format.count_cards(cards)
  var stack = Stack.new()
  for i, entries in reverse collections {
    invariant stack.state() == entry_stack.packed(@book(), collections[i..])

    proof entry_stack.canonical_cards_ascend(entries)
    proof unfold entry_stack.packed(@book(), collections[i..])
    quantity_coder.push(edit stack, @quantities, entries)
    multiset.push(edit stack, @cards, cards[i])
    @sizes.push(edit stack, u32(cards[i].size))
  }

  batch_format.seal(:entries, @fingerprint, collections.size, card_count, stack)
}

// Returns a batch's collections in the order they were given. Each has every owned card once, with
// its total, in ascending order of card.
//
// `max_items` limits the collections and entries, counted together. If the batch was packed from
// plain lists, then every copy has to be decoded, so it limits the collections and copies.
pub fn Model.unpack_entries_batch(
  self,
  batch: [u8],
  max_items: Size = system.default_decode_limit,
) -> List<List<Entry>> fails Refusal {
  claim succeeds == is_decodable(@book(), batch, max_items)
  claim if succeeds { result == entries_in(@book(), batch) }
  claim if succeeds {
    result.size + entry_count(result) <= max_items
      and every entries in result { is_canonical(entries) }
  } by {
    batch_format.both_forms_agree(@book(), batch, max_items)
  }

  claim if fails reason {
    batch_format.is_true_of(reason, batch, @fingerprint, max_items)
  }

  claim never panics
  claim terminates

  if batch_format.read_form(batch) is :entries { return @decode_entries(batch, max_items) }
  proof batch_format.lists_ascend(@book(), batch)
  @decode_lists(batch, max_items).map(cards => copies.group(cards))
}

// Reads a batch that was packed from entries.
fn Model.decode_entries(self, batch: [u8], max_items: Size) -> List<List<Entry>> fails Refusal {
  proved require batch_format.form_of(batch) is :entries

  claim succeeds == is_decodable(@book(), batch, max_items)
  claim if succeeds { result == entries_in(@book(), batch) }
  claim if fails reason {
    batch_format.is_true_of(reason, batch, @fingerprint, max_items)
  }

  claim never panics
  claim terminates

  spec book = @book()
  var (header, stack) = batch_format.open(:entries, batch, @fingerprint, max_items)
  var collections = List<List<Entry>>(), cards_left = header.card_count, hand = Hand.new()
  for done in 0..header.collection_count {
    spec left = header.collection_count - done

    invariant collections + entry_stack.unpacked(book, stack.state(), left)
      == entries_in(book, batch)
    invariant entry_stack.holds(book, stack.state(), left, cards_left)
      == is_decodable(book, batch, max_items)

    proof unfold entry_stack.unpacked(book, stack.state(), left)
    proof unfold entry_stack.holds(book, stack.state(), left, cards_left)
    size = @sizes.pop(edit stack)
    if size > cards_left { fail :malformed }
    cards_left -= size
    cards = @pop_cards(edit stack, edit hand, size)
    entries = quantity_coder.pop(edit stack, @quantities, cards)
    if not totals.are_added_up(entries) { fail :malformed }
    collections.push(entries)
  }

  proof unfold entry_stack.holds(book, stack.state(), 0, cards_left)
  if cards_left > 0 or not stack.is_empty() { fail :malformed }
  collections
}

// The rest of this file is only for the proofs.

spec fn Model.is_entries_outcome_of(
  self,
  outcome: Outcome<List<List<Entry>>, Refusal>,
  batch: [u8],
  max_items: Size,
) -> Bool {
  match outcome {
    :done(part) => is_decodable(@book(), batch, max_items) and part == entries_in(@book(), batch)
    :failed(reason) => not is_decodable(@book(), batch, max_items)
      and @unpack_entries_batch(batch, max_items) fails reason
  }
}

// What the calls that unpack have in common, whichever form they return.
part of cardpack

// Unpacks the batches on all cores, and joins their collections.
fn unpack_each<T: Owned + Copy + Equal>(
  batches: [List<u8>],
  unpack_one: pure fn([u8]) -> List<T> fails Refusal,
) -> List<T> fails BadBatch {
  claim if succeeds {
    (every i in 0..batches.size { unpack_one(batches[i]) succeeds })
      and result == batches.flat_map(batch => unpack_one(batch))
  }

  claim if fails bad {
    bad.index < batches.size
      and (every i in 0..bad.index { unpack_one(batches[i]) succeeds })
      and unpack_one(batches[bad.index]) fails bad.reason
  }

  claim never panics
  claim terminates

  outcomes: List<Outcome<List<T>, Refusal>> = parallel.filled_by(batches.size, index => {
    :done(unpack_one(batches[index]) catch reason { return :failed(reason) })
  })

  var collections = List<T>()
  for index, outcome in take outcomes {
    invariant every i in 0..index { unpack_one(batches[i]) succeeds }
    invariant collections == batches[..index].flat_map(batch => unpack_one(batch))

    match take outcome {
      :done(part) => collections.append(part)
      :failed(reason) => fail BadBatch { index, reason }
    }
  }

  collections
}

// Reads a batch that was packed from plain lists.
fn Model.decode_lists(self, header: Header, take stack: Stack) -> List<List<Card>> fails Refusal {
  spec book = @book()
  spec bottom = header.layout.bottom()
  spec start = (old stack).state()
  spec is_good = book.holds(bottom, start, header.collection_count, header.card_or_entry_count)

  claim succeeds == is_good
  claim if succeeds { result == book.unpacked(start, header.collection_count) }
  claim if fails reason { reason is :malformed }
  claim never panics
  claim terminates

  var collections = List<List<Card>>(), reader = BatchReader.new(header, stack)
  for done in 0..header.collection_count {
    spec left = header.collection_count - done

    invariant collections + book.unpacked(reader.stack.state(), left)
      == book.unpacked(start, header.collection_count)
    invariant book.holds(bottom, reader.stack.state(), left, reader.cards_left) == is_good

    collections.push(reader.next_cards(self))
  }

  reader.finish(header.layout)
  collections
}

// Reads a batch that was packed from entries.
fn Model.decode_entries(self, header: Header, take stack: Stack) -> List<List<Entry>>
    fails Refusal {
  spec book = @book()
  spec start = (old stack).state()
  spec is_good = entry_stack.holds(book, start, header.collection_count, header.card_or_entry_count)

  proved require header.layout is :entries

  claim succeeds == is_good
  claim if succeeds {
    result == entry_stack.unpacked(book, start, header.collection_count)
  }

  claim if fails reason { reason is :malformed }
  claim never panics
  claim terminates

  var collections = List<List<Entry>>(), reader = BatchReader.new(header, stack)
  for done in 0..header.collection_count {
    spec left = header.collection_count - done

    invariant collections + entry_stack.unpacked(book, reader.stack.state(), left)
      == entry_stack.unpacked(book, start, header.collection_count)
    invariant entry_stack.holds(book, reader.stack.state(), left, reader.cards_left) == is_good

    cards = reader.next_cards(self)
    entries = quantity_coder.pop(edit reader.stack, @quantities, cards)
    if not totals.are_added_up(entries) { fail :malformed }
    collections.push(entries)
  }

  reader.finish(header.layout)
  collections
}

// Takes a batch's collections off its stack, and checks that they're what its header says. An
// entry has just one card on the stack, so `cards_left` counts entries too.
type BatchReader { stack: Stack, cards_left: Size, hand: Hand }
  claim @hand.holds([])

inline fn BatchReader.new(header: Header, take stack: Stack) -> BatchReader {
  BatchReader { stack, cards_left: header.card_or_entry_count, hand: Hand.new() }
}

inline fn BatchReader.next_cards(edit self, model: Model) -> List<Card> fails Refusal {
  spec top = model.book().top((old self).stack.state())

  claim if top.cards.size > old @cards_left {
    fails :malformed
  } else {
    succeeds
      and Work { cards: result, state: @stack.state() } == top
      and @cards_left == old @cards_left - result.size
  }

  size = model.sizes.pop(edit @stack)
  if size > @cards_left { fail :malformed }
  @cards_left -= size
  match model.catalog {
    some(catalog) => quick.pop(edit @stack, model.cards, catalog, edit @hand, size)
    none => multiset.pop(edit @stack, model.cards, size)
  }
}

// After the last collection, there may be no cards and no bits left over.
inline fn BatchReader.finish(self, layout: Layout) fails Refusal {
  if @cards_left > 0 or not layout.is_starting_stack(@stack) { fail :malformed }
}

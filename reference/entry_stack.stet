// What the stack of a batch of entries holds. Each collection has its owned cards, once each, just
// as a plain list of them would. Their quantities come next, in ascending order of card.
import ./codebook { Codebook }
import ./collection { Work }
import ./limits { max_collection_size }
import ./ownership { Entry, is_canonical }
import ./stack { State }
import ./symbols { Span, top_symbol, with_symbol }

pub spec fn cards_in(entries: [Entry]) -> [u32] { entries.map(entry => entry.card) }

pub spec fn entry_count(collections: [List<Entry>]) -> Int {
  claim result >= 0

  collections.sum(entries => entries.size)
}

// The collections that a stack can hold.
pub spec fn are_packable(collections: [List<Entry>]) -> Bool {
  every entries in collections {
    is_canonical(entries) and entries.size <= max_collection_size
  }
}

// The limit that the collections would be over as a batch of entries, if there is one.
pub spec fn limit_passed(collections: [List<Entry>], max_items: Int) -> Int? {
  if collections.size + entry_count(collections) > max_items { return max_items }
  if every entries in collections { entries.size <= max_collection_size } { return none }
  max_collection_size
}

// The stack with these entries' quantities on it, and the first on top.
pub spec fn with_quantities(spans: [Span], state: State, entries: [Entry]) -> State {
  opaque

  entry = entries.first() else return state
  with_symbol(spans, with_quantities(spans, state, entries[1..]), entry.quantity)
}

// Some entries that came off a stack, and what was under them.
pub spec data Popped { entries: List<Entry>, state: State }

// Pops a quantity for each of the cards.
pub spec fn top_quantities(spans: [Span], state: State, cards: [u32]) -> Popped {
  opaque

  decreases cards.size
  claim result.entries.size == cards.size

  card = cards.last() else return Popped { entries: [], state }
  earlier = top_quantities(spans, state, cards[..cards.size - 1])
  next = top_symbol(spans, earlier.state)
  Popped { entries: earlier.entries + [Entry { card, quantity: next.symbol }], state: next.rest }
}

// The stack that holds these collections.
pub spec fn packed(book: Codebook, collections: [List<Entry>]) -> State {
  opaque

  entries = collections.first() else return State.empty()
  state = with_quantities(book.quantities, packed(book, collections[1..]), entries)
  book.with_size(Work { cards: cards_in(entries), state }.all_pushed(book.cards), entries.size)
}

// The collection that's on top of a stack.
pub spec fn top(book: Codebook, state: State) -> Popped {
  top_quantities(book.quantities, book.top(state).state, book.top(state).cards)
}

// The top `count` collections.
pub spec fn unpacked(book: Codebook, state: State, count: Int) -> [List<Entry>] {
  opaque

  decreases max(count, 0)
  claim result.size == max(count, 0)

  if count <= 0 { return [] }
  [top(book, state).entries] + unpacked(book, top(book, state).state, count - 1)
}

// The stack has this many collections and entries, all in canonical form, and nothing else.
pub spec fn holds(book: Codebook, state: State, count: Int, entries: Int) -> Bool {
  opaque

  decreases max(count, 0)
  claim if result { entry_count(unpacked(book, state, count)) == entries }
  claim if result { are_packable(unpacked(book, state, count)) }

  if count <= 0 { return entries == 0 and state.head == 0 }
  first = top(book, state)
  is_canonical(first.entries) and holds(book, first.state, count - 1, entries - first.entries.size)
}

proof fn the_quantities_come_back(spans: [Span], state: State, entries: [Entry], count: Int) {
  require symbols.is_valid(spans), 0 <= count <= entries.size
  decreases count

  claim top_quantities(spans, with_quantities(spans, state, entries), cards_in(entries)[..count])
    == Popped { entries: entries[..count], state: with_quantities(spans, state, entries[count..]) }

  if count > 0 {
    the_quantities_come_back(spans, state, entries, count - 1)
    under = with_quantities(spans, state, entries[count..])
    symbols.a_symbol_comes_back(spans, under, entries[count - 1].quantity)
  }
}

proof fn the_first_comes_back(book: Codebook, collections: [List<Entry>]) {
  require book.is_valid(), are_packable(collections), collections.size > 0

  spec entries = collections[0]
  spec under = packed(book, collections[1..])

  claim top(book, packed(book, collections)) == Popped { entries, state: under }

  work = Work { cards: cards_in(entries), state: with_quantities(book.quantities, under, entries) }
  symbols.a_symbol_comes_back(book.sizes, work.all_pushed(book.cards), u32(entries.size))
  collection.the_cards_come_back(book.cards, work, entries.size)
  the_quantities_come_back(book.quantities, under, entries, entries.size)
}

pub proof fn the_collections_come_back(book: Codebook, collections: [List<Entry>]) {
  require book.is_valid(), are_packable(collections)
  decreases collections.size

  claim unpacked(book, packed(book, collections), collections.size) == collections
  claim holds(book, packed(book, collections), collections.size, entry_count(collections))

  if collections.size > 0 {
    the_first_comes_back(book, collections)
    the_collections_come_back(book, collections[1..])
  }
}

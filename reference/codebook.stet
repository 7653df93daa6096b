// What a batch's stack holds. It has each collection's size and then its cards, and the first
// collection is on top. Under the last one is the `bottom`, which the encoder started with.
import sorted/numbers
import ./collection { Work }
import ./limits { max_collection_size }
import ./ranks
import ./stack { State }
import ./symbols { Span, top_symbol, with_symbol }

// All of a model that the format depends on.
pub spec data Codebook {
  cards: List<Span>,
  sizes: List<Span>,
  quantities: List<Span>,
  fingerprint: u64,
}

pub spec fn Codebook.is_valid(self) -> Bool {
  symbols.is_valid(@cards) and symbols.is_valid(@sizes) and symbols.is_valid(@quantities)
}

pub spec fn each_sorted(collections: [List<u32>]) -> [List<u32>] {
  collections.map(cards => numbers.sorted_copy(cards))
}

pub spec fn card_count(collections: [List<u32>]) -> Int {
  claim result >= 0

  collections.sum(cards => cards.size)
}

pub spec fn all_fit(collections: [List<u32>]) -> Bool {
  every cards in collections { cards.size <= max_collection_size }
}

// The collections that go in batch number `index`.
pub spec fn chunk<T: Exact>(collections: [T], index: Int, batch_size: Int) -> [T] {
  start = index * batch_size
  if batch_size < 0 or not (0 <= start <= collections.size) { return [] }
  collections[start..min(start + batch_size, collections.size)]
}

pub spec fn Codebook.with_size(self, state: State, size: Int) -> State {
  if 0 <= size <= max_collection_size { with_symbol(@sizes, state, u32(size)) } else { state }
}

// The stack that holds these collections. The order of their cards plays no part in it.
pub spec fn Codebook.packed(self, bottom: State, collections: [List<u32>]) -> State {
  opaque

  cards = collections.first() else return bottom
  work = Work { cards: numbers.sorted_copy(cards), state: @packed(bottom, collections[1..]) }
  @with_size(work.all_pushed(@cards), cards.size)
}

// The collection that's on top of a stack, and what's under it.
pub spec fn Codebook.top(self, state: State) -> Work {
  size = top_symbol(@sizes, state)
  Work { cards: [], state: size.rest }.popped_to(@cards, size.symbol)
}

// The top `count` collections.
pub spec fn Codebook.unpacked(self, state: State, count: Int) -> [List<u32>] {
  opaque

  decreases max(count, 0)
  claim result.size == max(count, 0)

  if count <= 0 {
    []
  } else {
    [@top(state).cards] + @unpacked(@top(state).state, count - 1)
  }
}

// The stack has this many collections and cards, and nothing else above its bottom.
pub spec fn Codebook.holds(self, bottom: State, state: State, count: Int, cards: Int) -> Bool {
  opaque

  decreases max(count, 0)
  claim if result { card_count(@unpacked(state, count)) == cards }

  if count <= 0 { return cards == 0 and state == bottom }
  @holds(bottom, @top(state).state, count - 1, cards - @top(state).cards.size)
}

pub proof fn the_collections_come_back(book: Codebook, bottom: State, collections: [List<u32>]) {
  require book.is_valid(), all_fit(collections)
  decreases collections.size

  claim book.unpacked(book.packed(bottom, collections), collections.size)
    == each_sorted(collections)
  claim book.holds(
    bottom,
    book.packed(bottom, collections),
    collections.size,
    card_count(collections),
  )

  if collections.first() is some(cards) {
    work = Work { cards: numbers.sorted_copy(cards), state: book.packed(bottom, collections[1..]) }
    the_collections_come_back(book, bottom, collections[1..])
    symbols.a_symbol_comes_back(book.sizes, work.all_pushed(book.cards), u32(cards.size))
    collection.the_cards_come_back(book.cards, work, cards.size)
  }
}

pub proof fn unpacked_cards_ascend(book: Codebook, state: State, count: Int) {
  decreases max(count, 0)

  claim every cards in book.unpacked(state, count) {
    ranks.is_ascending(cards) and cards.size <= max_collection_size
  }

  if count > 0 {
    size = top_symbol(book.sizes, state)
    collection.popped_cards_ascend(book.cards, Work { cards: [], state: size.rest }, size.symbol)
    unpacked_cards_ascend(book, book.top(state).state, count - 1)
  }
}

// `a` and `b` differ only in the order of the cards within each collection.
pub spec fn are_shuffles(a: [List<u32>], b: [List<u32>]) -> Bool {
  a.size == b.size and every i in 0..a.size { is_permutation(a[i], b[i]) }
}

pub proof fn shuffles_pack_alike(book: Codebook, bottom: State, a: [List<u32>], b: [List<u32>]) {
  require are_shuffles(a, b)
  decreases a.size

  claim book.packed(bottom, a) == book.packed(bottom, b) and card_count(a) == card_count(b)

  if a.size > 0 {
    shuffles_pack_alike(book, bottom, a[1..], b[1..])
    permutation_sorted(numbers.sorted_copy(a[0]), numbers.sorted_copy(b[0]), (x, y) => x < y)
  }
}

// A run of whole batches can be cut out and packed by itself.
pub proof fn chunks_of_a_share(collections: [List<u32>], batch_size: Int, first: Int, count: Int) {
  require batch_size > 0,
    first >= 0,
    count > 0,
    first + count <= collections.size.ceil_div(batch_size)

  spec start = first * batch_size
  spec share = collections[start..min(start + count * batch_size, collections.size)]

  claim 0 <= start < collections.size and (count - 1) * batch_size < collections.size
  claim share.size.ceil_div(batch_size) == count
  claim every i in 0..count {
    chunk(share, i, batch_size) == chunk(collections, first + i, batch_size)
  }
}

// A batch is an envelope whose body has:
//
//   8 bytes   the model's fingerprint, little-endian
//   a varint  the number of collections
//   a varint  the number of cards in all of them, or of entries
//   the rest  one ANS stack, from which come each collection's size and then its cards
//
// Its tag gives its layout, which says what else the stack has.
import cursor
import leb128
import ../coder/ans { Stack }
import ../reference/codebook { Codebook, all_fit, card_count, chunk, each_sorted }
import ../reference/entry_stack { are_packable, entry_count }
import ../reference/expansion { each_expanded, each_grouped, limit_passed }
import ../reference/limits { max_collection_size }
import ../reference/ownership { Entry, each_canonical }
import ../reference/ranks
import ../reference/stack { State }
import ./envelope
import ./refusal { Refusal }

part proofs/batch, proofs/entries

pub table Layout | tag: u32 {
  // The stack has nothing else.
  lists          | "CPB1".bytes.load_le32(0)
  // The seed is at its bottom, under the collections.
  seeded_lists   | "CPB2".bytes.load_le32(0)
  // Each owned card is there just once, and a collection's cards are followed by their quantities.
  entries        | "CPE1".bytes.load_le32(0)
}

// Bytes with none of the tags count as lists, and are refused when they're opened.
pub inline fn read_layout(batch: [u8]) -> Layout {
  claim result == layout_of(batch)

  tag = batch.le32(0)
  if tag == Layout.entries.tag { return :entries }
  if tag == Layout.seeded_lists.tag { :seeded_lists } else { :lists }
}

// An empty stack has no bits to lend. It chooses the lowest card every time, and if that's the
// model's lowest too, pushing it leaves the stack empty. So all of its copies go first, and the
// cards that are left pay for their order.
//
// A stack that starts with arbitrary bits draws as if at random. Its size then drifts up, and the
// chance that it ever falls by n bits is about 2^-n, however many cards there are. So these few are
// enough, and they also leave the fast coders the three words that they need. They're bits of pi.
const seed_head: u64 = 0xc90f_daa2_2168_c234
const seed_words: List<u32> = [0xc4c6_628b, 0x80dc_1cd1, 0x2902_4e08, 0x8a67_cc74]

// A collection this small loses too little to be worth a tag that older readers refuse.
const max_unseeded_size = 1000

// The layout to pack these plain lists in. Earlier versions had no seed, so a batch that's read may
// have large collections without one.
pub inline fn choose_layout(collections: [List<u32>]) -> Layout {
  claim result == layout_for(collections)

  if collections.any(needs_seed) { :seeded_lists } else { :lists }
}

// Copies of one card have no order to pay for, and are coded faster on an empty stack.
fn needs_seed(cards: [u32]) -> Bool {
  claim result == is_large_and_mixed(cards)

  cards.size > max_unseeded_size and cards.any(card => card != cards[0])
}

// The stack that the encoder starts with.
pub inline fn Layout.starting_stack(self) -> Stack {
  claim result.state() == @bottom()
  claim never panics

  if self is :seeded_lists { Stack.of_parts(seed_head, seed_words) } else { Stack.new() }
}

// Once every borrowed bit has been returned, a stack is as the encoder started it.
pub inline fn Layout.is_starting_stack(self, stack: Stack) -> Bool {
  claim result == (stack.state() == @bottom())

  if self is :seeded_lists {
    stack.head == seed_head and stack.words == seed_words
  } else {
    stack.is_empty()
  }
}

// What a batch says about itself. `size` is how many bytes of its body that takes.
pub data Header {
  layout: Layout,
  fingerprint: u64,
  collection_count: Size,
  card_or_entry_count: Size,
  size: Size,
}

// Returns the number of cards for a header.
pub fn count_cards(collections: [List<u32>]) -> Size {
  claim all_fit(collections) and result == card_count(collections)

  var total: Size = 0
  for cards in collections {
    total = Size.of(total + size_of(cards)) else too_many_cards(cards, total)
  }

  total
}

pub inline fn size_of(cards: [u32]) -> u32 { u32.of(cards.size) else too_many_cards(cards, 0) }

// This is the only way for packing a batch to panic, so a caller has to prove that a limit was
// passed. `earlier` is how many cards the batch has before these.
pub fn too_many_cards(cards: [u32], earlier: Size) -> never {
  proved require cards.size > max_collection_size or earlier + cards.size > 1 << 56

  panic("a collection is larger than max_collection_size, or a batch has over 2^56 cards")
}

pub fn seal(
  layout: Layout,
  fingerprint: u64,
  collection_count: Size,
  card_or_entry_count: Size,
  stack: Stack,
) -> List<u8> {
  claim result == envelope.sealed(
    layout.tag,
    body_with(fingerprint, collection_count, card_or_entry_count, stack.state()),
  )

  claim never panics
  claim terminates

  var body = List<u8>()
  body.put_le64(fingerprint)
  leb128.put(edit body, u64(collection_count))
  leb128.put(edit body, u64(card_or_entry_count))
  stack.write(edit body)
  envelope.seal(layout.tag, body)
}

// Checks all that can be checked without decoding.
pub fn open(batch: [u8], fingerprint: u64, max_items: Size) -> (Header, Stack) fails Refusal {
  claim succeeds == opens(batch, fingerprint, max_items)
  claim if succeeds {
    header_of(batch) == result.0 and state_of(batch) == result.1.state()
  }

  claim if fails reason { is_true_of(reason, batch, fingerprint, max_items) }
  claim never panics
  claim terminates

  (header, rest) = open_header(batch, fingerprint, max_items)
  (header, Stack.read(rest) else fail :malformed)
}

// The part of `open` that needs no memory. It returns the stack's bytes unread.
pub fn open_header(batch: [u8], fingerprint: u64, max_items: Size) -> (Header, [u8]) fails Refusal {
  claim if succeeds { header_of(batch) == result.0 }
  claim if fails reason { is_true_of(reason, batch, fingerprint, max_items) }
  claim never panics
  claim terminates

  layout = read_layout(batch)
  body = envelope.open(layout.tag, batch)
  header = read_header(layout, body) catch _ { fail :malformed }
  if header.fingerprint != fingerprint { fail :wrong_model(header.fingerprint) }
  if header.collection_count + header.card_or_entry_count > max_items { fail :too_large(max_items) }
  (header, body[header.size..])
}

fn read_header(layout: Layout, body: [u8]) -> Header fails cursor.Error {
  claim if succeeds { header_in(layout, body) == result } else { header_in(layout, body) is none }

  var fields = cursor.new(body)
  fingerprint = fields.le64()
  collection_count = fields.varint_size()
  card_or_entry_count = fields.varint_size()
  Header { layout, fingerprint, collection_count, card_or_entry_count, size: fields.position() }
}

// The rest of this file defines the layout for the proofs.

// What a stack has under its collections.
pub spec fn Layout.bottom(self) -> State {
  if self is :seeded_lists { State.of(seed_head, seed_words) } else { State.empty() }
}

pub spec fn layout_for(collections: [List<u32>]) -> Layout {
  if any cards in collections { is_large_and_mixed(cards) } { :seeded_lists } else { :lists }
}

spec fn is_large_and_mixed(cards: [u32]) -> Bool {
  cards.size > max_unseeded_size and any card in cards { card != cards[0] }
}

// The bytes that a model packs these collections into.
pub spec fn bytes_for(book: Codebook, collections: [List<u32>]) -> [u8] {
  bytes_as(layout_for(collections), book, collections)
}

// Their bytes in either layout for plain lists.
pub spec fn bytes_as(layout: Layout, book: Codebook, collections: [List<u32>]) -> [u8] {
  state = book.packed(layout.bottom(), collections)
  envelope.sealed(
    layout.tag,
    body_with(book.fingerprint, collections.size, card_count(collections), state),
  )
}

// The same, for entries in canonical form.
pub spec fn bytes_for_entries(book: Codebook, collections: [List<Entry>]) -> [u8] {
  state = entry_stack.packed(book, collections)
  envelope.sealed(
    Layout.entries.tag,
    body_with(book.fingerprint, collections.size, entry_count(collections), state),
  )
}

pub spec fn is_batch_of_entries(book: Codebook, batch: [u8], collections: [List<Entry>]) -> Bool {
  are_packable(collections) and batch == bytes_for_entries(book, collections)
}

// Whether a model unpacks these bytes as entries, which it does whenever it can decode them.
pub spec fn reads_as_entries(book: Codebook, batch: [u8], max_items: Int) -> Bool {
  opens(batch, book.fingerprint, max_items)
    and header_of(batch) is some(header)
    and state_of(batch) is some(state)
    and match layout_of(batch) {
      :lists | :seeded_lists => book.holds(
        layout_of(batch).bottom(),
        state,
        header.collection_count,
        header.card_or_entry_count,
      )
      :entries =>
        entry_stack.holds(book, state, header.collection_count, header.card_or_entry_count)
    }
}

// Whether it unpacks them as plain lists.
pub spec fn reads_as_lists(book: Codebook, batch: [u8], max_items: Int) -> Bool {
  reads_as_entries(book, batch, max_items)
    and (layout_of(batch) is not :entries
      or limit_passed(entries_in(book, batch), max_items) is none)
}

// What a reason for not decoding them tells the caller.
pub spec fn is_true_of(reason: Refusal, batch: [u8], fingerprint: u64, max_items: Int) -> Bool {
  if not is_whole(batch) { return reason is :truncated | :wrong_format | :damaged }

  header = header_of(batch) else return reason is :malformed
  if header.fingerprint != fingerprint { return reason == :wrong_model(header.fingerprint) }
  if header.collection_count + header.card_or_entry_count <= max_items {
    return reason is :malformed
  }

  reason is :too_large(limit) and limit == max_items
}

// The plain lists that a model unpacks them to.
pub spec fn lists_in(book: Codebook, batch: [u8]) -> [List<u32>] {
  claim result.size == stated_count(batch)

  state = state_of(batch) else State.empty()
  match layout_of(batch) {
    :lists | :seeded_lists => book.unpacked(state, stated_count(batch))
    :entries => each_expanded(entry_stack.unpacked(book, state, stated_count(batch)))
  }
}

// The entries that it unpacks them to.
pub spec fn entries_in(book: Codebook, batch: [u8]) -> [List<Entry>] {
  claim result.size == stated_count(batch)

  state = state_of(batch) else State.empty()
  match layout_of(batch) {
    :lists | :seeded_lists => each_grouped(book.unpacked(state, stated_count(batch)))
    :entries => entry_stack.unpacked(book, state, stated_count(batch))
  }
}

// The collections of several batches, one after another.
pub spec fn all_lists_in(book: Codebook, batches: [List<u8>]) -> [List<u32>] {
  opaque

  decreases batches.size
  claim result.size == total_count(batches)
  claim result == batches.flat_map(batch => lists_in(book, batch))

  last = batches.last() else return []
  all_lists_in(book, batches[..batches.size - 1]) + lists_in(book, last)
}

pub spec fn all_entries_in(book: Codebook, batches: [List<u8>]) -> [List<Entry>] {
  opaque

  decreases batches.size
  claim result.size == total_count(batches)
  claim result == batches.flat_map(batch => entries_in(book, batch))

  last = batches.last() else return []
  all_entries_in(book, batches[..batches.size - 1]) + entries_in(book, last)
}

pub spec fn all_read_as_entries(book: Codebook, batches: [List<u8>], max_items: Int) -> Bool {
  every batch in batches { reads_as_entries(book, batch, max_items) }
}

pub spec fn all_read_as_lists(book: Codebook, batches: [List<u8>], max_items: Int) -> Bool {
  every batch in batches { reads_as_lists(book, batch, max_items) }
}

pub spec fn total_count(batches: [List<u8>]) -> Int {
  decreases batches.size
  claim result >= 0

  last = batches.last() else return 0
  total_count(batches[..batches.size - 1]) + stated_count(last)
}

pub spec fn stated_count(batch: [u8]) -> Int { header_of(batch)?.collection_count else 0 }

pub spec fn layout_of(batch: [u8]) -> Layout {
  if batch.size < 4 { return :lists }
  if batch.load_le32(0) == Layout.entries.tag { return :entries }
  if batch.load_le32(0) == Layout.seeded_lists.tag { :seeded_lists } else { :lists }
}

// It has one of the tags, and the right length and checksum.
pub spec fn is_whole(batch: [u8]) -> Bool { envelope.is_sealed(batch, layout_of(batch).tag) }

pub spec fn opens(batch: [u8], fingerprint: u64, max_items: Int) -> Bool {
  is_whole(batch)
    and header_of(batch) is some(header)
    and header.fingerprint == fingerprint
    and header.collection_count + header.card_or_entry_count <= max_items
    and state_of(batch) is not none
}

pub spec fn body_with(fingerprint: u64, collection_count: Int, cards: Int, state: State) -> [u8] {
  require collection_count >= 0, cards >= 0

  fingerprint.le_bytes()
    + leb128.encoding(collection_count)
    + leb128.encoding(cards)
    + state.bytes()
}

pub spec fn header_of(batch: [u8]) -> Header? {
  opaque

  claim if result is some(header) { header.layout == layout_of(batch) }

  header_in(layout_of(batch), envelope.body_of(batch))
}

pub spec fn state_of(batch: [u8]) -> State? {
  opaque

  header = try header_in(layout_of(batch), envelope.body_of(batch))
  State.read(envelope.body_of(batch)[header.size..])
}

spec fn header_in(layout: Layout, body: [u8]) -> Header? {
  claim if result is some(header) { header.size <= body.size }

  if body.size < 8 { return none }
  counts = body[8..]
  cards = counts[leb128.end(counts, 0)..]
  if leb128.end(counts, 0) == 0 or leb128.end(cards, 0) == 0 { return none }
  if max(leb128.first(counts), leb128.first(cards)) > 1 << 56 { return none }
  Header {
    layout,
    fingerprint: body.load_le64(0),
    collection_count: Size(leb128.first(counts)),
    card_or_entry_count: Size(leb128.first(cards)),
    size: 8 + leb128.end(counts, 0) + leb128.end(cards, 0),
  }
}

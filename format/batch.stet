// A batch is an envelope whose body has:
//
//   8 bytes   the model's fingerprint, little-endian
//   a varint  the number of collections
//   a varint  the number of cards in all of them
//   the rest  one ANS stack, from which come each collection's size and then its cards
import cursor
import leb128
import ../coder/ans { Stack }
import ../reference/codebook { Codebook, all_fit, card_count, chunk, each_sorted }
import ../reference/stack { State }
import ./envelope
import ./refusal { Refusal }

pub const tag = "CPB1".bytes.load_le32(0)

// `size` is how many bytes the header takes.
pub data Header { fingerprint: u64, collection_count: Size, card_count: Size, size: Size }

// Returns the number of cards for a header.
pub fn count_cards(collections: [List<u32>]) -> Size {
  claim all_fit(collections) and result == card_count(collections)

  var total: Size = 0
  for cards in collections {
    total = Size.of(total + size_of(cards)) else too_many_cards()
  }

  total
}

pub inline fn size_of(cards: [u32]) -> u32 { u32.of(cards.size) else too_many_cards() }

// This is the only way for packing a batch to panic.
pub fn too_many_cards() -> never {
  panic("a collection is larger than max_collection_size, or a batch has over 2^56 cards")
}

pub fn seal(fingerprint: u64, collection_count: Size, cards: Size, stack: Stack) -> List<u8> {
  claim result
    == envelope.sealed(tag, body_with(fingerprint, collection_count, cards, stack.state()))

  claim never panics
  claim terminates

  var body = List<u8>()
  body.put_le64(fingerprint)
  leb128.put(edit body, u64(collection_count))
  leb128.put(edit body, u64(cards))
  stack.write(edit body)
  envelope.seal(tag, body)
}

// Checks all that can be checked without decoding.
pub fn open(batch: [u8], fingerprint: u64, max_items: Size) -> (Header, Stack) fails Refusal {
  claim succeeds == opens(batch, fingerprint, max_items)
  claim if succeeds {
    header_of(batch) == result.0 and state_of(batch) == result.1.state()
  }

  claim never panics
  claim terminates

  body = envelope.open(tag, batch)
  header = read_header(body) catch _ { fail :malformed }
  if header.fingerprint != fingerprint { fail :wrong_model(header.fingerprint) }
  if header.collection_count + header.card_count > max_items { fail :too_large(max_items) }
  (header, Stack.read(body[header.size..]) else fail :malformed)
}

// Reads a header without testing the checksum.
pub fn unchecked_header(batch: [u8]) -> Header? {
  claim result == header_of(batch)
  claim never panics
  claim terminates

  read_header(envelope.unchecked_body(batch)) catch _ { none }
}

fn read_header(body: [u8]) -> Header fails cursor.Error {
  claim if succeeds { header_in(body) == result } else { header_in(body) is none }

  var fields = cursor.new(body)
  fingerprint = fields.le64()
  collection_count = fields.varint_size()
  cards = fields.varint_size()
  Header { fingerprint, collection_count, card_count: cards, size: fields.position() }
}

// The rest of this file is only for the proofs.

// The bytes that a model packs these collections into.
pub spec fn bytes_for(book: Codebook, collections: [List<u32>]) -> [u8] {
  state = book.packed(collections)
  envelope.sealed(
    tag,
    body_with(book.fingerprint, collections.size, card_count(collections), state),
  )
}

// Whether a model unpacks these bytes.
pub spec fn is_accepted(book: Codebook, batch: [u8], max_items: Int) -> Bool {
  opens(batch, book.fingerprint, max_items)
    and header_of(batch) is some(header)
    and state_of(batch) is some(state)
    and book.holds(state, header.collection_count, header.card_count)
}

// What it unpacks them to.
pub spec fn collections_in(book: Codebook, batch: [u8]) -> [List<u32>] {
  claim result.size == stated_count(batch)

  book.unpacked(state_of(batch) else State.empty(), stated_count(batch))
}

// The collections of several batches, one after another.
pub spec fn all_collections_in(book: Codebook, batches: [List<u8>]) -> [List<u32>] {
  opaque

  decreases batches.size
  claim result.size == total_count(batches)

  last = batches.last() else return []
  all_collections_in(book, batches[..batches.size - 1]) + collections_in(book, last)
}

pub spec fn all_are_accepted(book: Codebook, batches: [List<u8>], max_items: Int) -> Bool {
  every batch in batches { is_accepted(book, batch, max_items) }
}

pub spec fn total_count(batches: [List<u8>]) -> Int {
  decreases batches.size
  claim result >= 0

  last = batches.last() else return 0
  total_count(batches[..batches.size - 1]) + stated_count(last)
}

pub spec fn stated_count(batch: [u8]) -> Int { header_of(batch)?.collection_count else 0 }

pub spec fn opens(batch: [u8], fingerprint: u64, max_items: Int) -> Bool {
  envelope.is_sealed(batch, tag)
    and header_of(batch) is some(header)
    and header.fingerprint == fingerprint
    and header.collection_count + header.card_count <= max_items
    and state_of(batch) is not none
}

pub spec fn body_with(fingerprint: u64, collection_count: Int, cards: Int, state: State) -> [u8] {
  require collection_count >= 0, cards >= 0

  fingerprint.le_bytes()
    + leb128.encoding(collection_count)
    + leb128.encoding(cards)
    + state.bytes()
}

pub spec fn header_of(batch: [u8]) -> Header? {
  opaque

  header_in(envelope.body_of(batch))
}

pub spec fn state_of(batch: [u8]) -> State? {
  opaque

  header = try header_in(envelope.body_of(batch))
  State.read(envelope.body_of(batch)[header.size..])
}

spec fn header_in(body: [u8]) -> Header? {
  claim if result is some(header) { header.size <= body.size }

  if body.size < 8 { return none }
  counts = body[8..]
  cards = counts[leb128.end(counts, 0)..]
  if leb128.end(counts, 0) == 0 or leb128.end(cards, 0) == 0 { return none }
  if max(leb128.first(counts), leb128.first(cards)) > 1 << 56 { return none }
  Header {
    fingerprint: body.load_le64(0),
    collection_count: Size(leb128.first(counts)),
    card_count: Size(leb128.first(cards)),
    size: 8 + leb128.end(counts, 0) + leb128.end(cards, 0),
  }
}

proof fn a_body_reads_back(fingerprint: u64, count: Size, cards: Size, state: State) {
  spec body = body_with(fingerprint, count, cards, state)

  claim header_in(body) is some(header)
    and (header.fingerprint, header.collection_count, header.card_count)
      == (fingerprint, count, cards)
    and State.read(body[header.size..]) == state

  leb128.reads_back(body[8..], u64(count))
  prove body[8 + leb128.encoding(count).size + leb128.encoding(cards).size..] == state.bytes()
  stack.a_stack_reads_back(state)
}

pub proof fn a_batch_reads_back(book: Codebook, collections: [List<u32>], max_items: Size) {
  spec batch = bytes_for(book, collections)

  require book.is_valid(), all_fit(collections), batch.size <= 1 << 56
  require collections.size + card_count(collections) <= max_items

  claim is_accepted(book, batch, max_items)
    and collections_in(book, batch) == each_sorted(collections)

  (count, cards, state) = (collections.size, card_count(collections), book.packed(collections))
  envelope.sealing_works(tag, body_with(book.fingerprint, count, cards, state))
  a_body_reads_back(book.fingerprint, count, cards, state)
  codebook.the_collections_come_back(book, collections)
}

pub proof fn a_batch_names_its_model(book: Codebook, collections: [List<u32>]) {
  spec batch = bytes_for(book, collections)

  require batch.size <= 1 << 56

  claim envelope.is_sealed(batch, tag)
  claim if header_of(batch) is some(header) { header.fingerprint == book.fingerprint }

  state = book.packed(collections)
  envelope.sealing_works(
    tag,
    body_with(book.fingerprint, collections.size, card_count(collections), state),
  )
}

pub proof fn collections_join(book: Codebook, batches: [List<u8>], middle: Int, end: Int) {
  require 0 <= middle <= end <= batches.size
  decreases end

  claim all_collections_in(book, batches[..end])
    == all_collections_in(book, batches[..middle]) + all_collections_in(book, batches[middle..end])

  if middle < end { collections_join(book, batches, middle, end - 1) }
}

pub proof fn one_of_all(book: Codebook, batches: [List<u8>], at: Int) {
  require 0 <= at < batches.size

  spec from = total_count(batches[..at])
  spec to = total_count(batches[..at + 1])

  claim from + stated_count(batches[at]) == to <= total_count(batches)
  claim all_collections_in(book, batches)[from..to] == collections_in(book, batches[at])
}

// The first batch of a share, if each has `size` of them.
pub spec fn share_start(batches: [List<u8>], size: Int, share: Int) -> Int {
  opaque

  claim 0 <= result <= batches.size

  min(max(share * size, 0), batches.size)
}

// The batches of a share are good, and `output` is their collections.
pub spec fn is_share(
  book: Codebook,
  batches: [List<u8>],
  max_items: Int,
  size: Int,
  output: [List<u32>],
  share: Int,
) -> Bool {
  opaque

  (first, end) = (share_start(batches, size, share), share_start(batches, size, share + 1))
  first <= end
    and all_are_accepted(book, batches[first..end], max_items)
    and output == all_collections_in(book, batches[first..end])
}

// The same, of its part of the collections of all the batches.
pub spec fn has_share(
  book: Codebook,
  batches: [List<u8>],
  max_items: Int,
  size: Int,
  all: [List<u32>],
  share: Int,
) -> Bool {
  from = total_count(batches[..share_start(batches, size, share)])
  to = total_count(batches[..share_start(batches, size, share + 1)])
  from <= to <= all.size and is_share(book, batches, max_items, size, all[from..to], share)
}

pub proof fn shares_join(
  book: Codebook,
  batches: [List<u8>],
  max_items: Int,
  size: Int,
  all: [List<u32>],
  count: Int,
) {
  require count >= 0,
    every share in 0..count { has_share(book, batches, max_items, size, all, share) }
  decreases count

  spec done = batches[..share_start(batches, size, count)]

  claim all_are_accepted(book, done, max_items)
  claim total_count(done) <= all.size and all[..total_count(done)] == all_collections_in(book, done)

  if count > 0 {
    shares_join(book, batches, max_items, size, all, count - 1)
    (first, end) = (share_start(batches, size, count - 1), share_start(batches, size, count))
    collections_join(book, batches, first, end)
  }
}

pub proof fn items_are_limited(book: Codebook, batches: [List<u8>], max_items: Int) {
  require all_are_accepted(book, batches, max_items)
  decreases batches.size

  spec all = all_collections_in(book, batches)

  claim all.size + card_count(all) <= batches.size * max_items

  unfold all_collections_in(book, batches)
  if batches.size > 0 {
    items_are_limited(book, batches[..batches.size - 1], max_items)
  }
}

// `batches` is the first of those that the collections are packed into.
pub proof fn batches_read_back(
  book: Codebook,
  collections: [List<u32>],
  batch_size: Int,
  max_items: Size,
  batches: [List<u8>],
) {
  require book.is_valid(), batch_size > 0, batches.size <= collections.size.ceil_div(batch_size)
  require every index in 0..batches.size {
    part = chunk(collections, index, batch_size)
    batches[index] == bytes_for(book, part)
      and batches[index].size <= 1 << 56
      and all_fit(part)
      and part.size + card_count(part) <= max_items
  }

  decreases batches.size

  claim all_are_accepted(book, batches, max_items)
  claim all_collections_in(book, batches)
    == each_sorted(collections[..min(batches.size * batch_size, collections.size)])

  unfold all_collections_in(book, batches)
  if batches.size > 0 {
    last = batches.size - 1
    part = chunk(collections, last, batch_size)
    batches_read_back(book, collections, batch_size, max_items, batches[..last])
    a_batch_reads_back(book, part, max_items)
    prove collections[..min(batches.size * batch_size, collections.size)]
      == collections[..last * batch_size] + part
  }
}

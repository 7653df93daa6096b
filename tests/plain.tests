// A slow and obvious encoder that shares no code with the package. A round trip would still pass if
// the real encoder and decoder made the same mistake, and this comparison wouldn't.
import cardpack { Card, Model }
import leb128
import random
import xxh
import ./support/bytes { sealed }
import ./support/players { any_players, each_sorted, owned }

const two_to_32 = 4_294_967_296

type PlainStack { head: i128 = 0, words: List<Int> = [] }

fn PlainStack.push(edit self, choice: Int, range: Int) {
  @head = @head * range + choice
  if @head / two_to_32 >= two_to_32 {
    @words.push(Int(@head % two_to_32))
    @head /= two_to_32
  }
}

fn PlainStack.pop(edit self, range: Int) -> Int {
  if @head / two_to_32 < range and @words.pop() is some(word) { @head = @head * two_to_32 + word }
  choice = @head % range
  @head /= range
  Int(choice)
}

data Share { symbol: Int, slots: Int }

fn shares_of(seen: [Int]) -> List<Share> {
  symbols = Set.of(seen).keys().sorted()
  counts = symbols.map(symbol => seen.count(other => other == symbol))
  total = seen.size + 1 + counts.count(count => count == 1)
  List.filled_by(symbols.size, i => {
    Share { symbol: symbols[i], slots: 1 + counts[i] * (two_to_32 - symbols.size - 1) / total }
  })
}

fn PlainStack.push_symbol(edit self, shares: [Share], symbol: Int) {
  var start = 0
  for share in shares {
    if share.symbol == symbol {
      offset = @pop(share.slots)
      @push(start + offset, two_to_32)
      return
    }

    start += share.slots
  }

  var width = 0
  while 2.pow(width) <= symbol { width += 1 }
  if width > 0 { @push(symbol - 2.pow(width - 1), 2.pow(width - 1)) }
  @push(width, 33)
  offset = @pop(two_to_32 - start)
  @push(start + offset, two_to_32)
}

fn PlainStack.push_cards(edit self, card_shares: [Share], size_shares: [Share], cards: [Card]) {
  var left = cards.sorted()
  while not left.is_empty() {
    position = @pop(left.size)
    card = left[position]
    @push(position - left.count(other => other < card), left.count(other => other == card))
    @push_symbol(card_shares, card)
    _ = left.remove(position)
  }

  @push_symbol(size_shares, cards.size)
}

fn put_shares(edit output: List<u8>, shares: [Share]) {
  leb128.put(edit output, u64(shares.size))
  for i, share in shares {
    skipped = if i == 0 { share.symbol } else { share.symbol - shares[i - 1].symbol - 1 }
    leb128.put(edit output, u64(skipped))
    leb128.put(edit output, u64(share.slots))
  }
}

fn batch_body(model_body: [u8], collections: Size, cards: Size, stack: PlainStack) -> List<u8> {
  var body = copy xxh.xxh64(model_body).le_bytes()[..]
  leb128.put(edit body, u64(collections))
  leb128.put(edit body, u64(cards))
  body.put_le64(u64(stack.head))
  for word in stack.words { body.put_le32(u32(word)) }
  body
}

fn expect_plain_bytes(sample: [List<Card>], collections: [List<Card>]) {
  card_shares = shares_of(sample.flatten().map(card => Int(card)))
  size_shares = shares_of(sample.map(collection => collection.size))
  var model_body = List<u8>()
  put_shares(edit model_body, card_shares)
  put_shares(edit model_body, size_shares)

  model = Model.learn(sample)
  expect model.to_bytes() == sealed("CPM1", model_body)

  // Either tag can be read, whatever the collections. Earlier versions only wrote the first.
  is_seeded = collections.any(cards => cards.size > 1000 and Set.of(cards).size > 1)
  for tag in ["CPB1", "CPB2"] {
    var stack = if tag == "CPB2" { seeded_stack() } else { PlainStack {} }
    for collection in reverse collections { stack.push_cards(card_shares, size_shares, collection) }
    batch = sealed(tag, batch_body(model_body, collections.size, collections.flatten().size, stack))
    expect (model.pack_batch(collections) == batch) == (is_seeded == (tag == "CPB2"))
    expect model.unpack_batch(batch) == each_sorted(collections)
  }
}

fn seeded_stack() -> PlainStack {
  PlainStack {
    head: 0xc90f_daa2_2168_c234,
    words: [0xc4c6_628b, 0x80dc_1cd1, 0x2902_4e08, 0x8a67_cc74],
  }
}

test "the bytes are the plain encoder's" (known: List<List<Card>>, others: List<List<Card>>) {
  expect_plain_bytes(known, others + known)
}

// Generated lists are mostly short.
test "the bytes are the plain encoder's at every size up to 140" {
  var rng = random.new(1)
  kinds = each(1, 3, 40, 500)
  collections = List.filled_by(141, size => List.filled_by(size, _ => Card(rng.below(kinds))))
  expect_plain_bytes(collections[..20], collections)
}

test "the bytes are the plain encoder's for a large collection" {
  var rng = random.new(2)
  cards = List.filled_by(1500, _ => Card.wrap(rng.next() >> rng.below(64)))
  expect_plain_bytes([copy cards[..100]], [cards])
}

test "only a collection of more than 1,000 cards that aren't all the same gets its batch a seed" {
  var cards = List.filled(each(999, 1000), Card(4))
  cards.insert(each(0, cards.size), each(Card(4), 9))
  var collections: List<List<Card>> = [[4, 9], []]
  collections.insert(each(0, 2), cards)
  expect_plain_bytes([[4, 4, 9]], collections)
}

test "the bytes for entries are the plain encoder's" (seed: u32) {
  var rng = random.new(seed)
  collections = any_players(edit rng, rng.below(10))
  sample = collections.first_items(rng.below(6))

  seen = sample.flat_map(owned)
  card_shares = shares_of(seen.map(entry => Int(entry.card)))
  size_shares = shares_of(sample.map(entries => owned(entries).size))
  quantity_shares = shares_of(seen.map(entry => Int(entry.quantity)))
  var model_body = List<u8>()
  put_shares(edit model_body, card_shares)
  put_shares(edit model_body, size_shares)
  if not seen.is_empty() { put_shares(edit model_body, quantity_shares) }

  var stack = PlainStack {}
  for entries in reverse collections.map(owned) {
    for entry in reverse entries { stack.push_symbol(quantity_shares, entry.quantity) }
    stack.push_cards(card_shares, size_shares, entries.map(entry => entry.card))
  }

  body = batch_body(model_body, collections.size, collections.flat_map(owned).size, stack)
  model = Model.learn_entries(sample)
  expect model.to_bytes() == sealed(if seen.is_empty() { "CPM1" } else { "CPM2" }, model_body)
  expect model.pack_entries_batch(collections) == sealed("CPE1", body)
}

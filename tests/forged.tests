// Batches and models that have the right checksums, but that the package never wrote. The proofs
// say that they can't cause a panic or a hang. These tests also cover the time that they take, and
// the compiled vector code.
import leb128
import random
import ../cardpack { BadBatch, Card, Model }
import ./support/bytes { body_of, forged_batch, sealed }
import ./support/players {
  any_players, copies_in, each_sorted, entries_of, mixed_hoard, owned, sample_lists, singles,
}

// This is just enough for `unpack` to use the lanes.
const batch_count = 256
const max_items = 200_000

// Every magnitude up to 2^bits is as likely as any other.
fn any_number(edit rng: random.Rng, bits: Int) -> u64 { rng.next() >> (63 - rng.below(bits)) }

// No sample would give these: some symbols have a single slot, and the escape may too.
fn put_any_distribution(edit body: List<u8>, edit rng: random.Rng, gap_bits: Int) {
  count = 1 + rng.below(40)
  leb128.put(edit body, u64(count))
  var left = (1 << 32) - 1 - count
  for i in 0..count {
    is_greedy = i + 1 == count and rng.chance(0.8)
    extra = if is_greedy { left } else { rng.below(left + 1) >> rng.below(33) }
    left -= extra
    leb128.put(edit body, any_number(edit rng, gap_bits))
    leb128.put(edit body, u64(1 + extra))
  }
}

fn any_model_body(edit rng: random.Rng) -> List<u8> {
  var body = List<u8>()
  put_any_distribution(edit body, edit rng, 26)
  put_any_distribution(edit body, edit rng, 1 + rng.below(14))
  body
}

fn stack_of(head: u64, words: [u32]) -> List<u8> {
  var stack = List<u8>()
  stack.put_le64(head)
  for word in words { stack.put_le32(word) }
  stack
}

// Among enough others for the lanes, a batch has the effect that it has alone.
fn expect_same_among_others(model: Model, batch: [u8], index: Size) {
  var batches = List.filled(batch_count, model.pack_batch([[1, 2, 2]]))
  batches[index] = copy batch
  alone = model.unpack_batch(batch, max_items) catch reason {
    expect reason is :malformed | :too_large(_)
    expect model.unpack(batches, max_items) fails BadBatch { index, reason }
    return
  }

  expect alone.size + alone.sum(cards => cards.size) <= max_items
  expect model.unpack(batches, max_items)[index..][..alone.size] == alone
}

test "a forged batch with counts of any size is unpacked or refused" (seed: u32, index: u8) {
  set_time_limit(120s)
  var rng = random.new(seed)
  model = Model.from_bytes(sealed("CPM1", any_model_body(edit rng)))
  bits = if rng.chance(0.2) { 64 } else { 17 }
  (collections, cards) = (any_number(edit rng, bits), any_number(edit rng, bits))
  words = List.filled_by(Int(any_number(edit rng, 11)), _ => u32.wrap(rng.next()))
  batch = forged_batch(model, collections, cards, stack_of(rng.next(), words))
  expect_same_among_others(model, batch, index)
}

test "so is one whose counts are at the limits" {
  sample: List<List<Card>> = [[1, 2, 2], []]
  model = Model.learn(sample.repeat(200))
  counts = [u64(0), 128, 65_536, 1 << 32, 1 << 56, (1 << 56) + 1, u64.max_value()]
  words = List.filled(each(0, 200), each(u32(0), u32.max_value()))
  batch = forged_batch(model, each(counts), each(counts), stack_of(u64.max_value(), words))
  expect_same_among_others(model, batch, 100)
}

// One forged batch among small ones would be finished by itself, so here every lane has one.
test "forged batches in every lane are refused" (seed: u32) {
  set_time_limit(120s)
  var rng = random.new(seed)
  model = Model.from_bytes(sealed("CPM1", any_model_body(edit rng)))
  batches = List.filled_by(batch_count, _ => {
    words = List.filled_by(rng.below(300), _ => u32.wrap(rng.next()))
    forged_batch(model, 3, 1000, stack_of(rng.next() | (1 << 32), words))
  })

  expect model.unpack(batches, max_items) fails BadBatch { index: 0, reason: :malformed }
}

// Returns a real batch's stack. Each of its counts has to fit one byte.
fn stack_in(batch: [u8]) -> List<u8> { copy body_of(batch)[10..] }

test "a batch whose counts don't match its stack is refused" {
  model = Model.learn(sample_lists)
  stack = stack_in(model.pack_batch(sample_lists))
  expect model.unpack_batch(forged_batch(model, 5, 12, stack)) == each_sorted(sample_lists)
  for (collections, cards) in [(u64(5), u64(11)), (5, 13), (4, 12), (4, 8)] {
    expect model.unpack_batch(forged_batch(model, collections, cards, stack)) fails :malformed
  }

  just_one_count = concat([model.fingerprint.le_bytes(), [5]])
  expect model.unpack_batch(sealed("CPB1", just_one_count)) fails :malformed
  expect model.unpack_batch(forged_batch(model, 5, 12, [0])) fails :malformed
}

test "in lanes too, a batch whose counts don't match its stack is refused" {
  collections = sample_lists.repeat(4 * batch_count)
  model = Model.learn(collections)
  var batches = model.pack(collections, batch_size: 20)
  expect model.suits_lanes(batches.size)

  // The right counts are 20 and 48, and the last collection has 4 cards.
  (count, cards) = each((u64(20), u64(47)), (u64(20), u64(49)), (u64(19), u64(44)))
  index = each(0, batches.size - 1)
  batches[index] = forged_batch(model, count, cards, stack_in(batches[index]))
  expect model.unpack(batches) fails BadBatch { index, reason: :malformed }
}

test "a batch is refused unless its stack ends as its tag says" {
  model = Model.learn([mixed_hoard])
  (tag, other_tag) = each(("CPB1", "CPB2"), ("CPB2", "CPB1"))
  good = model.pack_batch(if tag == "CPB1" { sample_lists } else { [mixed_hoard] })
  expect good.starts_with(tag)

  var batches = List.filled(each(1, batch_count), good)
  batches[0] = sealed(other_tag, body_of(good))
  expect model.unpack(batches) fails BadBatch { index: 0, reason: :malformed }
}

test "a forged batch can't panic, or pass the limit" (count: u8, cards: u8, words: List<u32>) {
  model = Model.learn(sample_lists)
  var stack = List<u8>()
  for word in words { stack.put_le32(word) }
  batch = forged_batch(model, count % 8, cards % 128, stack)
  collections = model.unpack_batch(batch, max_items: 100) catch e {
    expect e is :malformed | :too_large(100)
    return
  }

  expect collections.size + collections.sum(collection => collection.size) <= 100
}

test "no room is set aside for a count that's out of proportion to its batch" {
  model = Model.learn(sample_lists.repeat(100))
  expect model.suits_lanes(batch_count)
  batches = List.filled(batch_count, forged_batch(model, 1 << 50, 0, [1, 2, 3]))
  expect model.unpack(batches) fails BadBatch { index: 0, reason: :malformed }
}

test "a few bytes can stand for many cards, up to the limit" {
  set_time_limit(120s)
  hoard = List.filled(70_000, Card(7))
  model = Model.learn([hoard, hoard])
  batch = model.pack_batch([hoard, hoard])
  expect batch.size < 50
  expect_same_among_others(model, batch, 0)
  expect model.unpack_batch(batch, 140_001) fails :too_large(140_001)
}

test "collections come back under a forged model" (seed: u32) {
  set_time_limit(120s)
  var rng = random.new(seed)
  body = any_model_body(edit rng)
  model = Model.from_bytes(sealed("CPM1", body))

  // The body's second number is the lowest card that it knows.
  var at = 1
  known = Card(leb128.read(body, edit at) else panic("no cards"))
  collections = List.filled_by(2 * batch_count, _ => {
    List.filled_by(rng.below(40), _ => known + Card(rng.below(30) / 29))
  })

  expect model.unpack(model.pack(collections, 2)) == each_sorted(collections)
}

test "a saved model with any one number forged loads or is refused" (seed: u32) {
  var rng = random.new(seed)
  var body = any_model_body(edit rng)
  at = rng.below(body.size)
  var number = List<u8>()
  leb128.put(edit number, any_number(edit rng, 64))
  body = concat([body[..at], number, body[at + 1..]])
  model = Model.from_bytes(sealed("CPM1", body)) catch reason {
    expect reason == :malformed
    return
  }

  expect model.unpack_batch(model.pack_batch([[9, 0, 9]])) == [[0, 9, 9]]
}

test "a model that says it has billions of cards is refused at once" {
  var body = List<u8>()
  leb128.put(edit body, each(u64(1) << 31, (1 << 32) - 1, 1 << 32, u64.max_value()))
  expect Model.from_bytes(sealed("CPM1", body + [0, 1, 0, 1])) fails :malformed
}

test "a saved model has just its cards and its sizes" {
  expect Model.from_bytes(sealed("CPM1", [0, 0])) == Model.learn([])
  expect Model.from_bytes(sealed("CPM1", [0])) fails :malformed
  expect Model.from_bytes(sealed("CPM1", [0, 0, 0])) fails :malformed
}

test "a saved model has quantities just when its tag says so" {
  body: List<u8> = [0, 0, 1, 4, 9]
  saved = sealed("CPM2", body)
  expect Model.from_bytes(saved).to_bytes() == saved
  expect Model.from_bytes(sealed("CPM1", body)) fails :malformed
  expect Model.from_bytes(sealed("CPM2", body + [0])) fails :malformed
  expect Model.from_bytes(sealed("CPM2", [0, 0])) fails :malformed
  expect Model.from_bytes(sealed("CPM2", [0, 0, 0])) fails :malformed
}

// It may even know the quantity 0.
fn any_model_with_quantities(edit rng: random.Rng) -> Model {
  var body = any_model_body(edit rng)
  put_any_distribution(edit body, edit rng, 1 + rng.below(26))
  Model.from_bytes(sealed("CPM2", body))
}

test "entries come back under a forged model" (seed: u32) {
  var rng = random.new(seed)
  model = any_model_with_quantities(edit rng)
  collections = any_players(edit rng, 6)
  expect model.unpack_entries(model.pack_entries(collections, 4)) == collections.map(owned)
}

test "a forged batch of entries with counts of any size is unpacked or refused" (seed: u32) {
  set_time_limit(120s)
  var rng = random.new(seed)
  model = any_model_with_quantities(edit rng)
  bits = if rng.chance(0.2) { 64 } else { 17 }
  (collections, cards) = (any_number(edit rng, bits), any_number(edit rng, bits))
  words = List.filled_by(Int(any_number(edit rng, 11)), _ => u32.wrap(rng.next()))
  batch = forged_batch(model, collections, cards, stack_of(rng.next(), words), "CPE1")
  expect_same_among_others(model, batch, 100)
}

// Random stacks are nearly always refused, but one that's close to a real one often isn't.
test "a forged batch of entries that's accepted gives each card once" (seed: u32) {
  var rng = random.new(seed)
  model = Model.learn([])
  var body = body_of(model.pack_entries_batch(any_players(edit rng, 2)))
  at = 10 + rng.below(body.size - 10)
  body[at] ^= u8(1) << rng.below(8)
  batch = sealed("CPE1", body)
  found = model.unpack_entries_batch(batch, max_items) catch reason {
    expect model.unpack_batch(batch, max_items) fails reason
    return
  }

  expect found == found.map(owned)
}

test "a batch of entries whose counts don't match its stack is refused" {
  collections = [entries_of([(4, 2), (9, 1)]), entries_of([(7, 3)])]
  model = Model.learn_entries(collections)
  var body = body_of(model.pack_entries_batch(collections))
  expect body[8..10] == [2, 3]
  expect model.unpack_batch(sealed("CPE1", body)) == collections.map(copies_in)

  body[8..10].copy_from(each([u8(2), 2], [u8(2), 4], [u8(1), 3], [u8(1), 2]))
  expect model.unpack_entries_batch(sealed("CPE1", body)) fails :malformed
  expect model.unpack_batch(sealed("CPE1", body)) fails :malformed
}

// An empty stack gives the lowest size, card and quantity that the model knows, over and over.
test "a batch of entries that repeats a card, or has a quantity of 0, is refused" {
  (size, quantity) = (each(u8(1), 2), each(u8(0), 3))
  model = Model.from_bytes(sealed("CPM2", [1, 7, 1, 1, size, 1, 1, quantity, 1]))
  batch = forged_batch(model, 1, size, stack_of(0, []), "CPE1")
  if (size, quantity) == (1, 3) {
    expect model.unpack_entries_batch(batch) == [entries_of([(7, 3)])]
  } else {
    expect model.unpack_entries_batch(batch) fails :malformed
    expect model.unpack_batch(batch) fails :malformed
  }
}

test "a gift to a forged batch is refused as reading it is, or gives a freshly packed one" (
  seed: u32,
  is_of_entries: Bool,
) {
  var rng = random.new(seed)
  model = Model.learn([])
  collections = List.filled_by(2, _ => List.filled_by(3, _ => Card(rng.below(500))))
  var body = body_of(
    if is_of_entries {
      model.pack_entries_batch(collections.map(singles))
    } else {
      model.pack_batch(collections)
    }
  )

  body[10 + rng.below(body.size - 10)] ^= u8(1) << rng.below(8)
  batch = sealed(if is_of_entries { "CPE1" } else { "CPB1" }, body)
  gift = entries_of([(7, u32(rng.below(2)))])
  var expected = model.unpack_entries_batch(batch, max_items) catch reason {
    expect model.give(batch, 1, gift, max_items) fails :refused(reason)
    return
  }

  expected[1].extend(gift)
  expect model.give(batch, 1, gift, max_items)
    == if is_of_entries {
      model.pack_entries_batch(expected)
    } else {
      model.pack_batch(expected.map(copies_in))
    }
}

// Giving cards to one player in a stored batch.
import cardpack { Card, Entry, GiftFailure, Model, NoSuchPosition, TooManyCopies }
import random
import ./support/memory { within_megabytes }
import ./support/players { any_players, copies_in, entries_of, most, ones_and_twos, restated }

type Form = lists | entries

fn Form.learn(self, sample: [List<Entry>]) -> Model {
  match self {
    :lists => Model.learn(sample.map(copies_in))
    :entries => Model.learn_entries(sample)
  }
}

fn Form.pack(self, model: Model, collections: [List<Entry>]) -> List<u8> {
  match self {
    :lists => model.pack_batch(collections.map(copies_in))
    :entries => model.pack_entries_batch(collections)
  }
}

// Three players, packed with a model that was learned from them.
fn sample(form: Form) -> (Model, List<u8>) {
  collections = [entries_of([(25, 1), (4, 1), (25, 1)]), [], entries_of([(7, 3)])]
  model = form.learn(collections)
  (model, form.pack(model, collections))
}

test "a gift adds to a player's entries, even with a card that the model has never seen" {
  (model, batch) = sample(:entries)
  given = model.give(batch, 0, entries_of([(25, 1), (150, 2)]))
  expected = [entries_of([(4, 1), (25, 3), (150, 2)]), [], entries_of([(7, 3)])]
  expect model.unpack_entries_batch(given) == expected
  expect given == model.pack_entries_batch(expected)
}

test "a batch of plain lists stays one" {
  (model, batch) = sample(:lists)
  expect model.give(batch, 1, entries_of([(9, 2), (4, 1)]))
    == model.pack_batch([[4, 25, 25], [4, 9, 9], [7, 7, 7]])
}

test "a gift's entries add up, whether they're given at once or in turn" {
  (model, batch) = sample(:entries)
  at_once = model.give(batch, 2, entries_of([(7, 1), (600, 0), (8, 1), (7, 2)]))
  expect model.unpack_entries_batch(at_once)[2] == entries_of([(7, 6), (8, 1)])

  halfway = model.give(batch, 2, entries_of([(8, 1)]))
  expect model.give(halfway, 2, entries_of([(7, 3)])) == at_once
}

test "a gift of nothing gives back the same bytes" {
  (model, batch) = sample(each(Form.all))
  expect model.give(batch, 1, []) == batch
  expect model.give(batch, 1, entries_of([(9, 0)])) == batch
}

test "the kind of batch comes from the batch, and not from the model" {
  gift = entries_of([(4, 1)])
  (of_entries, _) = sample(:entries)
  expect of_entries.give(of_entries.pack_batch([[4, 4]]), 0, gift)
    == of_entries.pack_batch([[4, 4, 4]])

  (of_lists, _) = sample(:lists)
  expect of_lists.give(of_lists.pack_entries_batch([entries_of([(4, 2)])]), 0, gift)
    == of_lists.pack_entries_batch([entries_of([(4, 3)])])
}

test "a gift that takes a mixed collection past 1,000 cards gives its batch a seed" {
  cards = ones_and_twos(500)
  model = Model.learn([cards])
  batch = model.pack_batch([cards])
  expect batch.size == 95 and batch.starts_with("CPB1")

  given = model.give(batch, 0, entries_of([(2, 1)]))
  expect given.size == 55 and given.starts_with("CPB2")
  expect given == model.pack_batch([cards + [2]])
}

test "a large collection of one card only gets a seed when it's given another card" {
  cards = List.filled(2000, Card(7))
  model = Model.learn([cards])
  batch = model.pack_batch([cards])
  expect batch.starts_with("CPB1")

  (card, tag) = each((Card(7), "CPB1"), (Card(8), "CPB2"))
  given = model.give(batch, 0, entries_of([(card, 1)]))
  expect given.starts_with(tag) and given == model.pack_batch([cards + [card]])
}

test "a position that the batch doesn't have is named, whatever the gift" {
  form = each(Form.all)
  (model, batch) = sample(form)
  for gift in [entries_of([(7, 1)]), [], entries_of([(7, most), (7, most)])] {
    for position in [3, -1, Int.max_value(), Int.min_value()] {
      expect model.give(batch, position, gift) fails :no_such_position(NoSuchPosition {
        position,
        collection_count: 3,
      })
    }

    expect model.give(form.pack(model, []), 0, gift) fails :no_such_position(NoSuchPosition {
      position: 0,
      collection_count: 0,
    })
  }
}

fn drawn_cards(edit rng: random.Rng, count: Size) -> List<Entry> {
  List.filled_by(count, _ => Entry { card: Card(rng.below(1 + rng.below(2000))), quantity: 1 })
}

test "a hundred gifts to a full batch end in the bytes of the final holdings" {
  set_time_limit(120s)
  form = each(Form.all)
  var rng = random.new(1)
  var collections = List.filled_by(1024, _ => drawn_cards(edit rng, 24))
  model = form.learn(collections)
  var batch = form.pack(model, collections)
  for _ in 0..100 {
    (position, gift) = (rng.below(1024), drawn_cards(edit rng, 5))
    batch = model.give(batch, position, gift)
    collections[position].extend(gift)
  }

  expect batch == form.pack(model, collections)
}

// With so few cards, a gift often has some that the player owns.
fn small_entries(pairs: [(u8, u8)]) -> List<Entry> {
  pairs.map(((card, quantity)) => Entry { card: card % 16, quantity: quantity % 8 })
}

test "a gift gives the bytes of packing afresh, in either form and with either kind of model" (
  players: List<List<(u8, u8)>>,
  given: List<(u8, u8)>,
  form: Form,
  learned_from: Form,
) {
  (collections, gift) = (players.map(small_entries), small_entries(given))
  model = learned_from.learn(collections.first_items(2))
  batch = form.pack(model, collections)
  for position in 0..collections.size {
    var expected = copy collections
    expected[position].extend(gift)
    expect model.give(batch, position, gift) == form.pack(model, expected)
  }
}

test "so does one with cards and quantities of any size" (seed: u32) {
  var rng = random.new(seed)
  collections = any_players(edit rng, 1 + rng.below(6))
  model = Model.learn_entries(collections.first_items(2))
  position = rng.below(collections.size)

  var before = copy collections
  gift = before[position].split_off(rng.below(collections[position].size + 1))
  expect model.give(model.pack_entries_batch(before), position, restated(edit rng, gift))
    == model.pack_entries_batch(collections)
}

test "a batch that can't be read is refused, whatever the position and the gift" {
  (model, batch) = sample(each(Form.all))
  (position, gift) = (each(1, 3), entries_of([(7, each(u32(0), 1, most))]))
  for size in 0..batch.size {
    expect model.give(batch[..size], position, gift) fails :refused(:truncated)
  }

  var changed = copy batch
  changed[24] ^= 1
  expect model.give(changed, position, gift) fails :refused(:damaged)
  expect model.give(model.to_bytes(), position, gift) fails :refused(:wrong_format)
  expect Model.learn([]).give(batch, position, gift) fails :refused(:wrong_model(model.fingerprint))
  expect model.give(batch, position, gift, max_items: 5) fails :refused(:too_large(5))
}

fn give_in_1_mb(
  form: Form,
  position: Int,
  gift: [(Card, u32)],
  max_items: Size = Size.largest(),
) -> List<u8> {
  (model, batch) = sample(form)
  within_megabytes(1, () => model.give(batch, position, entries_of(gift), max_items))
}

test "a total that doesn't fit names the lowest such card, counting what the player owned" {
  form = each(Form.all)
  expect give_in_1_mb(form, 2, [(9, most), (9, 1), (7, most - 2)]) fails :too_many_copies(
    TooManyCopies { position: 2, card: 7 }
  )
  expect give_in_1_mb(form, 2, [(9, most), (9, 1), (7, most - 3)]) fails :too_many_copies(
    TooManyCopies { position: 2, card: 9 }
  )
}

test "a batch of entries takes billions of copies in little memory, and then takes more" {
  (model, _) = sample(:entries)
  hoard = give_in_1_mb(:entries, 2, [(7, most - 3), (8, most)])
  expect model.unpack_entries_batch(model.give(hoard, 2, entries_of([(9, 1)])))[2]
    == entries_of([(7, most), (8, most), (9, 1)])
}

test "a gift that a plain list can't hold fails in little memory" {
  expect give_in_1_mb(:lists, 2, [(8, most - 2)]) fails :too_large(cardpack.max_collection_size)
  expect give_in_1_mb(:lists, 1, [(8, most), (9, 1)]) fails :too_large(cardpack.max_collection_size)
  expect give_in_1_mb(:lists, 1, [(8, most)], 1000) fails :too_large(1000)
}

test "max_items limits the new batch just as it would when that's read as entries" {
  gift = [(Card(7), u32(10)), (8, 10)]
  (form, items) = each((Form.lists, 3 + 26), (Form.entries, 3 + 4))
  (model, _) = sample(form)
  given = give_in_1_mb(form, 2, gift, items)
  expect model.unpack_entries_batch(given, items)[2] == entries_of([(7, 13), (8, 10)])
  expect give_in_1_mb(form, 2, gift, items - 1) fails :too_large(items - 1)
}

test "so a gift within the limit can put a batch of entries over it as lists" {
  collections = [entries_of([(7, 1)]), entries_of([(8, 1)])]
  model = Model.learn_entries(collections)
  given = model.give(model.pack_entries_batch(collections), 0, entries_of([(7, 1_000_000)]), 100)
  expect model.unpack_entries_batch(given, 100)
    == [entries_of([(7, 1_000_001)]), entries_of([(8, 1)])]
  expect model.unpack_batch(given, 100) fails :too_large(100)
}

test "each failure has a message" {
  failures: List<GiftFailure> = [
    :refused(:damaged),
    :no_such_position(NoSuchPosition { position: 3, collection_count: 1 }),
    :too_many_copies(TooManyCopies { position: 2, card: 7 }),
    :too_large(10),
    :too_large(cardpack.max_collection_size),
  ]

  expect failures.map(failure => "{failure}") == [
    "the data doesn't match its length or its checksum",
    "there's no position 3 in a batch of 1 collection",
    "with the gift, collection 2 has more than 4294967295 copies of card 7",
    "the gift would put the batch over max_items (10)",
    "the gift would exceed max_items or max_collection_size (4294967295)",
  ]
}

// Giving cards to one player in a stored batch.
import cardpack { Card, Entry, GiftFailure, Model, NoSuchPosition, TooManyCopies }
import random
import ./players { copies_in, entries_of, most }

type Form = lists | entries

fn Form.learn(self, sample: [List<Entry>]) -> Model {
  match self {
    :lists => Model.learn(sample.map(copies_in))
    :entries => Model.learn_entries(sample)
  }
}

fn Form.pack(self, model: Model, collections: [List<Entry>]) -> List<u8> {
  match self {
    :lists => model.pack_batch(collections.map(copies_in))
    :entries => model.pack_entries_batch(collections)
  }
}

// Three players, packed with a model that was learned from them.
fn sample(form: Form) -> (Model, List<u8>) {
  collections = [entries_of([(25, 1), (4, 1), (25, 1)]), [], entries_of([(7, 3)])]
  model = form.learn(collections)
  (model, form.pack(model, collections))
}

test "a gift adds to a player's entries, even with a card that the model has never seen" {
  (model, batch) = sample(:entries)
  given = model.give(batch, 0, entries_of([(25, 1), (150, 2)]))
  expected = [entries_of([(4, 1), (25, 3), (150, 2)]), [], entries_of([(7, 3)])]
  expect model.unpack_entries_batch(given) == expected
  expect given == model.pack_entries_batch(expected)
}

test "a batch of plain lists stays one" {
  (model, batch) = sample(:lists)
  expect model.give(batch, 1, entries_of([(9, 2), (4, 1)]))
    == model.pack_batch([[4, 25, 25], [4, 9, 9], [7, 7, 7]])
}

test "a gift's entries add up, whether they're given at once or in turn" {
  (model, batch) = sample(:entries)
  at_once = model.give(batch, 2, entries_of([(7, 1), (600, 0), (8, 1), (7, 2)]))
  expect model.unpack_entries_batch(at_once)[2] == entries_of([(7, 6), (8, 1)])

  halfway = model.give(batch, 2, entries_of([(8, 1)]))
  expect model.give(halfway, 2, entries_of([(7, 3)])) == at_once
}

test "a gift of nothing gives back the same bytes" {
  (model, batch) = sample(each(Form.all))
  expect model.give(batch, 1, []) == batch
  expect model.give(batch, 1, entries_of([(9, 0)])) == batch
}

test "the kind of batch comes from the batch, and not from the model" {
  gift = entries_of([(4, 1)])
  (of_entries, _) = sample(:entries)
  expect of_entries.give(of_entries.pack_batch([[4, 4]]), 0, gift)
    == of_entries.pack_batch([[4, 4, 4]])

  (of_lists, _) = sample(:lists)
  expect of_lists.give(of_lists.pack_entries_batch([entries_of([(4, 2)])]), 0, gift)
    == of_lists.pack_entries_batch([entries_of([(4, 3)])])
}

test "a position that the batch doesn't have is named, whatever the gift" {
  form = each(Form.all)
  (model, batch) = sample(form)
  for gift in [entries_of([(7, 1)]), [], entries_of([(7, most), (7, most)])] {
    for position in [3, -1, Int.max_value(), Int.min_value()] {
      expect model.give(batch, position, gift) fails :no_such_position(NoSuchPosition {
        position,
        collection_count: 3,
      })
    }

    expect model.give(form.pack(model, []), 0, gift) fails :no_such_position(NoSuchPosition {
      position: 0,
      collection_count: 0,
    })
  }
}

fn drawn_cards(edit rng: random.Rng, count: Size) -> List<Entry> {
  List.filled_by(count, _ => Entry { card: Card(rng.below(1 + rng.below(2000))), quantity: 1 })
}

test "a hundred gifts to a full batch end in the bytes of the final holdings" {
  set_time_limit(120s)
  form = each(Form.all)
  var rng = random.new(1)
  var collections = List.filled_by(1024, _ => drawn_cards(edit rng, 24))
  model = form.learn(collections)
  var batch = form.pack(model, collections)
  for _ in 0..100 {
    (position, gift) = (rng.below(1024), drawn_cards(edit rng, 5))
    batch = model.give(batch, position, gift)
    collections[position].extend(gift)
  }

  expect batch == form.pack(model, collections)
}

test "each failure has a message" {
  failures: List<GiftFailure> = [
    :refused(:damaged),
    :no_such_position(NoSuchPosition { position: 3, collection_count: 1 }),
    :too_many_copies(TooManyCopies { position: 2, card: 7 }),
    :too_large(10),
    :too_large(cardpack.max_collection_size),
  ]

  expect failures.map(failure => "{failure}") == [
    "the data doesn't match its length or its checksum",
    "there's no position 3 in a batch of 1 collection",
    "with the gift, collection 2 has more than 4294967295 copies of card 7",
    "the gift would put the batch over max_items (10)",
    "the gift would exceed max_items or max_collection_size (4294967295)",
  ]
}

// Learning from entries, packing them and reading them back as entries.
import cardpack { Entry, Model, TooManyCopies }
import random
import ./players { any_players, entries_of, most, owned, restated }

fn sample() -> List<List<Entry>> {
  [
    entries_of([(25, 1), (4, 1), (9, 0), (150, 1), (25, 1)]),
    entries_of([(9, 0)]),
    entries_of([(7, 3)]),
  ]
}

fn overfull_sample() -> List<List<Entry>> {
  [
    entries_of([(1, 1)]),
    entries_of([(8, most), (8, 1), (5, 3_000_000_000), (5, 2_000_000_000)]),
    entries_of([(2, most), (2, 1)]),
  ]
}

test "a model that's learned from entries loads as it was" (seed: u32) {
  var rng = random.new(seed)
  model = Model.learn_entries(any_players(edit rng, rng.below(5)))
  expect Model.from_bytes(model.to_bytes()) == model
}

test "it's refused if it's cut or damaged" {
  saved = Model.learn_entries(sample()).to_bytes()
  for size in 0..saved.size { expect Model.from_bytes(saved[..size]) fails :truncated }
  for bit in 0..8 * saved.size {
    var changed = copy saved
    changed[bit / 8] ^= u8(1) << (bit % 8)
    expect Model.from_bytes(changed) fails
  }

  expect Model.from_bytes(concat(["CPM1", saved[4..]])) fails :damaged
}

test "the model depends only on what each player owns" (seed: u32) {
  var rng = random.new(seed)
  collections = any_players(edit rng, 5)
  saved = Model.learn_entries(collections).to_bytes()
  others = collections.map(entries => restated(edit rng, entries))
  expect Model.learn_entries(others).to_bytes() == saved
  expect Model.learn_entries(collections.map(owned).reversed()).to_bytes() == saved
}

test "too many copies of a card names the first collection and its lowest card" {
  expect Model.learn_entries(overfull_sample()) fails TooManyCopies { position: 1, card: 5 }
}

test "that position is among all the collections, however the work is shared out" {
  collections = (List.filled(30_000, List<Entry>()) + overfull_sample()).repeat(2)
  expected = TooManyCopies { position: 30_001, card: 5 }
  expect Model.learn_entries(collections) fails expected
}

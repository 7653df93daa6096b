// Learning a model, saving it and loading it.
import cardpack { Card, Model }
import random
import ./support/players { any_players, owned, restated }

test "a saved model loads as it was" (collections: List<List<Card>>) {
  model = Model.learn(collections)
  expect Model.from_bytes(model.to_bytes()) == model
}

test "a model that's learned from entries loads as it was" (seed: u32) {
  var rng = random.new(seed)
  model = Model.learn_entries(any_players(edit rng, rng.below(5)))
  expect Model.from_bytes(model.to_bytes()) == model
}

test "the order of the sample doesn't change the model" (collections: List<List<Card>>) {
  backward = collections.map(collection => collection.reversed()).reversed()
  expect Model.learn(backward).to_bytes() == Model.learn(collections).to_bytes()
}

test "the model depends only on what each player owns" (seed: u32) {
  var rng = random.new(seed)
  collections = any_players(edit rng, 5)
  saved = Model.learn_entries(collections).to_bytes()
  others = collections.map(entries => restated(edit rng, entries))
  expect Model.learn_entries(others).to_bytes() == saved
  expect Model.learn_entries(collections.map(owned).reversed()).to_bytes() == saved
}

test "a model's fingerprint depends on its cards and on its sizes" {
  fingerprint = Model.learn([[1, 2]]).fingerprint
  expect Model.learn([[1, 3]]).fingerprint != fingerprint
  expect Model.learn([[1], [2]]).fingerprint != fingerprint
}

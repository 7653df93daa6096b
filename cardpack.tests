const sample: List<List<Card>> = [[7, 7, 20, 3], [], [7, 3], [7, 4_000_000_000], [20, 7, 7, 7]]

test "a saved model loads as it was" (collections: List<List<Card>>) {
  model = Model.learn(collections)
  expect Model.from_bytes(model.to_bytes()) == model
}

test "the order of the sample doesn't change the model" (collections: List<List<Card>>) {
  backward = collections.map(collection => collection.reversed()).reversed()
  expect Model.learn(backward).to_bytes() == Model.learn(collections).to_bytes()
}

test "a model's fingerprint depends on its cards and on its sizes" {
  fingerprint = Model.learn([[1, 2]]).fingerprint
  expect Model.learn([[1, 3]]).fingerprint != fingerprint
  expect Model.learn([[1], [2]]).fingerprint != fingerprint
}

test "a saved model that's cut, damaged or forged is refused" {
  saved = Model.learn(sample).to_bytes()
  for at in 0..saved.size {
    expect Model.from_bytes(saved[..at]) fails :truncated
    var changed = copy saved
    changed[at] ^= 0x10
    expect Model.from_bytes(changed) fails
  }

  expect Model.from_bytes(envelope.seal(model_tag, [0, 0])) == Model.learn([])
  expect Model.from_bytes(envelope.seal(model_tag, [0])) fails :malformed
  expect Model.from_bytes(envelope.seal(model_tag, [0, 0, 0])) fails :malformed
}

import random
import ./samples

fn expect_like_the_general_decoder(seed: u32, kinds: Int, depth: Size, sizes: [u32]) {
  var rng = random.new(seed), hand = Hand.new()
  popularity = samples.any_distribution(edit rng, kinds)
  catalog = Catalog.of(popularity.spans) else panic("no catalog")
  var stack = samples.any_stack(edit rng, depth)
  var general = copy stack
  for size in sizes {
    cards = pop(edit stack, popularity, catalog, edit hand, size)
    expect cards == multiset.pop(edit general, popularity, size)
    expect stack == general
  }
}

test "any stack gives what the general decoder gets" (seed: u32, kinds: u8, depth: u8, size: u8) {
  expect_like_the_general_decoder(seed, 1 + Int(kinds), depth, [size, 0, size / 4])
}

test "so does a deep stack, on both sides of each limit" {
  seed = u32(each(0..12))
  sizes = [u32(31), 32, 33, 255, 256, 257, max_hand_size, max_hand_size + 1, 900]
  expect_like_the_general_decoder(seed, each(2, 40, 3000), 1000, sizes)
}

// `pop` would hide a fault here, by letting the general decoder finish.
test "an ordinary collection is popped with no help from the general decoder" {
  size = u32(each(1, 24, max_hand_size, max_hand_size + 1))
  model = samples.FlatModel.new()
  collections = samples.pairs_of_collections(1, size)
  var stack = Stack.new(), hand = Hand.new()
  for cards in reverse collections { multiset.push(edit stack, model.symbols, cards.sorted()) }
  popped = if size <= max_hand_size {
    pop_into_hand(edit stack, model.catalog, edit hand, size)
  } else {
    pop_into_tree(edit stack, model.catalog, size)
  }

  expect popped == collections[0].sorted()
}

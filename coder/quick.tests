import random
import ./samples

fn expect_like_the_general_decoder(seed: u32, kinds: Int, depth: Size, sizes: [u32]) {
  var rng = random.new(seed), hand = Hand.new()
  popularity = samples.any_distribution(edit rng, kinds)
  catalog = Catalog.of(popularity.spans) else panic("no catalog")
  var stack = samples.any_stack(edit rng, depth)
  var general = copy stack
  for size in sizes {
    cards = pop(edit stack, popularity, catalog, edit hand, size)
    expect cards == multiset.pop(edit general, popularity, size)
    expect stack == general
  }
}

test "any stack gives what the general decoder gets" (seed: u32, kinds: u8, depth: u8, size: u8) {
  expect_like_the_general_decoder(seed, 1 + Int(kinds), depth, [size, 0, size / 4])
}

test "so does a deep stack, on both sides of each limit" {
  seed = u32(each(0..12))
  expect_like_the_general_decoder(seed, each(2, 40, 3000), 1000, [31, 32, 33, 255, 256, 257, 900])
}

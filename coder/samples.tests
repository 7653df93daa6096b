// Made-up inputs for comparing the fast coders with the general ones.
import random
import ./ans { Stack }
import ./catalog { Catalog }
import ./distribution { Distribution }
import ./tables { Tables }

// Has up to `size` cards, and may be anything from flat to very steep. Its escape may be likely
// too.
pub fn any_distribution(edit rng: random.Rng, size: Int) -> Distribution {
  steepness = 1 + rng.below(40)
  dropped_bits = rng.below(28)
  var counts = Map<u32, Int>()
  for _ in 0..size {
    counts[u32.wrap(rng.next()) >> dropped_bits] = 1 + rng.below(4 << rng.below(steepness))
  }

  Distribution.of_counts(counts)
}

// Any stack at all stands for some cards. Small words and heads are what reach the rare branches.
pub fn any_stack(edit rng: random.Rng, depth: Size) -> Stack {
  words = List.filled_by(depth, _ => u32.wrap(rng.next()) >> (rng.below(8) / 7 * rng.below(32)))
  head = rng.next() >> rng.below(if depth > 0 { 33 } else { 64 })
  Stack.of_parts(if depth > 0 { head | (1 << 32) } else { head }, words)
}

// A model that knows the cards and the sizes below 1,000, and finds them all as likely.
pub type FlatModel { pub readonly symbols: Distribution, pub readonly catalog: Catalog }

pub fn FlatModel.new() -> FlatModel {
  symbols = Distribution.of_counts(Map.of_pairs(List.filled_by(1000, i => (u32(i), 2))))
  FlatModel { catalog: Catalog.of(symbols.spans) else panic("no catalog"), symbols }
}

pub fn FlatModel.tables(self) -> Tables { Tables.new(@symbols, @symbols, @symbols, @catalog, 0) }

// For batches of two. The second collection is packed first, and leaves a deep stack for the other,
// which has `size` cards that a FlatModel knows.
pub fn pairs_of_collections(count: Size, size: Size) -> List<List<u32>> {
  var rng = random.new(size)
  List.filled_by(2 * count, i => {
    List.filled_by(if i % 2 == 0 { size } else { 200 }, _ => u32(rng.below(1000)))
  })
}

// Made-up inputs for comparing the fast coders with the general ones.
import random
import ./ans { Stack }
import ./distribution { Distribution }

// Has up to `size` cards, and may be anything from flat to very steep. Its escape may be likely
// too.
pub fn any_distribution(edit rng: random.Rng, size: Int) -> Distribution {
  steepness = 1 + rng.below(40)
  dropped_bits = rng.below(28)
  var counts = Map<u32, Int>()
  for _ in 0..size {
    counts[u32.wrap(rng.next()) >> dropped_bits] = 1 + rng.below(4 << rng.below(steepness))
  }

  Distribution.of_counts(counts)
}

// Any stack at all stands for some cards. Small words and heads are what reach the rare branches.
pub fn any_stack(edit rng: random.Rng, depth: Size) -> Stack {
  words = List.filled_by(depth, _ => u32.wrap(rng.next()) >> (rng.below(8) / 7 * rng.below(32)))
  head = rng.next() >> rng.below(if depth > 0 { 33 } else { 64 })
  Stack.of_parts(if depth > 0 { head | (1 << 32) } else { head }, words)
}

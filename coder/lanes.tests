import random
import ./samples

// Puts a stack in every lane, and returns copies of them.
fn Lanes.fill(edit self, edit rng: random.Rng) -> List<Stack> {
  stacks = List.filled_by(lane_count, _ => samples.any_stack(edit rng, 100 + rng.below(200)))
  for lane in 0..lane_count { @put(lane, stacks[lane]) }
  stacks
}

fn any_range(edit rng: random.Rng) -> u32 { max(u32.wrap(rng.next()) >> rng.below(32), 1) }

test "a set's members come in order" {
  var found = List<Int>()
  for lane in members(lanes_where(lane => lane % 21 == 0)) { found.push(lane) }
  expect found == [0, 21, 42, 63]
}

test "a stack comes out as it went in" (seed: u32, depth: u8) {
  var rng = random.new(seed), lanes = Lanes.new()
  stack = samples.any_stack(edit rng, depth)
  lanes.put(5, stack)
  expect lanes.make_ready(5) == (depth >= min_depth)
  expect lanes.remove(5) == stack and lanes.remove(5).is_empty()
}

test "the decoder's steps do to every lane what they would to its stack" (seed: u32) {
  zeros = [Word(0); lane_count]
  var rng = random.new(seed), lanes = Lanes.new()
  var stacks = lanes.fill(edit rng)
  var found = Found {
    offsets: zeros,
    slot_counts: zeros,
    lower: zeros,
    copies: zeros,
    counts: zeros,
  }

  for _ in 0..40 {
    for lane, edit stack in stacks {
      (slot_count, count) = (any_range(edit rng), any_range(edit rng))
      copies = max(count >> rng.below(32), 1)
      (offset, lower) = (rng.below(slot_count), rng.below(count - copies + 1))
      _ = stack.pop_word()
      stack.push(offset, slot_count)
      stack.push(lower + stack.pop(copies), count)

      expect lanes.make_ready(lane)
      (found.offsets[lane], found.slot_counts[lane]) = (u64(offset), slot_count)
      (found.lower[lane], found.copies[lane], found.counts[lane]) = (u64(lower), copies, count)
    }

    lanes.pop_cards(found)
  }

  for lane, stack in stacks { expect lanes.remove(lane) == stack }
}

import random
import ./samples

// Puts a stack in every lane, and returns copies of them.
fn Lanes.fill(edit self, edit rng: random.Rng) -> List<Stack> {
  stacks = List.filled_by(lane_count, _ => samples.any_stack(edit rng, 100 + rng.below(200)))
  for lane in 0..lane_count { @put(lane, stacks[lane]) }
  stacks
}

fn any_range(edit rng: random.Rng) -> u32 { max(u32.wrap(rng.next()) >> rng.below(32), 1) }

test "a stack comes out as it went in" (seed: u32, depth: u8) {
  var rng = random.new(seed), lanes = Lanes.new(:shrinking)
  stack = samples.any_stack(edit rng, depth)
  lanes.put(5, stack)
  expect lanes.make_ready(5) == (depth >= min_depth)
  expect lanes.remove(5) == stack and lanes.remove(5).is_empty()
}

test "the decoder's steps do to every lane what they would to its stack" (seed: u32) {
  zeros = [Word(0); lane_count]
  var rng = random.new(seed), lanes = Lanes.new(:shrinking)
  var stacks = lanes.fill(edit rng)
  var found = Found {
    offsets: zeros,
    slot_counts: zeros,
    lower: zeros,
    copies: zeros,
    counts: zeros,
  }

  for _ in 0..40 {
    for lane, edit stack in stacks {
      (slot_count, count) = (any_range(edit rng), any_range(edit rng))
      copies = max(count >> rng.below(32), 1)
      (offset, lower) = (rng.below(slot_count), rng.below(count - copies + 1))
      _ = stack.pop_word()
      stack.push(offset, slot_count)
      stack.push(lower + stack.pop(copies), count)

      expect lanes.make_ready(lane)
      (found.offsets[lane], found.slot_counts[lane]) = (u64(offset), slot_count)
      (found.lower[lane], found.copies[lane], found.counts[lane]) = (u64(lower), copies, count)
    }

    lanes.pop_cards(found)
  }

  for lane, stack in stacks { expect lanes.remove(lane) == stack }
}

test "the encoder's steps do to every lane what they would to its stack" (seed: u32) {
  zeros = [Word(0); lane_count]
  var rng = random.new(seed), lanes = Lanes.new(:growing)
  var counts = copy zeros, positions = copy zeros
  var stacks = lanes.fill(edit rng)
  var chosen = Chosen { which: zeros, copies: zeros, starts: zeros, slot_counts: zeros }
  for _ in 0..40 {
    for lane in 0..lane_count {
      expect lanes.make_ready(lane)
      counts[lane] = any_range(edit rng)
    }

    lanes.pop_positions(counts, edit positions)
    for lane, edit stack in stacks {
      (count, position) = (Int(counts[lane]), Int(positions[lane]))
      copies = max(count >> rng.below(32), 1)
      (which, slot_count) = (min(position, rng.below(copies)), any_range(edit rng))
      start = rng.below((1 << 32) - slot_count)
      expect stack.pop(count) == position
      stack.push(which, copies)
      stack.push_word(u32(start + stack.pop(slot_count)))

      (chosen.which[lane], chosen.copies[lane]) = (u64(which), u64(copies))
      (chosen.starts[lane], chosen.slot_counts[lane]) = (u64(start), slot_count)
    }

    lanes.push_cards(chosen)
  }

  for lane, stack in stacks { expect lanes.remove(lane) == stack }
}

test "one lane pushes and pops a symbol as its stack would" (seed: u32) {
  var rng = random.new(seed), lanes = Lanes.new(:growing)
  popularity = samples.any_distribution(edit rng, 20)
  span = rng.choice(popularity.spans) else panic("no spans")
  before = samples.any_stack(edit rng, 50)
  var after = copy before
  popularity.push(edit after, span.symbol)

  lanes.put(3, before)
  lanes.push_span(3, span)
  expect lanes.remove(3) == after
  lanes.put(3, after)
  lanes.pop_span(3, span)
  expect lanes.remove(3) == before
}

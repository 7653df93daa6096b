// Each lemma here follows one lane through a step.
part of lanes

// All that one lane has.
spec data Parts { head: u64, top: Word, depth: Depth, window: List<u32>, deeper: List<u32> }

spec fn Lanes.parts(self, lane: Lane) -> Parts {
  Parts {
    head: @heads[lane],
    top: @tops[lane],
    depth: @depths[lane],
    window: @windows[lane * window_size..(lane + 1) * window_size],
    deeper: @deeper.get(lane) else [],
  }
}

// The stack's words, up to the first `count` of its window.
spec fn Parts.first_words(self, count: Int) -> [u32] {
  @deeper + @window[..min(max(count, 0), @window.size)]
}

spec fn Parts.state(self) -> State {
  opaque

  if @depth == 0 or @head < word_count { return State.of(@head, []) }
  State.of(@head, @first_words(@depth - 1) + [u32(@top)])
}

spec fn Parts.has_depth(self, least: Int) -> Bool {
  @window.size == window_size and @head >= word_count and least <= @depth <= max_depth
}

// The word that's `down` from the top, as the window has it.
spec fn Parts.word(self, down: Int) -> u32 { @window.get(@depth - 1 - down) else 0 }

// If the push would spill, then the top word is in the window too, and there's room above it.
spec fn Parts.can_push(self, choice: Int, range: Int) -> Bool {
  @has_depth(2) and (not spills(@head, choice, range) or (@word(0) == @top and @depth < max_depth))
}

spec fn spills(head: Int, choice: Int, range: Int) -> Bool {
  opaque

  head * range + choice >= 1 << 64
}

// Its words are those of `before`, with `word` written at `at` in the window.
spec fn Parts.has_written(self, before: Parts, at: Int, word: Int) -> Bool {
  @deeper == before.deeper
    and @window.size == window_size
    and before.window.size == window_size
    and every k in 0..window_size {
      @window[k] == if k == at { word } else { before.window[k] }
    }
}

pub proof fn a_smaller_push_fits(
  lanes: Lanes,
  lane: Lane,
  choice: Int,
  range: Int,
  smaller: Int,
  narrower: Int,
) {
  require lanes.can_push(lane, choice, range), smaller <= choice, narrower <= range

  claim lanes.can_push(lane, smaller, narrower)
}

pub proof fn the_top_is_the_slot(lanes: Lanes, lane: Lane) {
  require lanes.is_ready(lane)

  claim lanes.state(lane).choice(word_count) == lanes.tops[lane]
}

proof fn push_by_parts(head: u64, words: [u32], range: Word, choice: Word) {
  require head >= word_count, choice < range

  spec pushed = multiply_add(head, range, choice)

  claim pushed.head >= word_count and pushed.spills == spills(head, choice, range)
  claim State.of(head, words).pushed(choice, range)
    == State.of(pushed.head, if pushed.spills { words + [u32(pushed.top(0))] } else { words })
}

proof fn pop_by_parts(head: u64, under: [u32], top: Word, range: Word, popped: Popped) {
  require head >= word_count, popped.is_exact(head, top, range)

  spec state = State.of(head, under + [u32(top)])

  claim popped.head >= word_count and state.choice(range) == popped.choice
  claim state.popped(range)
    == State.of(popped.head, if takes_word(head, range) { under } else { under + [u32(top)] })
  claim spills(popped.head, popped.choice, range) == takes_word(head, range)
}

// Once its top word is gone, a stack ends with the two that the window has under it.
proof fn without_the_top(parts: Parts) {
  require parts.has_depth(min_depth)

  spec under = parts.first_words(parts.depth - 1)

  claim parts.state() == State.of(parts.head, under + [u32(parts.top)])
  claim parts.state().choice(word_count) == parts.top
  claim parts.state().popped(word_count) == State.of(parts.head, under)
  claim under == parts.first_words(parts.depth - 2) + [parts.word(1)]
  claim parts.first_words(parts.depth - 2) == parts.first_words(parts.depth - 3) + [parts.word(2)]
}

proof fn a_span_is_popped(before: Parts, after: Parts, span: Span) {
  require before.has_depth(min_depth), span.has(before.top)

  spec pushed = multiply_add(before.head, span.size, before.top - span.start)

  require after.head == pushed.head, after.top == pushed.top(before.word(1))
  require after.depth == before.depth - Int(not pushed.spills)
  require after.window == before.window, after.deeper == before.deeper

  claim after.head >= word_count
  claim after.state() == without_slot(before.state(), span.start, span.size)

  push_by_parts(
    before.head,
    before.first_words(before.depth - 1),
    span.size,
    before.top - span.start,
  )
}

proof fn a_span_is_pushed(before: Parts, after: Parts, span: Span, offset: Popped) {
  require before.has_depth(min_depth), span.start + span.size <= word_count
  require offset.is_exact(before.head, before.top, span.size)
  require after.head == offset.head, after.top == span.start + offset.choice
  require after.depth == before.depth + Int(not takes_word(before.head, span.size))
  require after.has_written(before, before.depth - 1, before.top)

  claim after.head >= word_count
  claim after.state() == with_slot(before.state(), span.start, span.size)

  unfold before.state()
}

proof fn a_slot_is_pushed(
  head: u64,
  under: [u32],
  top: Word,
  start: Word,
  size: Word,
  offset: Popped,
) {
  require head >= word_count, start + size <= word_count, offset.is_exact(head, top, size)

  spec kept = if takes_word(head, size) { under } else { under + [u32(top)] }

  claim offset.head >= word_count
  claim with_slot(State.of(head, under + [u32(top)]), start, size)
    == State.of(offset.head, kept + [u32(start + offset.choice)])
}

proof fn a_card_is_popped(before: Parts, after: Parts, found: Found, lane: Lane, which: Popped) {
  require before.has_depth(min_depth), found.is_possible(lane)

  spec card = multiply_add(before.head, found.slot_counts[lane], found.offsets[lane])
  spec top = card.top(before.word(1))

  require which.is_exact(card.head, top, found.copies[lane])

  spec takes = takes_word(card.head, found.copies[lane])
  spec covered = if not takes { top } else if card.spills { before.word(1) } else { before.word(2) }
  spec at = before.depth - 3 + Int(card.spills) + Int(not takes)
  spec position = multiply_add(which.head, found.counts[lane], found.lower[lane] + which.choice)

  require after.head == position.head, after.top == position.top(covered)
  require after.depth == at + 1 + Int(position.spills), after.has_written(before, at, covered)

  claim after.head >= word_count and after.state() == found.applied_to(before.state(), lane)

  without_the_top(before)
  under = before.first_words(before.depth - 2 + Int(card.spills))
  pop_by_parts(card.head, under, top, found.copies[lane], which)
  words = before.first_words(at) + [u32(covered)]
  push_by_parts(which.head, words, found.counts[lane], found.lower[lane] + which.choice)
  prove after.first_words(at) == before.first_words(at) and after.first_words(at + 1) == words
}

spec fn is_after_position(before: Parts, after: Parts, count: Int, position: Int) -> Bool {
  position == before.state().choice(count)
    and after.state() == before.state().popped(count)
    and after.can_push(position, count)
}

proof fn a_position_is_popped(before: Parts, after: Parts, count: Word, position: Word) {
  spec popped = Popped { head: after.head, choice: position }
  spec takes = takes_word(before.head, count)

  require before.has_depth(min_depth), popped.is_exact(before.head, before.top, count)
  require after.top == if takes { before.word(1) } else { before.top }
  require after.depth == before.depth - Int(takes)
  require after.window == before.window, after.deeper == before.deeper

  claim is_after_position(before, after, count, position)
}

proof fn a_card_is_pushed(before: Parts, after: Parts, chosen: Chosen, lane: Lane, offset: Popped) {
  require chosen.is_possible(lane), before.can_push(chosen.which[lane], chosen.copies[lane])

  spec which = multiply_add(before.head, chosen.copies[lane], chosen.which[lane])
  spec top = which.top(before.top)
  spec at = before.depth - 1 + Int(which.spills)

  require offset.is_exact(which.head, top, chosen.slot_counts[lane])
  require after.head == offset.head, after.top == chosen.starts[lane] + offset.choice
  require after.depth == at + 1 + Int(not takes_word(which.head, chosen.slot_counts[lane]))
  require after.has_written(before, at, top)

  claim after.head >= word_count and after.state() == chosen.applied_to(before.state(), lane)

  words = before.first_words(before.depth - 1) + [u32(before.top)]
  under = before.first_words(at)
  prove under + [u32(top)] == if which.spills { words + [u32(top)] } else { words }
  a_slot_is_pushed(which.head, under, top, chosen.starts[lane], chosen.slot_counts[lane], offset)
  prove after.first_words(at) == under and after.first_words(at + 1) == under + [u32(top)]
}

// Many stacks side by side, one in each lane of the processor's vectors.
//
// One stack's steps have to wait for each other, but different stacks' don't. These functions take
// the same step on every lane at once, with no branches, and leave each stack just as the calls in
// ans.stet would.
import cpu/simd
import cpu/simd512
import ./ans { Stack }
import ./cache
import ./distribution { Span }
import ./lane_set { Lane, lane_count }
import ./lane_math { Popped, Word, divide, divide_one, multiply_add, takes_word }
import ../reference/collection { with_position }
import ../reference/stack { State, word_count }
import ../reference/symbols { with_slot, without_slot }

part proofs/lanes

// A number for each lane.
pub type Numbers = [Word; lane_count]

const window_size = 128

// Whether the stacks will mostly gain words or lose them, which decides how full a window starts.
pub table Trend | starting_depth: Size {
  growing       | 16
  shrinking     | window_size - 16
}

type Depth = u32 where it <= window_size
type Windows = [u32; lane_count * window_size]

// A step looks at the top three words, and adds at most one.
const min_depth = 3
const max_depth = window_size - 1

// The top `depths[lane]` words of a stack are in that lane's part of `windows`, where one vector
// instruction can reach every lane's. The very top one is in `tops`, and its place in the window is
// out of date. The rest of the words are in `deeper`.
pub type Lanes {
  windows: Windows,
  heads: [u64; lane_count],
  pub readonly tops: Numbers,
  depths: [Depth; lane_count],
  deeper: List<List<u32>>,
  trend: Trend,
}
  claim @deeper.size == lane_count and every lane in 0..lane_count {
    if @depths[lane] == 0 { @deeper[lane].is_empty() } else { @heads[lane] >= word_count }
  }

// The stack that a lane has.
pub spec fn Lanes.state(self, lane: Lane) -> State { @parts(lane).state() }

// No lane but this one is different in `before`.
pub spec fn Lanes.differs_only_in(self, lane: Lane, before: Lanes) -> Bool {
  every other in 0..lane_count {
    other == lane
      or (@state(other) == before.state(other) and @is_ready(other) == before.is_ready(other))
  }
}

// Every lane starts with an empty stack.
pub fn Lanes.new(trend: Trend) -> Lanes {
  Lanes {
    windows: [0; lane_count * window_size],
    heads: [0; lane_count],
    tops: [0; lane_count],
    depths: [0; lane_count],
    deeper: List.filled(lane_count, List<u32>()),
    trend,
  }
}

// Replaces a lane's stack.
pub fn Lanes.put(edit self, lane: Lane, take stack: Stack) {
  claim @state(lane) == stack.state() and @differs_only_in(lane, old self)
  claim never panics

  var source = stack
  var (head, words) = source.take_parts()
  shown = words.last_items(@trend.starting_depth)
  @windows[lane * window_size..][..shown.size].copy_from(shown)
  (@heads[lane], @tops[lane], @depths[lane]) = (head, shown.last() else 0, u32(shown.size))
  words.truncate(words.size - shown.size)
  @deeper[lane] = words

  // These will be wanted next.
  below = @deeper[lane].last_items(window_size)
  for at in 0..below.size by cache.words_per_line { below.prefetch(at) }
}

// Takes a lane's stack, and leaves it an empty one.
pub fn Lanes.remove(edit self, lane: Lane) -> Stack {
  claim result.state() == (old self).state(lane) and @differs_only_in(lane, old self)
  claim never panics

  var words = @deeper[lane].take()
  words.extend(@windows[lane * window_size..][..replace(edit @depths[lane], 0)])
  if edit words.last() is some(top) { top = u32(@tops[lane]) }
  head = replace(edit @heads[lane], 0)

  Stack.of_parts(head, words)
}

// Lends a lane's stack to a general coder.
pub inline fn Lanes.with_stack<T>(edit self, lane: Lane, work: fn(edit Stack) -> T) -> T {
  var stack = @remove(lane)
  answer = work(edit stack)
  @put(lane, stack)
  answer
}

// Every lane takes every step, so one that has no work needs a made-up stack.
pub fn Lanes.put_dummy(edit self, lane: Lane) {
  claim @is_ready(lane) and @differs_only_in(lane, old self)

  (@heads[lane], @tops[lane], @depths[lane]) = (1 << 32, 0, window_size / 2)
}

// The steps below may only be taken when this holds.
pub inline fn Lanes.is_ready(self, lane: Lane) -> Bool {
  (@depths[lane] >= min_depth) & (@depths[lane] <= max_depth)
}

// Moves the lane's window if it has to. Returns false if the stack has too few words for a step.
pub inline fn Lanes.make_ready(edit self, lane: Lane) -> Bool {
  claim result == @is_ready(lane) and @state(lane) == (old self).state(lane)
  claim @differs_only_in(lane, old self)
  claim never panics

  if not @is_ready(lane) { @put(lane, @remove(lane)) }
  @is_ready(lane)
}

// Where the word that's `down` from the top of a lane's stack belongs.
inline fn place(lane: Lane, depth: Depth, down: u32) -> u32 {
  u32(lane * window_size) + depth - (down + 1)
}

// Finishes popping a symbol from one lane, whose top word is one of the span's slots.
pub inline fn Lanes.pop_span(edit self, lane: Lane, span: Span) {
  proved require @is_ready(lane), span.has(@tops[lane])

  claim @state(lane) == without_slot((old self).state(lane), span.start, span.size)
  claim @differs_only_in(lane, old self)
  claim never panics

  spec before = self

  depth = @depths[lane]
  pushed = multiply_add(@heads[lane], span.size, @tops[lane] - span.start)
  under = @windows[place(lane, depth, 1)]
  @heads[lane] = pushed.head
  @tops[lane] = pushed.top(under)
  @depths[lane] = if pushed.spills { depth } else { depth - 1 }
  proof { a_span_is_popped(before.parts(lane), @parts(lane), span) }
}

// What the decoder knows of the card that's on top of each stack.
pub data Found {
  // Which of the card's slots the top word is, and how many it has.
  offsets: Numbers,
  slot_counts: Numbers,
  // How many of the cards found before it are lower, and how many copies it now has.
  lower: Numbers,
  copies: Numbers,
  // How many cards have been found, with this one.
  counts: Numbers,
}

pub spec fn Found.is_possible(self, lane: Lane) -> Bool {
  @offsets[lane] < @slot_counts[lane]
    and 0 < @copies[lane]
    and @lower[lane] + @copies[lane] <= @counts[lane]
}

// A lane's stack after the decoder's step.
pub spec fn Found.applied_to(self, state: State, lane: Lane) -> State {
  under = state.popped(word_count).pushed(@offsets[lane], @slot_counts[lane])
  with_position(under, @lower[lane], @copies[lane], @counts[lane])
}

// Takes the decoder's step: pops the card, pops which copy it is, and pushes its position.
pub simd fn Lanes.pop_cards(edit self, found: Found) {
  proved require every lane in 0..lane_count { @is_ready(lane) and found.is_possible(lane) }

  claim every lane in 0..lane_count {
    @state(lane) == found.applied_to((old self).state(lane), lane)
  }

  claim never panics

  spec before = self

  simd512.enable()
  simd.enable_gathers()
  var seconds = [u32(0); lane_count], thirds = [u32(0); lane_count], bottoms = [u32(0); lane_count]
  for lane in 0..lane_count { bottoms[lane] = place(lane, @depths[lane], 2) }
  for lane in 0..lane_count { thirds[lane] = @windows[bottoms[lane]] }
  for lane in 0..lane_count { seconds[lane] = @windows[bottoms[lane] + 1] }
  var tops = [Word(0); lane_count], unders = [Word(0); lane_count]
  for lane in 0..lane_count { tops[lane] = seconds[lane] }
  for lane in 0..lane_count { unders[lane] = thirds[lane] }
  prove every lane in 0..lane_count {
    tops[lane] == before.parts(lane).word(1) and unders[lane] == before.parts(lane).word(2)
  }

  // The three parts have a loop each, since the processor overlaps more passes of a short loop.
  // `kept` is how many words are left above the third, and `added` also counts the position's.
  var heads = [u64(0); lane_count], kept = [u64(0); lane_count], added = [u64(0); lane_count]
  for lane in 0..lane_count {
    invariant every k in lane..lane_count { tops[k] == seconds[k] and unders[k] == thirds[k] }
    invariant every k in 0..lane {
      pushed = multiply_add(@heads[k], found.slot_counts[k], found.offsets[k])
      heads[k] == pushed.head
        and unders[k] == (if pushed.spills { seconds[k] } else { thirds[k] })
        and tops[k] == pushed.top(seconds[k])
        and kept[k] == Int(pushed.spills)
    }

    card = multiply_add(@heads[lane], found.slot_counts[lane], found.offsets[lane])
    heads[lane] = card.head
    unders[lane] = if card.spills { tops[lane] } else { unders[lane] }
    tops[lane] = card.top(tops[lane])
    kept[lane] = if card.spills { 1 } else { 0 }
  }

  (quotients, choices) = divide(heads, tops, found.copies)
  spec (card_tops, card_kept) = (tops, kept)
  for lane in 0..lane_count {
    invariant every k in lane..lane_count { tops[k] == card_tops[k] and kept[k] == card_kept[k] }
    invariant every k in 0..lane {
      took = takes_word(heads[k], found.copies[k])
      tops[k] == (if took { unders[k] } else { card_tops[k] })
        and kept[k] == card_kept[k] + Int(not took)
    }

    takes = takes_word(heads[lane], found.copies[lane])
    tops[lane] = if takes { unders[lane] } else { tops[lane] }
    kept[lane] += if takes { 0 } else { 1 }
  }

  var covered = [u32(0); lane_count], places = [u32(0); lane_count]
  for lane in 0..lane_count { covered[lane] = u32(tops[lane]) }
  for lane in 0..lane_count { places[lane] = bottoms[lane] + u32(kept[lane]) }
  prove every lane in 0..lane_count { choices[lane] < found.copies[lane] and kept[lane] <= 2 }
  for lane in 0..lane_count {
    invariant every k in 0..lane {
      pushed = multiply_add(quotients[k], found.counts[k], found.lower[k] + choices[k])
      @heads[k] == pushed.head
        and @tops[k] == pushed.top(tops[k])
        and added[k] == kept[k] + Int(pushed.spills)
    }

    position = multiply_add(quotients[lane], found.counts[lane], found.lower[lane] + choices[lane])
    @heads[lane] = position.head
    @tops[lane] = position.top(tops[lane])
    added[lane] = kept[lane] + if position.spills { 1 } else { 0 }
  }

  var depths = [u32(0); lane_count]
  for lane in 0..lane_count { depths[lane] = @depths[lane] - 2 + u32(added[lane]) }
  for lane in 0..lane_count { @depths[lane] = depths[lane] }
  scatter(edit @windows, places, covered)
  prove every lane in 0..lane_count {
    @parts(lane).has_written(before.parts(lane), before.depths[lane] - 3 + kept[lane], tops[lane])
      and @depths[lane] == before.depths[lane] - 2 + added[lane]
  }

  prove every lane in 0..lane_count {
    @heads[lane] >= word_count
      and @parts(lane).state() == found.applied_to(before.state(lane), lane)
  } by {
    a_card_is_popped(before.parts(lane), @parts(lane), found, lane, Popped {
      head: quotients[lane],
      choice: choices[lane],
    })
  }
}

// Writes one word in each lane's window.
inline fn scatter(edit windows: Windows, places: [u32; lane_count], words: [u32; lane_count]) {
  proved require every lane in 0..lane_count { places[lane] / window_size == lane }

  claim every at in 0..windows.size {
    lane = at / window_size
    windows[at] == if at == places[lane] { words[lane] } else { (old windows)[at] }
  }

  claim never panics

  for lane in 0..lane_count {
    invariant every at in 0..windows.size {
      owner = at / window_size
      windows[at]
        == if owner < lane and at == places[owner] { words[owner] } else { (old windows)[at] }
    }

    windows[places[lane]] = words[lane]
  }
}

// Pushes a symbol onto one lane, by one of the span's slots.
pub inline fn Lanes.push_span(edit self, lane: Lane, span: Span) {
  proved require @is_ready(lane), span.size > 0, span.start + span.size <= word_count

  claim @state(lane) == with_slot((old self).state(lane), span.start, span.size)
  claim @differs_only_in(lane, old self)
  claim never panics

  spec before = self

  (head, top, depth) = (@heads[lane], @tops[lane], @depths[lane])
  offset = divide_one(head, top, span.size)
  @windows[place(lane, depth, 0)] = u32(top)
  @heads[lane] = offset.head
  @tops[lane] = span.start + offset.choice
  @depths[lane] = if takes_word(head, span.size) { depth } else { depth + 1 }
  proof {
    a_span_is_pushed(before.parts(lane), @parts(lane), span, offset)
  }
}

// Takes the first half of the encoder's step: pops a position among each lane's `counts` cards.
pub simd fn Lanes.pop_positions(edit self, counts: Numbers, edit positions: Numbers) {
  proved require every lane in 0..lane_count { @is_ready(lane) and counts[lane] > 0 }

  claim every lane in 0..lane_count {
    positions[lane] == (old self).state(lane).choice(counts[lane])
      and @state(lane) == (old self).state(lane).popped(counts[lane])
      and @can_push(lane, positions[lane], counts[lane])
  }

  claim never panics

  spec before = self

  simd512.enable()
  simd.enable_gathers()
  var places = [u32(0); lane_count], seconds = [u32(0); lane_count], unders = [Word(0); lane_count]
  for lane in 0..lane_count { places[lane] = place(lane, @depths[lane], 1) }
  for lane in 0..lane_count { seconds[lane] = @windows[places[lane]] }
  for lane in 0..lane_count { unders[lane] = seconds[lane] }
  prove every lane in 0..lane_count { unders[lane] == before.parts(lane).word(1) }

  var taken = [u64(0); lane_count]
  (quotients, choices) = divide(@heads, @tops, counts)
  for lane in 0..lane_count {
    invariant every k in lane..lane_count {
      @heads[k] == before.heads[k] and @tops[k] == before.tops[k]
    }

    invariant every k in 0..lane {
      took = takes_word(before.heads[k], counts[k])
      @heads[k] == quotients[k]
        and positions[k] == choices[k]
        and @tops[k] == (if took { unders[k] } else { before.tops[k] })
        and taken[k] == Int(took)
    }

    takes = takes_word(@heads[lane], counts[lane])
    (@heads[lane], positions[lane]) = (quotients[lane], choices[lane])
    @tops[lane] = if takes { unders[lane] } else { @tops[lane] }
    taken[lane] = if takes { 1 } else { 0 }
  }

  var depths = [u32(0); lane_count]
  for lane in 0..lane_count { depths[lane] = @depths[lane] - u32(taken[lane]) }
  for lane in 0..lane_count { @depths[lane] = depths[lane] }
  prove every lane in 0..lane_count {
    is_after_position(before.parts(lane), @parts(lane), counts[lane], positions[lane])
  } by {
    a_position_is_popped(before.parts(lane), @parts(lane), counts[lane], positions[lane])
  }
}

// What the encoder knows of the card at each lane's position.
pub data Chosen {
  // Which of its copies is at that position, and how many there are.
  which: Numbers,
  copies: Numbers,
  // Its first slot, and how many it has.
  starts: Numbers,
  slot_counts: Numbers,
}

pub spec fn Chosen.is_possible(self, lane: Lane) -> Bool {
  @which[lane] < @copies[lane]
    and 0 < @slot_counts[lane]
    and @starts[lane] + @slot_counts[lane] <= word_count
}

// A lane's stack after the second half of the encoder's step.
pub spec fn Chosen.applied_to(self, state: State, lane: Lane) -> State {
  with_slot(state.pushed(@which[lane], @copies[lane]), @starts[lane], @slot_counts[lane])
}

// The lane is halfway through the encoder's step, and has room for this choice or a smaller one.
pub spec fn Lanes.can_push(self, lane: Lane, choice: Int, range: Int) -> Bool {
  @parts(lane).can_push(choice, range)
}

// Takes the second half of the encoder's step: pushes which copy was chosen, and then the card.
pub simd fn Lanes.push_cards(edit self, chosen: Chosen) {
  proved require every lane in 0..lane_count {
    chosen.is_possible(lane) and @can_push(lane, chosen.which[lane], chosen.copies[lane])
  }

  claim every lane in 0..lane_count {
    @state(lane) == chosen.applied_to((old self).state(lane), lane)
  }

  claim never panics

  spec before = self

  simd512.enable()
  simd.enable_gathers()

  // This puts back no more than the first half took. So if it spills, the first half took a word,
  // and the top one came from the window, where it still is.
  var heads = [u64(0); lane_count], tops = [Word(0); lane_count], spilled = [u64(0); lane_count]
  for lane in 0..lane_count {
    copy_number = multiply_add(@heads[lane], chosen.copies[lane], chosen.which[lane])
    heads[lane] = copy_number.head
    tops[lane] = copy_number.top(@tops[lane])
    spilled[lane] = if copy_number.spills { 1 } else { 0 }
  }

  var added = [u64(0); lane_count]
  (quotients, offsets) = divide(heads, tops, chosen.slot_counts)
  for lane in 0..lane_count {
    takes = takes_word(heads[lane], chosen.slot_counts[lane])
    @heads[lane] = quotients[lane]
    @tops[lane] = chosen.starts[lane] + offsets[lane]
    added[lane] = spilled[lane] + if takes { 0 } else { 1 }
  }

  var covered = [u32(0); lane_count], places = [u32(0); lane_count], depths = [u32(0); lane_count]
  for lane in 0..lane_count { covered[lane] = u32(tops[lane]) }
  for lane in 0..lane_count {
    places[lane] = place(lane, @depths[lane], 0) + u32(spilled[lane])
  }

  for lane in 0..lane_count { depths[lane] = @depths[lane] + u32(added[lane]) }
  for lane in 0..lane_count { @depths[lane] = depths[lane] }
  scatter(edit @windows, places, covered)
  prove every lane in 0..lane_count {
    @heads[lane] >= word_count
      and @parts(lane).state() == chosen.applied_to(before.state(lane), lane)
  } by {
    a_card_is_pushed(before.parts(lane), @parts(lane), chosen, lane, Popped {
      head: quotients[lane],
      choice: offsets[lane],
    })
  }
}

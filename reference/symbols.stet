// How a symbol is coded. There are 2^32 slots, and each known symbol owns a run of them. The slots
// left at the end are an escape, after which any other symbol is spelled out.
import leb128
import ./stack { State, pop_undoes_push, word_count }

// A run of slots, and the symbol that owns it.
pub data Span { symbol: u32, start: u32, size: u32 }

pub spec fn Span.has(self, slot: Int) -> Bool { @start <= slot < @start + @size }

pub spec fn escape_start(spans: [Span]) -> Int {
  if spans.last() is some(last) { last.start + last.size } else { 0 }
}

// The spans are in ascending order of symbol, and leave no gaps. Each has a slot, and so does the
// escape.
pub spec fn is_valid(spans: [Span]) -> Bool {
  opaque

  escape_start(spans) < word_count and every i in 0..spans.size {
    spans[i].size > 0
      and spans[i].start == escape_start(spans[..i])
      and (i == 0 or spans[i - 1].symbol < spans[i].symbol)
  }
}

// An unknown symbol's span has no slots.
pub spec fn span_of(spans: [Span], symbol: u32) -> Span {
  opaque

  claim result.symbol == symbol

  at = spans.find_where(span => span.symbol == symbol)
    else return Span { symbol, start: 0, size: 0 }
  spans[at]
}

// Any slot of a run would do, so the stack chooses.
pub spec fn with_slot(state: State, start: Int, size: Int) -> State {
  state.popped(size).pushed(start + state.choice(size), word_count)
}

pub spec fn without_slot(state: State, start: Int, size: Int) -> State {
  state.popped(word_count).pushed(state.choice(word_count) - start, size)
}

// A symbol has from 0 to 32 significant bits.
pub const width_count = 33

// The bits below the symbol's highest 1, and then its width.
pub spec fn with_spelling(state: State, symbol: u32) -> State {
  opaque

  width = u64(symbol).bit_width()
  if width == 0 { return state.pushed(0, width_count) }
  state.pushed(symbol - (1 << (width - 1)), 1 << (width - 1)).pushed(width, width_count)
}

// The stack with one more symbol on it.
pub spec fn with_symbol(spans: [Span], state: State, symbol: u32) -> State {
  opaque

  span = span_of(spans, symbol)
  if span.size > 0 { return with_slot(state, span.start, span.size) }
  with_slot(with_spelling(state, symbol), escape_start(spans), word_count - escape_start(spans))
}

// A symbol that came off a stack, and what was under it.
pub spec data Top { symbol: u32, rest: State }

pub spec fn top_spelling(state: State) -> Top {
  opaque

  (width, under) = (state.choice(width_count), state.popped(width_count))
  if width == 0 { return Top { symbol: 0, rest: under } }
  highest_bit = 1 << (width - 1)
  Top { symbol: u32(highest_bit + under.choice(highest_bit)), rest: under.popped(highest_bit) }
}

pub spec fn top_symbol(spans: [Span], state: State) -> Top {
  opaque

  if spans.find_where(span => span.has(state.choice(word_count))) is some(at) {
    span = spans[at]
    return Top { symbol: span.symbol, rest: without_slot(state, span.start, span.size) }
  }

  top_spelling(without_slot(state, escape_start(spans), word_count - escape_start(spans)))
}

// A symbol comes back, whether or not it's known, and leaves the stack as it was.
pub proof fn a_symbol_comes_back(spans: [Span], state: State, symbol: u32) {
  require is_valid(spans)

  claim top_symbol(spans, with_symbol(spans, state, symbol)) == Top { symbol, rest: state }

  spans_are_in_order(spans)
  if spans.find_where(span => span.symbol == symbol) is some(at) {
    a_slot_comes_back(state, spans[at].start, spans[at].size)
  } else {
    start = escape_start(spans)
    a_slot_comes_back(with_spelling(state, symbol), start, word_count - start)
    a_spelling_comes_back(state, symbol)
  }
}

proof fn a_slot_comes_back(state: State, start: Int, size: Int) {
  require start >= 0, size > 0, start + size <= word_count

  claim with_slot(state, start, size).choice(word_count) == start + state.choice(size)
  claim without_slot(with_slot(state, start, size), start, size) == state
}

proof fn a_spelling_comes_back(state: State, symbol: u32) {
  claim top_spelling(with_spelling(state, symbol)) == Top { symbol, rest: state }

  width = u64(symbol).bit_width()
  if width > 0 {
    highest_bit = 1 << (width - 1)
    pop_undoes_push(state, symbol - highest_bit, highest_bit)
    pop_undoes_push(state.pushed(symbol - highest_bit, highest_bit), width, width_count)
  }
}

pub proof fn one_more_span(spans: [Span], span: Span) {
  require is_valid(spans), span.start == escape_start(spans)
  require span.size > 0, span.start + span.size < word_count
  require spans.size == 0 or spans[spans.size - 1].symbol < span.symbol

  claim is_valid(spans + [span])
}

pub proof fn spans_are_in_order(spans: [Span]) {
  require is_valid(spans)

  claim spans.size <= escape_start(spans) < word_count
  claim spans.size == 0 or spans[0].start == 0
  claim every i in 0..spans.size {
    spans[i].size > 0 and spans[i].start + spans[i].size <= escape_start(spans)
  }

  claim every j in 0..spans.size {
    every i in 0..j {
      spans[i].symbol < spans[j].symbol and spans[i].start + spans[i].size <= spans[j].start
    }
  }

  if spans.size > 0 {
    earlier = spans[..spans.size - 1]
    spans_are_in_order(earlier)
  }
}

pub proof fn known_span(spans: [Span], at: Int) {
  require is_valid(spans), 0 <= at < spans.size

  claim span_of(spans, spans[at].symbol) == spans[at]
  claim spans[at].size > 0 and spans[at].start + spans[at].size < word_count
}

pub proof fn known_top(spans: [Span], state: State, at: Int) {
  require is_valid(spans), 0 <= at < spans.size, spans[at].has(state.choice(word_count))

  claim top_symbol(spans, state).symbol == spans[at].symbol
  claim top_symbol(spans, state).rest == without_slot(state, spans[at].start, spans[at].size)

  spans_are_in_order(spans)
}

pub proof fn top_in_span(spans: [Span], state: State, span: Span) {
  require is_valid(spans), spans.has(span), span.has(state.choice(word_count))

  claim top_symbol(spans, state)
    == Top { symbol: span.symbol, rest: without_slot(state, span.start, span.size) }

  if spans.find(span) is some(at) { known_top(spans, state, at) }
}

pub proof fn unknown_top(spans: [Span], state: State) {
  require is_valid(spans), state.choice(word_count) >= escape_start(spans)

  claim top_symbol(spans, state)
    == top_spelling(without_slot(state, escape_start(spans), word_count - escape_start(spans)))

  spans_are_in_order(spans)
}

// How the spans are saved: how many there are, and then for each one, how many symbols were skipped
// before it and how many slots it has.
pub spec fn saved(spans: [Span]) -> [u8] { leb128.encoding(spans.size) + saved_from(spans, 0) }

pub spec fn saved_from(spans: [Span], at: Int) -> [u8] {
  opaque

  decreases max(spans.size - at, 0)

  span = spans.get(at) else return []
  leb128.encoding(max(span.symbol - symbol_after(spans, at), 0))
    + leb128.encoding(span.size)
    + saved_from(spans, at + 1)
}

// The lowest symbol that could come after the first `count` spans.
pub spec fn symbol_after(spans: [Span], count: Int) -> Int {
  if spans.get(count - 1) is some(span) { span.symbol + 1 } else { 0 }
}

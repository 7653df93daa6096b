part of distribution

spec fn is_index_of(by_symbol: Map<u32, Span>, spans: [Span]) -> Bool {
  opaque

  every symbol: u32 {
    (by_symbol.get(symbol) else Span { symbol, start: 0, size: 0 })
      == symbols.span_of(spans, symbol)
  }
}

spec fn is_guide_to(guide: [u32], block_bits: BlockBits, spans: [Span]) -> Bool {
  opaque

  guide.size == (slot_count >> block_bits) + 1 and every block in 0..guide.size {
    spans.size == 0 or is_last_to_start_by(spans, guide[block], block << block_bits)
  }
}

spec fn is_last_to_start_by(spans: [Span], at: Int, slot: Int) -> Bool {
  0 <= at < spans.size
    and spans[at].start <= slot
    and (at + 1 == spans.size or spans[at + 1].start > slot)
}

proof fn index_is_right(by_symbol: Map<u32, Span>, spans: [Span]) {
  require is_valid(spans)
  require every span in spans { by_symbol.has(span.symbol) }
  require every symbol, span in by_symbol { span.symbol == symbol and spans.has(span) }

  claim is_index_of(by_symbol, spans)
}

// A slot's span is no earlier than its block's, and no later than the next block's.
proof fn guide_brackets(guide: [u32], block_bits: BlockBits, spans: [Span], slot: Int) {
  require is_valid(spans), is_guide_to(guide, block_bits, spans), 0 <= slot < escape_start(spans)

  spec block = slot >> block_bits

  claim 0 <= block and block + 1 < guide.size
  claim guide[block] < spans.size and spans[guide[block]].start <= slot
  claim guide[block + 1] < spans.size
    and slot < spans[guide[block + 1]].start + spans[guide[block + 1]].size
  claim guide[block] <= guide[block + 1]

  symbols.spans_are_in_order(spans)
}

// Reading the saved spans from `first` has got as far as `at`, and has found those that are `done`.
spec fn is_partway(bytes: [u8], first: Int, at: Int, saved: [Span], done: [Span]) -> Bool {
  rest = symbols.saved_from(saved, done.size)
  done.is_prefix_of(saved)
    and appears_at(bytes, rest, at)
    and at + rest.size == first + symbols.saved(saved).size
}

proof fn reading_starts(bytes: [u8], first: Int, saved: [Span]) {
  require is_valid(saved), appears_at(bytes, symbols.saved(saved), first)

  claim saved.size < slot_count and appears_at(bytes, leb128.encoding(u32(saved.size)), first)
  claim is_partway(bytes, first, first + leb128.encoding(saved.size).size, saved, [])

  symbols.spans_are_in_order(saved)
}

proof fn reading_goes_on(bytes: [u8], first: Int, at: Int, saved: [Span], done: [Span]) {
  require is_valid(saved), is_partway(bytes, first, at, saved, done), done.size < saved.size

  spec span = saved[done.size]
  spec gap = span.symbol - symbols.symbol_after(done, done.size)
  spec middle = at + leb128.encoding(gap).size

  claim 0 <= gap < slot_count and appears_at(bytes, leb128.encoding(u32(gap)), at)
  claim appears_at(bytes, leb128.encoding(span.size), middle)
  claim span.start == escape_start(done) and span.size > 0 and span.start + span.size < slot_count
  claim is_partway(bytes, first, middle + leb128.encoding(span.size).size, saved, done + [span])
}

// Shares that are rounded down never add up to more than there is.
proof fn shares_fit(weights: [Int], at: Int, given: Int, shared: Int, total: Int) {
  require 0 <= at < weights.size, every weight in weights { weight > 0 }
  require shared >= 0, weights.sum() < total, given * total <= weights[..at].sum() * shared

  spec share = weights[at] * shared / total

  claim total > 0
  claim share >= 0 and given + share <= shared
  claim (given + share) * total <= weights[..at + 1].sum() * shared
}

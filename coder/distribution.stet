// How likely each 32-bit symbol is, and how to code one in about log2(1 / likelihood) bits.
//
// There are 2^32 slots. Each known symbol owns a run of them, in ascending order of symbol, and is
// coded as one of its slots. The slots left at the end are an escape, after which any other symbol
// is spelled out.
import leb128
import ./ans { Stack }
import ../reference/symbols { Top, escape_start, is_valid, width_count }

part proofs/distribution

const slot_count = ans.max_range
const blocks_per_span = 4

pub type Span = symbols.Span

pub type Distribution {
  pub readonly spans: List<Span>,
  by_symbol: Map<u32, Span>,
  escape_start: u32,
  // The slots are cut into equal blocks, and this has the span in which each block starts. There
  // are so many blocks that most lie within one span, and need no search.
  guide: List<u32>,
  block_bits: BlockBits,
}
  claim is_valid(@spans) and @escape_start == escape_start(@spans)
  claim is_index_of(@by_symbol, @spans)
  claim is_guide_to(@guide, @block_bits, @spans)

type BlockBits = Int where 0 <= it <= 32

pub spec fn are_positive(counts: Map<u32, Int>) -> Bool {
  every _, count in counts { count > 0 }
}

// Makes each symbol as likely as it was frequent. This uses only integers, so that every machine
// gets the same answer.
pub fn Distribution.of_counts(counts: Map<u32, Int>) -> Distribution {
  proved require are_positive(counts)

  known = counts.keys().sorted()
  if known.size >= slot_count { panic("a Map has fewer than 2^32 entries") }
  weights = known.map(symbol => counts[symbol])

  // Symbols that were seen just once show how often a new one turns up (the Good-Turing estimate).
  var total = i128(1 + weights.count(weight => weight == 1))
  for i, weight in weights {
    invariant weights[..i].sum() < total <= (i + 1) * (1 << 63)

    total += weight
  }

  // One slot is set aside for each symbol and for the escape, so that rounding leaves none empty.
  shared_slots = slot_count - known.size - 1
  var spans = List<Span>(), start = u32(0)
  for i, symbol in known {
    invariant spans.size == i and (i == 0 or spans[i - 1].symbol == known[i - 1])

    share = i128(weights[i]) * shared_slots / total
    proof shares_fit(weights, i, start - i, shared_slots, total)
    size = u32(1 + share)
    proof symbols.one_more_span(spans, Span { symbol, start, size })
    spans.push(Span { symbol, start, size })
    start += size
  }

  Distribution.of_spans(spans, start)
}

// Knows no symbols, so it spells each one out.
pub fn Distribution.empty() -> Distribution {
  claim result.spans.is_empty()

  Distribution.of_spans([], 0)
}

fn Distribution.of_spans(take spans: List<Span>, end: u32) -> Distribution {
  proved require is_valid(spans), end == escape_start(spans)

  claim result.spans == spans
  claim never panics

  proof symbols.spans_are_in_order(spans)
  by_symbol = Map.of(spans, span => (span.symbol, span))
  block_bits = max(32 - u64(blocks_per_span * spans.size).bit_width(), 0)
  guide = List.filled_by((slot_count >> block_bits) + 1, block => {
    last_to_start_by(spans, block << block_bits)
  })

  prove is_index_of(by_symbol, spans) by { index_is_right(by_symbol, spans) }
  Distribution { spans, by_symbol, escape_start: end, guide, block_bits }
}

inline fn last_to_start_by(spans: [Span], slot: Int) -> u32 {
  claim if spans.size > 0 and spans[0].start <= slot { is_last_to_start_by(spans, result, slot) }

  u32(max(spans.partition_point(span => span.start <= slot) - 1, 0))
}

// Appends varints: the number of known symbols, and then for each one, how many symbols were
// skipped before it and how many slots it has.
pub fn Distribution.write(self, edit output: List<u8>) {
  claim output == old output + symbols.saved(@spans)
  claim never panics

  leb128.put(edit output, u64(@spans.size))
  var next_symbol = 0
  for i, span in @spans {
    invariant next_symbol == symbols.symbol_after(@spans, i)
    invariant output + symbols.saved_from(@spans, i) == old output + symbols.saved(@spans)

    leb128.put(edit output, u64(span.symbol - next_symbol))
    leb128.put(edit output, span.size)
    next_symbol = Int(span.symbol) + 1
  }
}

// Reads what `write` wrote at `at`, and moves past it. Returns none unless every symbol, and the
// escape, has a slot.
pub fn Distribution.read(bytes: [u8], edit at: Int) -> Distribution? {
  claim every saved: Distribution {
    if appears_at(bytes, symbols.saved(saved.spans), old at) {
      result is some(read)
        and read.spans == saved.spans
        and at == old at + symbols.saved(saved.spans).size
    }
  }

  claim never panics
  claim terminates

  spec first = at
  count = read_u32(bytes, edit at)
  prove every saved: Distribution {
    if appears_at(bytes, symbols.saved(saved.spans), first) {
      count is some(n) and n == saved.spans.size and is_partway(bytes, first, at, saved.spans, [])
    }
  } by {
    reading_starts(bytes, first, saved.spans)
  }

  total = try count
  var spans = List<Span>(), next_symbol = 0, start = u32(0)
  for i in 0..Int(total) {
    invariant is_valid(spans) and start == escape_start(spans) and spans.size == i
    invariant next_symbol == symbols.symbol_after(spans, i)
    invariant every saved: Distribution {
      if appears_at(bytes, symbols.saved(saved.spans), first) {
        is_partway(bytes, first, at, saved.spans, spans)
      }
    }

    spec before = at
    skipped = read_u32(bytes, edit at)
    slots = read_u32(bytes, edit at)
    prove every saved: Distribution {
      if appears_at(bytes, symbols.saved(saved.spans), first) {
        span = saved.spans[i]
        skipped is some(gap)
          and next_symbol + gap == span.symbol
          and slots == span.size
          and start == span.start
          and span.size > 0
          and span.start + span.size < slot_count
          and is_partway(bytes, first, at, saved.spans, spans + [span])
      }
    } by {
      reading_goes_on(bytes, first, before, saved.spans, spans)
    }

    symbol = try u32.of(next_symbol + try skipped)
    size = try slots
    if size == 0 { return none }
    next_start = try start.checked_add(size)
    spans.push(Span { symbol, start, size })
    next_symbol = Int(symbol) + 1
    start = next_start
  }

  Distribution.of_spans(spans, start)
}

fn read_u32(bytes: [u8], edit at: Int) -> u32? {
  claim every number: u32 {
    if appears_at(bytes, leb128.encoding(number), old at) {
      result == number and at == old at + leb128.encoding(number).size
    }
  }

  u32.of(try leb128.read(bytes, edit at))
}

// The share of the slots that the escape has.
pub fn Distribution.chance_of_unknown(self) -> F64 { 1.0 - F64(@escape_start) / F64(slot_count) }

pub inline fn Distribution.push(self, edit stack: Stack, symbol: u32) {
  claim stack.state() == symbols.with_symbol(@spans, (old stack).state(), symbol)

  @push_span(edit stack, @span_of(symbol))
}

// The first half of `push`. It doesn't depend on the stack, so a caller can look up many symbols
// ahead of time, and their cache misses then overlap. An unknown symbol's span has no slots.
pub inline fn Distribution.span_of(self, symbol: u32) -> Span {
  claim result == symbols.span_of(@spans, symbol)

  @by_symbol.get(symbol) else Span { symbol, start: 0, size: 0 }
}

// The second half of `push`.
pub inline fn Distribution.push_span(self, edit stack: Stack, span: Span) {
  proved require span == symbols.span_of(@spans, span.symbol)

  claim stack.state() == symbols.with_symbol(@spans, (old stack).state(), span.symbol)
  claim never panics

  if span.size > 0 {
    push_slot(edit stack, span.start, span.size)
  } else {
    push_spelled_out(edit stack, span.symbol)
    push_slot(edit stack, @escape_start, slot_count - @escape_start)
  }
}

pub inline fn Distribution.pop(self, edit stack: Stack) -> u32 {
  claim Top { symbol: result, rest: stack.state() }
    == symbols.top_symbol(@spans, (old stack).state())
  claim never panics

  spec before = stack.state()
  slot = Int(stack.pop_word())
  if slot >= @escape_start {
    proof symbols.unknown_top(@spans, before)
    stack.push(slot - @escape_start, slot_count - @escape_start)
    return pop_spelled_out(edit stack)
  }

  span = @span_at(slot)
  proof symbols.top_in_span(@spans, before, span)
  stack.push(slot - span.start, span.size)
  span.symbol
}

// Returns none for the escape's slots.
pub inline fn Distribution.known_span_at(self, slot: u32) -> Span? {
  claim if result is some(span) { @spans.has(span) and span.has(slot) }
  claim never panics

  if slot < @escape_start { @span_at(slot) } else { none }
}

inline fn Distribution.span_at(self, slot: Int) -> Span {
  proved require 0 <= slot < @escape_start

  claim @spans.has(result) and result.has(slot)
  claim never panics

  block = slot >> @block_bits
  proof guide_brackets(@guide, @block_bits, @spans, slot)
  first = Int(@guide[block])
  if slot - @spans[first].start < @spans[first].size { return @spans[first] }
  later = @spans[first + 1..=Int(@guide[block + 1])]
  at = later.partition_point(span => span.start <= slot) - 1
  later[at]
}

// Any slot of the run would do, so the stack chooses, which takes log2(size) bits off it.
inline fn push_slot(edit stack: Stack, start: u32, size: ans.Range) {
  claim stack.state() == symbols.with_slot((old stack).state(), start, size)

  offset = stack.pop(size)
  stack.push_word(u32(start + offset))
}

// Pushes the bits below the symbol's highest 1, and then its width, so small symbols cost less.
fn push_spelled_out(edit stack: Stack, symbol: u32) {
  claim stack.state() == symbols.with_spelling((old stack).state(), symbol)

  width = u64(symbol).bit_width()
  if width > 0 {
    highest_bit = 1 << (width - 1)
    stack.push(symbol - highest_bit, highest_bit)
  }

  stack.push(width, width_count)
}

fn pop_spelled_out(edit stack: Stack) -> u32 {
  claim Top { symbol: result, rest: stack.state() } == symbols.top_spelling((old stack).state())
  claim never panics

  width = stack.pop(width_count)
  if width == 0 { return 0 }
  highest_bit = 1 << (width - 1)
  u32(highest_bit + stack.pop(highest_bit))
}

// How likely each 32-bit symbol is, and how to code one in about log2(1 / likelihood) bits.
//
// There are 2^32 slots. Each known symbol owns a run of them, in ascending order of symbol, and is
// coded as one of its slots. The slots left at the end are an escape, after which any other symbol
// is spelled out.
import leb128
import ./ans { Stack }

const slot_count = ans.max_range
const blocks_per_span = 4

// A run of slots, and the symbol that owns it.
pub data Span { symbol: u32, start: u32, size: u32 }

pub type Distribution {
  pub readonly spans: List<Span>,
  by_symbol: Map<u32, Span>,
  escape_start: u32,
  // The slots are cut into equal blocks, and this has the span in which each block starts. There
  // are so many blocks that most lie within one span, and need no search.
  guide: List<u32>,
  block_bits: Int,
}

// Makes each symbol as likely as it was frequent. This uses only integers, so that every machine
// gets the same answer.
pub fn Distribution.of_counts(counts: Map<u32, Int>) -> Distribution {
  require counts.size < slot_count, counts.all((_, count) => count > 0)

  // Symbols that were seen just once show how often a new one turns up (the Good-Turing estimate).
  escapes = 1 + counts.count((_, count) => count == 1)
  total = i128(counts.values().sum()) + escapes

  // One slot is set aside for each symbol and for the escape, so that rounding leaves none empty.
  shared_slots = slot_count - counts.size - 1
  var spans = List<Span>(), start = u32(0)
  for symbol in counts.keys().sorted() {
    size = u32(1 + i128(counts[symbol]) * shared_slots / total)
    spans.push(Span { symbol, start, size })
    start += size
  }

  Distribution.of_spans(spans, start)
}

fn Distribution.of_spans(take spans: List<Span>, escape_start: u32) -> Distribution {
  by_symbol = Map.of(spans, span => (span.symbol, span))
  block_bits = max(32 - u64(blocks_per_span * spans.size).bit_width(), 0)
  guide = List.filled_by((slot_count >> block_bits) + 1, block => {
    u32(max(spans.partition_point(span => span.start <= block << block_bits) - 1, 0))
  })

  Distribution { spans, by_symbol, escape_start, guide, block_bits }
}

// Appends varints: the number of known symbols, and then for each one, how many symbols were
// skipped before it and how many slots it has.
pub fn Distribution.write(self, edit output: List<u8>) {
  leb128.put(edit output, u64(@spans.size))
  var next_symbol = 0
  for span in @spans {
    leb128.put(edit output, u64(span.symbol - next_symbol))
    leb128.put(edit output, span.size)
    next_symbol = Int(span.symbol) + 1
  }
}

// Reads what `write` wrote at `at`, and moves past it. Returns none unless every symbol, and the
// escape, has a slot.
pub fn Distribution.read(bytes: [u8], edit at: Int) -> Distribution? {
  var spans = List<Span>(), next_symbol = 0, start = u32(0)
  for _ in 0..try read_u32(bytes, edit at) {
    symbol = try u32.of(next_symbol + try read_u32(bytes, edit at))
    size = try read_u32(bytes, edit at)
    if size == 0 { return none }
    spans.push(Span { symbol, start, size })
    next_symbol = Int(symbol) + 1
    start = try start.checked_add(size)
  }

  Distribution.of_spans(spans, start)
}

fn read_u32(bytes: [u8], edit at: Int) -> u32? { u32.of(try leb128.read(bytes, edit at)) }

// The share of the slots that the escape has.
pub fn Distribution.chance_of_unknown(self) -> F64 { 1.0 - F64(@escape_start) / F64(slot_count) }

pub inline fn Distribution.push(self, edit stack: Stack, symbol: u32) {
  @push_span(edit stack, @span_of(symbol))
}

// The first half of `push`. It doesn't depend on the stack, so a caller can look up many symbols
// ahead of time, and their cache misses then overlap. An unknown symbol's span has no slots.
pub inline fn Distribution.span_of(self, symbol: u32) -> Span {
  @by_symbol.get(symbol) else Span { symbol, start: 0, size: 0 }
}

// The second half of `push`.
pub inline fn Distribution.push_span(self, edit stack: Stack, span: Span) {
  if span.size > 0 {
    push_slot(edit stack, span.start, span.size)
  } else {
    push_spelled_out(edit stack, span.symbol)
    push_slot(edit stack, @escape_start, slot_count - @escape_start)
  }
}

pub inline fn Distribution.pop(self, edit stack: Stack) -> u32 {
  slot = Int(stack.pop_word())
  if slot >= @escape_start {
    stack.push(slot - @escape_start, slot_count - @escape_start)
    return pop_spelled_out(edit stack)
  }

  span = @span_at(slot)
  stack.push(slot - span.start, span.size)
  span.symbol
}

// Returns none for the escape's slots.
pub inline fn Distribution.known_span_at(self, slot: u32) -> Span? {
  if slot < @escape_start { @span_at(slot) } else { none }
}

inline fn Distribution.span_at(self, slot: Int) -> Span {
  block = slot >> @block_bits
  first = Int(@guide[block])
  if slot - @spans[first].start < @spans[first].size { return @spans[first] }
  later = @spans[first + 1..=Int(@guide[block + 1])]
  later[later.partition_point(span => span.start <= slot) - 1]
}

// Any slot of the run would do, so the stack chooses, which takes log2(size) bits off it.
inline fn push_slot(edit stack: Stack, start: u32, size: ans.Range) {
  offset = stack.pop(size)
  stack.push_word(u32(start + offset))
}

// A symbol has from 0 to 32 significant bits.
const width_count = 33

// Pushes the bits below the symbol's highest 1, and then its width, so small symbols cost less.
fn push_spelled_out(edit stack: Stack, symbol: u32) {
  width = u64(symbol).bit_width()
  if width > 0 {
    highest_bit = 1 << (width - 1)
    stack.push(symbol - highest_bit, highest_bit)
  }

  stack.push(width, width_count)
}

fn pop_spelled_out(edit stack: Stack) -> u32 {
  width = stack.pop(width_count)
  if width == 0 { return 0 }
  highest_bit = 1 << (width - 1)
  u32(highest_bit + stack.pop(highest_bit))
}

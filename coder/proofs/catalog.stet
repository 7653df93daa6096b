part of catalog

spec fn spans_of(cards: [u32], slots: [Slots]) -> [Span] {
  opaque

  require cards.size == slots.size

  claim result.size == cards.size
  claim every key in 0..cards.size {
    result[key].symbol == cards[key]
      and result[key].start == slots[key].start()
      and result[key].size == slots[key].count()
  }

  range_list(0, cards.size).map(key => {
    Span { symbol: cards[key], start: u32(slots[key].start()), size: u32(slots[key].count()) }
  })
}

// The entry's key starts no later than its block, and its fraction doesn't carry into the next key
// before that one starts.
spec fn is_entry(entry: u32, block: Int, bits: TableBits, spans: [Span]) -> Bool {
  opaque

  (key, fraction) = (entry / 65_536, entry % 65_536)
  end = (block + 1) << (32 - bits)
  key < spans.size
    and spans[key].start <= block << (32 - bits)
    and (fraction == 0
      or (key + 1 < spans.size and spans[key + 1].start + (Int(fraction) << (16 - bits)) <= end))
}

spec fn is_guide_to(guide: [u32], bits: TableBits, spans: [Span]) -> Bool {
  opaque

  guide.size == 1 << bits
    and every block in 0..guide.size { is_entry(guide[block], block, bits, spans) }
}

proof fn a_new_entry(block: Int, key: Int, after: Int, bits: TableBits, spans: [Span]) {
  spec start = block << (32 - bits)
  spec end = (block + 1) << (32 - bits)

  require block >= 0, 0 <= key < spans.size <= no_key, spans[key].start <= start
  require key + 1 == spans.size or spans[key + 1].start > start
  require after == if key + 1 < spans.size { max(end - spans[key + 1].start, 0) } else { 0 }

  claim 0 <= after >> (16 - bits) < 65_536
  claim is_entry(u32((key << 16) + (after >> (16 - bits))), block, bits, spans)
}

spec fn is_good_guess(guide: [u32], bits: TableBits, spans: [Span], slot: u32) -> Bool {
  block = slot >> (32 - bits)
  if block >= guide.size { return false }
  key = (guide[block] + ((slot <<% bits) >> 16)) / 65_536
  key < spans.size and spans[key].start <= slot
}

proof fn a_guess_is_never_late(guide: [u32], bits: TableBits, spans: [Span], slot: u32) {
  require is_guide_to(guide, bits, spans)

  claim is_good_guess(guide, bits, spans, slot)
}

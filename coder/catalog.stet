// A distribution of cards, laid out for the fast coders. They name each known card by a key, which
// is its position among them in ascending order. Keys sort as their cards do, in half the space.
import ./census { place_of }
import ./distribution { Span }
import ./lane_math { Word, low_word }
import ../reference/symbols

part proofs/catalog

pub type Key = u16

// This is no card's key, and sorts after all of them.
pub const no_key = Key.max_value()

// A key's run of slots. It's one number, so that one vector instruction can fetch several.
pub type Slots { both: u64 }

pub inline fn Slots.new(start: u32, count: u32) -> Slots {
  claim result.start() == start and result.count() == count

  Slots { both: (u64(count) << 32) | start }
}

pub inline fn Slots.start(self) -> Word { low_word(@both) }
pub inline fn Slots.count(self) -> Word { @both >> 32 }

pub inline fn Slots.has(self, slot: u32) -> Bool {
  claim result == (@start() <= slot < @start() + @count())

  u64(slot) -% @start() < @count()
}

// The largest table takes 256 KB, so it stays in a core's cache.
const max_table_bits = 16

type TableBits = Int where 1 <= it <= max_table_bits

pub type Catalog {
  // Both of these are indexed by key.
  pub readonly cards: List<u32>,
  pub readonly slots: List<Slots>,
  // The slots are cut into 2^bits equal blocks, and this has an entry for each, in 65,536ths. Its
  // whole part is the key that owns the block's first slot, and its fraction is how much of the
  // block comes after that key's slots. So adding a position in the block carries into the next key
  // just when it should.
  guide: List<u32>,
  // A card's hash gives it two places here, and one of them usually has its key.
  keys_by_hash: List<Key>,
  bits: TableBits,
}
  claim @cards.size == @slots.size and 1 <= @cards.size <= no_key
  claim symbols.is_valid(spans_of(@cards, @slots))
  claim @keys_by_hash.size == 1 << @bits and is_guide_to(@guide, @bits, spans_of(@cards, @slots))

// The spans that it was made from.
pub spec fn Catalog.spans(self) -> [Span] { spans_of(@cards, @slots) }

// Returns none if there are no cards, or more than there are keys.
pub fn Catalog.of(spans: [Span]) -> Catalog? {
  proved require symbols.is_valid(spans)

  claim if result is some(catalog) { catalog.spans() == spans }
  claim never panics
  claim terminates

  if not (1 <= spans.size <= no_key) { return none }

  bits = min(u64(spans.size).bit_width() + 2, max_table_bits)
  cards = spans.map(span => span.symbol)
  slots = spans.map(span => Slots.new(span.start, span.size))
  Catalog {
    cards,
    slots,
    guide: guide_to(spans, bits),
    keys_by_hash: keys_by_hash(spans, bits),
    bits,
  }
}

fn guide_to(spans: [Span], bits: TableBits) -> List<u32> {
  proved require symbols.is_valid(spans), 1 <= spans.size <= no_key

  claim is_guide_to(result, bits, spans)
  claim never panics
  claim terminates

  var guide = List<u32>(), key = 0
  guide.reserve_exact(1 << bits)
  for block in 0..1 << bits {
    invariant guide.size == block
      and every done in 0..block { is_entry(guide[done], done, bits, spans) }

    (start, end) = (block << (32 - bits), (block + 1) << (32 - bits))
    while key + 1 < spans.size and spans[key + 1].start <= start { key += 1 }
    after = if spans.get(key + 1) is some(next) { max(end - next.start, 0) } else { 0 }
    proof a_new_entry(block, key, after, bits, spans)
    guide.push(u32((key << 16) + (after >> (16 - bits))))
  }

  guide
}

// Where cards compete for a place, the most popular gets it.
fn keys_by_hash(spans: [Span], bits: TableBits) -> List<Key> {
  proved require spans.size <= no_key

  claim result.size == 1 << bits
  claim never panics

  var keys = List.filled(1 << bits, no_key)
  first_choices = spans.map(span => place_of(span.symbol, bits))
  for key, at in first_choices {
    invariant keys.size == 1 << bits and every held in keys { held == no_key or held < spans.size }

    if keys[at] == no_key or spans[keys[at]].size < spans[key].size { keys[at] = Key(key) }
  }

  for key, at in first_choices {
    if keys[at] != Key(key) and keys[at ^ 1] == no_key { keys[at ^ 1] = Key(key) }
  }

  keys
}

// Returns none for an unknown card.
pub inline fn Catalog.key_of(self, card: u32) -> Key? {
  claim if result is some(key) { key < @cards.size and @spans()[key].symbol == card }

  at = place_of(card, @bits)
  key = @keys_by_hash[at]
  if @cards.get(key) == card { key } else { @search_for(card, at ^ 1) }
}

fn Catalog.search_for(self, card: u32, second_choice: u32) -> Key? {
  proved require second_choice < @keys_by_hash.size

  claim if result is some(key) { key < @cards.size and @spans()[key].symbol == card }

  likely = @keys_by_hash[second_choice]
  if @cards.get(likely) == card { return likely }
  key = @cards.partition_point(other => other < card)
  if @cards.get(key) == card { Key(key) } else { none }
}

pub spec fn Catalog.is_guess(self, key: Int, slot: Int) -> Bool {
  0 <= key < @cards.size and @spans()[key].start <= slot
}

// Nearly always returns the key that owns `slot`, and otherwise an earlier one.
pub inline fn Catalog.guess_key_at(self, slot: u32) -> u32 {
  claim @is_guess(result, slot)
  claim never panics

  proof a_guess_is_never_late(@guide, @bits, @spans(), slot)
  position_in_block = (slot <<% @bits) >> 16
  (@guide[slot >> (32 - @bits)] + position_in_block) >> 16
}

// Does the same for many slots at once.
pub inline fn Catalog.guess_keys_at<n>(self, slots: [u32; n]) -> [u32; n] {
  claim every k in 0..n { @is_guess(result[k], slots[k]) }
  claim never panics

  prove every k in 0..n { is_good_guess(@guide, @bits, @spans(), slots[k]) } by {
    a_guess_is_never_late(@guide, @bits, @spans(), slots[k])
  }

  var blocks = [u32(0); n], entries = [u32(0); n], keys = [u32(0); n]
  for k in 0..n { blocks[k] = slots[k] >> (32 - @bits) }
  for k in 0..n { entries[k] = @guide[blocks[k]] }
  for k in 0..n { keys[k] = (entries[k] + ((slots[k] <<% @bits) >> 16)) >> 16 }
  keys
}

// Returns the first slot of each key, and how many it has.
pub inline fn Catalog.slots_of<n>(self, keys: [u32; n]) -> ([Word; n], [Word; n]) {
  proved require every k in 0..n { keys[k] < @cards.size }

  claim every k in 0..n {
    @spans().get(keys[k]) is some(span) and result.0[k] == span.start and result.1[k] == span.size
  }

  var both = [u64(0); n], starts = [Word(0); n], counts = [Word(0); n]
  for k in 0..n { both[k] = @slots[keys[k]].both }
  for k in 0..n { starts[k] = Slots { both: both[k] }.start() }
  for k in 0..n { counts[k] = Slots { both: both[k] }.count() }
  (starts, counts)
}

// Returns the key that owns `slot`, after a wrong guess, or none if it's one of the escape's slots.
pub fn Catalog.key_after(self, guess: u32, slot: u32) -> Key? {
  proved require @is_guess(guess, slot)

  claim if result is some(key) { key < @cards.size and @spans()[key].has(slot) }
  claim never panics
  claim terminates

  // The key is usually the next one, so the search takes longer and longer steps from here.
  var key = Int(guess), step = 1
  while @slots.get(key + step) is some(later) and later.start() <= slot {
    invariant @is_guess(key, slot) and 1 <= step <= key + 1
    decreases @slots.size - key

    key += step
    if later.has(slot) { return Key(key) }
    step *= 2
  }

  key += @slots[key..].first_items(step).partition_point(slots => slots.start() <= slot) - 1
  if @slots[key].has(slot) { Key(key) } else { none }
}

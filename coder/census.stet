// Counts how often each 32-bit symbol turns up, several times as fast as a Map does.
//
// A symbol's hash gives it two places in a table, and it's counted in the first that it finds free.
// Common symbols tend to arrive early, so they get their first choice. Those that find no room are
// counted in a Map, so that no choice of symbols can make a search long.
import ./distribution { are_positive }

// A place is free if its count is 0.
type Place { symbol: u32, count: u32 }

// The largest table takes 512 KB, so it stays in a core's cache.
const max_table_bits = 16

pub type TableBits = Int where 1 <= it <= max_table_bits

pub type Census { places: List<Place>, bits: TableBits, others: Map<u32, Int> }
  claim @places.size == 1 << @bits and are_positive(@others)

// `expected` is a guess at how many different symbols there will be. It only affects the speed.
pub fn Census.new(expected: Size) -> Census {
  bits = min(u64(expected).bit_width() + 2, max_table_bits)
  Census { places: List.filled(1 << bits, Place { symbol: 0, count: 0 }), bits, others: Map() }
}

// Multiplying by 2^32 over the golden ratio spreads numbers that are close together evenly.
pub inline fn hash(symbol: u32) -> u32 { symbol *% 0x9e37_79b1 }

// A symbol's first choice in a table of 2^bits places. Its second is the one beside that.
pub inline fn place_of(symbol: u32, bits: TableBits) -> u32 {
  claim result < 1 << bits and result ^ 1 < 1 << bits by bits

  hash(symbol) >> (32 - bits)
}

pub inline fn Census.add_all(edit self, symbols: [u32]) {
  bits = @bits
  for symbol in symbols {
    at = place_of(symbol, bits)
    edit place = @places[at]
    if place.symbol == symbol and place.count < u32.max_value() {
      place.count += 1
    } else {
      @add_elsewhere(at, symbol)
    }
  }
}

fn Census.add_elsewhere(edit self, first_choice: u32, symbol: u32) {
  proved require first_choice < @places.size, first_choice ^ 1 < @places.size

  for at in [first_choice, first_choice ^ 1] {
    place = @places[at]
    if place.count == 0 or (place.symbol == symbol and place.count < u32.max_value()) {
      @places[at] = Place { symbol, count: place.count + 1 }
      return
    }
  }

  @others.increment(symbol)
}

// Adds this census's counts to `totals`.
pub fn Census.add_to(self, edit totals: Map<u32, Int>) {
  claim if are_positive(old totals) { are_positive(totals) }

  for place in @places {
    if place.count > 0 { add_count(edit totals, place.symbol, place.count) }
  }

  for symbol, count in @others { add_count(edit totals, symbol, count) }
}

inline fn add_count(edit totals: Map<u32, Int>, symbol: u32, count: Int) {
  edit total = totals.get_or_insert(symbol, 0)
  total = total.checked_add(count) else panic("no sample has 2^63 cards")
}

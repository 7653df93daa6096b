// Counts how often each 32-bit symbol turns up, several times as fast as a Map does.
//
// A symbol's hash gives it two places in a table, and it's counted in the first that it finds free.
// Common symbols tend to arrive early, so they get their first choice. Those that find no room are
// counted in a Map, so that no choice of symbols can make a search long.

// A place is free if its count is 0.
type Place { symbol: u32, count: u32 }

// The largest table takes 512 KB, so it stays in a core's cache.
const max_table_bits = 16

type TableBits = Int where 1 <= it <= max_table_bits

pub type Census { places: List<Place>, bits: TableBits, others: Map<u32, Int> }

// `expected` is a guess at how many different symbols there will be. It only affects the speed.
pub fn Census.new(expected: Size) -> Census {
  bits = min(u64(expected).bit_width() + 2, max_table_bits)
  Census { places: List.filled(1 << bits, Place { symbol: 0, count: 0 }), bits, others: Map() }
}

// Multiplying by 2^32 over the golden ratio spreads numbers that are close together evenly.
pub inline fn hash(symbol: u32) -> u32 { symbol *% 0x9e37_79b1 }

pub inline fn Census.add_all(edit self, symbols: [u32]) {
  shift = 32 - @bits
  for symbol in symbols {
    at = hash(symbol) >> shift
    edit place = @places[at]
    if place.symbol == symbol and place.count < u32.max_value() {
      place.count += 1
    } else {
      @add_elsewhere(at, symbol)
    }
  }
}

fn Census.add_elsewhere(edit self, first_choice: u32, symbol: u32) {
  for at in [first_choice, first_choice ^ 1] {
    place = @places[at]
    if place.count == 0 or (place.symbol == symbol and place.count < u32.max_value()) {
      @places[at] = Place { symbol, count: place.count + 1 }
      return
    }
  }

  @others.increment(symbol)
}

// Adds this census's counts to `totals`.
pub fn Census.add_to(self, edit totals: Map<u32, Int>) {
  for place in @places {
    if place.count > 0 { totals.get_or_insert(place.symbol, 0) += place.count }
  }

  for symbol, count in @others { totals.get_or_insert(symbol, 0) += count }
}

// A batch's ideal is what its model would charge for all that it holds, in order, less the
// information in that order. This works it out from the saved model, and shares no code with the
// package.
import cardpack { Card, Entry, Model }
import leb128
import ./bytes { body_of }

// How many of the 2^32 slots each known symbol has, and how many are left for the others.
type Prices { slots: Map<Int, Int>, escape_slots: Int }

fn Prices.bits_for(self, symbol: Int) -> F64 {
  if @slots.get(symbol) is some(count) { return 32.0 - F64(count).log2() }
  spelling = 33.0.log2() + F64(max(u64(symbol).bit_width() - 1, 0))
  32.0 - F64(@escape_slots).log2() + spelling
}

// A model with no quantities ends before them, which reads as knowing none.
fn read_prices(body: [u8], edit at: Int) -> Prices {
  var slots = Map<Int, Int>(), symbol = -1
  count = if at < body.size { read_number(body, edit at) } else { 0 }
  for _ in 0..count {
    symbol += 1 + read_number(body, edit at)
    slots[symbol] = read_number(body, edit at)
  }

  Prices { escape_slots: (1 << 32) - slots.values().sum(), slots }
}

fn read_number(body: [u8], edit at: Int) -> Int {
  Int(leb128.read(body, edit at) else panic("the model was cut short"))
}

pub type PriceList { cards: Prices, sizes: Prices, quantities: Prices }

pub fn PriceList.of(model: Model) -> PriceList {
  body = body_of(model.to_bytes())
  var at = 0
  cards = read_prices(body, edit at)
  sizes = read_prices(body, edit at)
  PriceList { cards, sizes, quantities: read_prices(body, edit at) }
}

// The order of n cards, with c1, c2… copies of each, is worth log2(n! / (c1! c2! …)) bits.
pub fn PriceList.ideal_bits(self, cards: [Card]) -> F64 {
  var bits = @sizes.bits_for(cards.size), copies = Map<Card, Int>()
  for i, card in cards {
    copies.increment(card)
    bits += @cards.bits_for(card) - (F64(i + 1) / F64(copies[card])).log2()
  }

  bits
}

pub fn PriceList.ideal_bits_as_entries(self, entries: [Entry]) -> F64 {
  var bits = @ideal_bits(entries.map(entry => entry.card))
  for entry in entries { bits += @quantities.bits_for(entry.quantity) }
  bits
}

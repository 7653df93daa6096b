// Puts a collection's entries in canonical form: each owned card once, with its total, in ascending
// order. Only that form is learned from or packed, so nothing else about the entries can show.
import ./chunks { Outcome }
import ../format/limits { max_quantity }
import ../reference/codebook { chunk }
import ../reference/entry_stack { cards_in }
import ../reference/ownership {
  Entry, all_totals_fit, canonical, each_canonical, is_canonical, is_lowest_excess, own_the_same,
  total_of, totals_fit,
}

// The total of `card` doesn't fit a quantity, in the collection at `position`.
pub data TooManyCopies { position: Size, card: u32 }

pub TooManyCopies is Shown {
  fn text(self) -> Text {
    "collection {@position} has more than {max_quantity} copies of card {@card}"
  }
}

// Fails at the lowest card whose total doesn't fit. `position` is only for that failure.
pub fn add_up(entries: [Entry], position: Size) -> List<Entry> fails TooManyCopies {
  claim succeeds == totals_fit(entries)
  claim if succeeds {
    result == canonical(entries) and is_canonical(result) and own_the_same(result, entries)
  }

  claim if fails excess {
    excess.position == position and is_lowest_excess(entries, excess.card)
  }

  claim never panics
  claim terminates

  var by_card = copy entries
  by_card.sort_by_int(entry => entry.card)

  prove own_the_same(by_card, entries)

  var owned = List<Entry>()
  owned.reserve_exact(by_card.size)
  for i, entry in by_card {
    invariant is_canonical(owned) and own_the_same(owned, by_card[..i])
    invariant owned.size == 0 or (i > 0 and owned[owned.size - 1].card <= by_card[i - 1].card)

    prove by_card[..i + 1] == by_card[..i] + [entry]
    if not add_highest(edit owned, entry) {
      proof ownership.first_excess_is_lowest(by_card, i)
      fail TooManyCopies { position, card: entry.card }
    }
  }

  proof ownership.only_one_canonical_form(owned, entries)
  owned
}

// Adds an entry whose card is no lower than any so far. Returns false if its total doesn't fit.
pub inline fn add_highest(edit owned: List<Entry>, entry: Entry) -> Bool {
  proved require is_canonical(owned), owned.size == 0 or owned[owned.size - 1].card <= entry.card

  claim result == (total_of(old owned, entry.card) + entry.quantity <= max_quantity)
  claim if result {
    is_canonical(owned) and own_the_same(owned, old owned + [entry])
  }

  claim owned.size == 0 or owned[owned.size - 1].card <= entry.card

  if owned.last() is some(last) and last.card == entry.card {
    total = last.quantity.checked_add(entry.quantity) else return false
    owned[owned.size - 1].quantity = total
  } else if entry.quantity > 0 {
    owned.push(entry)
  }

  true
}

// Adds up each of some collections, the first of which is at position `first`.
pub fn add_up_each(collections: [List<Entry>], first: Size) -> List<List<Entry>>
    fails TooManyCopies {
  proved require first + collections.size <= 1 << 56

  claim if succeeds {
    result == each_canonical(collections) and all_totals_fit(collections)
  }

  claim if succeeds {
    every entries in result { is_canonical(entries) }
  }

  claim if fails excess { excess.is_first_in(collections, first) }
  claim never panics
  claim terminates

  var owned = List<List<Entry>>()
  for i, entries in collections { owned.push(add_up(entries, first + i)) }
  owned
}

// Whether `add_up` could have returned these.
pub fn are_added_up(entries: [Entry]) -> Bool {
  claim result == is_canonical(entries)

  for i, entry in entries {
    if entry.quantity == 0 or (i > 0 and entries[i - 1].card >= entry.card) { return false }
  }

  true
}

pub fn cards_of(entries: [Entry]) -> List<u32> {
  claim result == cards_in(entries)

  entries.map(entry => entry.card)
}

// The rest of this file is only for the proofs.

// It names the first collection with a total that doesn't fit, if positions start at `first`, and
// that collection's lowest such card.
pub spec fn TooManyCopies.is_first_in(self, collections: [List<Entry>], first: Int) -> Bool {
  at = @position - first
  0 <= at < collections.size
    and is_lowest_excess(collections[at], @card)
    and every i in 0..at { totals_fit(collections[i]) }
}

// It's a failure just if a total in chunk number `index` doesn't fit, and then names the first.
pub spec fn is_verdict_on<T: Owned>(
  outcome: Outcome<T, TooManyCopies>,
  collections: [List<Entry>],
  index: Int,
  size: Int,
) -> Bool {
  match outcome {
    :done(_) => all_totals_fit(chunk(collections, index, size))
    :failed(excess) => excess.is_first_in(chunk(collections, index, size), index * size)
  }
}

pub spec fn all_fit_before(collections: [List<Entry>], end: Int) -> Bool {
  every i in 0..min(end, collections.size) { totals_fit(collections[i]) }
}

// If the chunks are looked at in order, then the first to fail names the first excess of all.
pub proof fn one_more_chunk(collections: [List<Entry>], index: Int, size: Int) {
  require size > 0,
    0 <= index < collections.size.ceil_div(size),
    all_fit_before(collections, index * size)

  spec part = chunk(collections, index, size)

  claim if all_totals_fit(part) { all_fit_before(collections, (index + 1) * size) }
  claim every excess: TooManyCopies {
    if excess.is_first_in(part, index * size) {
      excess.is_first_in(collections, 0) and not all_totals_fit(collections)
    }
  }
}

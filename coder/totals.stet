// Puts a collection's entries in canonical form: each owned card once, with its total, in ascending
// order. Only that form is learned from or packed, so nothing else about the entries can show.
import ../reference/ownership { Entry }

// The total of `card` doesn't fit a quantity, in the collection at `position`.
pub data TooManyCopies { position: Size, card: u32 }

pub TooManyCopies is Shown {
  fn text(self) -> Text {
    "collection {@position} has more than {u32.max_value()} copies of card {@card}"
  }
}

// Fails at the lowest card whose total doesn't fit. `position` is only for that failure.
pub fn add_up(entries: [Entry], position: Size) -> List<Entry> fails TooManyCopies {
  claim never panics
  claim terminates

  var by_card = copy entries
  by_card.sort_by_int(entry => entry.card)

  var owned = List<Entry>()
  owned.reserve_exact(by_card.size)
  for entry in by_card {
    if owned.last() is some(last) and last.card == entry.card {
      total = last.quantity.checked_add(entry.quantity)
        else fail TooManyCopies { position, card: entry.card }
      owned[owned.size - 1].quantity = total
    } else if entry.quantity > 0 {
      owned.push(entry)
    }
  }

  owned
}

// Adds up each of some collections, the first of which is at position `first`.
pub fn add_up_each(collections: [List<Entry>], first: Size) -> List<List<Entry>>
    fails TooManyCopies {
  var owned = List<List<Entry>>()
  for i, entries in collections { owned.push(add_up(entries, first + i)) }
  owned
}

// Whether `add_up` could have returned these.
pub fn are_added_up(entries: [Entry]) -> Bool {
  for i, entry in entries {
    if entry.quantity == 0 or (i > 0 and entries[i - 1].card >= entry.card) { return false }
  }

  true
}

// Turns entries into plain lists of copies, and back.
import ../reference/ownership { Entry }

// The most cards that a plain list can have.
pub const max_list_size = 0xffff_ffff

// Returns the limit that these collections would be over as plain lists, if there is one.
pub fn limit_passed(collections: [List<Entry>], max_items: Size) -> Size? {
  var items = i128(collections.size), all_fit = true
  for entries in collections {
    size = count(entries)
    items += size
    if items > max_items { return max_items }
    if size > max_list_size { all_fit = false }
  }

  if all_fit { none } else { max_list_size }
}

fn count(entries: [Entry]) -> i128 {
  var total = i128(0)
  for entry in entries { total += entry.quantity }
  total
}

pub fn expand(entries: [Entry]) -> List<u32> {
  var cards = List<u32>()
  cards.reserve_exact(Int(count(entries)))
  for entry in entries { cards.grow_by(entry.quantity, entry.card) }
  cards
}

// Returns an entry for each run of copies.
pub fn group(sorted_cards: [u32]) -> List<Entry> {
  var entries = List<Entry>()
  for card in sorted_cards {
    if entries.last() is some(last) and last.card == card {
      entries[entries.size - 1].quantity += 1
    } else {
      entries.push(Entry { card, quantity: 1 })
    }
  }

  entries
}

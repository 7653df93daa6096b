// Turns entries into plain lists of copies, and back.
import ./totals
import ../format/limits { max_collection_size, max_quantity }
import ../reference/expansion { all_fit_lists, copy_count, expanded, grouped, item_count, singles }
import ../reference/ownership { Entry, is_canonical, own_the_same }
import ../reference/ranks { is_ascending }

// Returns the limit that these collections would be over as plain lists, if there is one.
pub fn limit_passed(collections: [List<Entry>], max_items: Size) -> Size? {
  claim result == expansion.limit_passed(collections, max_items)
  claim never panics

  var items = i128(0), all_fit = true
  for i, entries in collections {
    invariant items == item_count(collections[..i]) <= max_items
    invariant all_fit == all_fit_lists(collections[..i])

    size = count(entries)
    items += 1 + size
    if items > max_items { return max_items }
    if size > max_collection_size { all_fit = false }
  }

  if all_fit { none } else { max_collection_size }
}

fn count(entries: [Entry]) -> i128 {
  claim result == copy_count(entries) <= entries.size * max_quantity
  claim never panics

  var total = i128(0)
  for entry in entries { total += entry.quantity }
  total
}

pub fn expand(entries: [Entry]) -> List<u32> {
  proved require copy_count(entries) <= max_collection_size

  claim result == expanded(entries)
  claim never panics
  claim terminates

  var cards = List<u32>()
  cards.reserve_exact(Int(count(entries)))
  for entry in entries { cards.grow_by(entry.quantity, entry.card) }
  cards
}

// Returns an entry for each run of copies. The whole list may be one run.
pub fn group(sorted_cards: [u32]) -> List<Entry> {
  proved require is_ascending(sorted_cards), sorted_cards.size <= max_quantity

  claim result == grouped(sorted_cards)
  claim never panics
  claim terminates

  var owned = List<Entry>()
  for i, card in sorted_cards {
    invariant is_canonical(owned) and own_the_same(owned, singles(sorted_cards[..i]))
    invariant owned.size == 0 or (i > 0 and owned[owned.size - 1].card <= sorted_cards[i - 1])

    single = Entry { card, quantity: 1 }
    proof ownership.one_more_entry(singles(sorted_cards[..i]), single)
    prove singles(sorted_cards[..i + 1]) == singles(sorted_cards[..i]) + [single]
    if not totals.add_highest(edit owned, single) { panic("a list's size fits a quantity") }
  }

  proof ownership.only_one_canonical_form(owned, singles(sorted_cards))
  owned
}

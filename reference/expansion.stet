// The plain list that some entries stand for, and the entries that a plain list does.
import ./codebook { card_count }
import ./limits { max_collection_size, max_quantity }
import ./ownership { Entry, is_canonical, total_of }
import ./ranks { is_ascending }

pub spec fn copy_count(entries: [Entry]) -> Int {
  claim result >= 0

  entries.sum(entry => entry.quantity)
}

// How many collections and copies there are, counted together.
pub spec fn item_count(collections: [List<Entry>]) -> Int {
  collections.size + collections.sum(entries => copy_count(entries))
}

pub spec fn all_fit_lists(collections: [List<Entry>]) -> Bool {
  every entries in collections { copy_count(entries) <= max_collection_size }
}

// The limit that the collections would be over as plain lists, if there is one.
pub spec fn limit_passed(collections: [List<Entry>], max_items: Int) -> Int? {
  if item_count(collections) > max_items { return max_items }
  if all_fit_lists(collections) { none } else { max_collection_size }
}

pub spec fn repeated(entry: Entry) -> [u32] {
  claim result.size == entry.quantity and every card in result { card == entry.card }

  range_list(0, entry.quantity).map(_ => entry.card)
}

pub spec fn expanded(entries: [Entry]) -> [u32] {
  opaque

  decreases entries.size
  claim result.size == copy_count(entries)

  last = entries.last() else return []
  expanded(entries[..entries.size - 1]) + repeated(last)
}

pub spec fn each_expanded(collections: [List<Entry>]) -> [List<u32>] {
  claim result.size + card_count(result) == item_count(collections)

  collections.map(entries => expanded(entries))
}

// An entry for each copy.
pub spec fn singles(cards: [u32]) -> [Entry] { cards.map(card => Entry { card, quantity: 1 }) }

pub spec fn grouped(cards: [u32]) -> [Entry] { ownership.canonical(singles(cards)) }

pub spec fn each_grouped(collections: [List<u32>]) -> [List<Entry>] {
  collections.map(cards => grouped(cards))
}

// The list has each card as many times as the entries say.
pub spec fn are_copies_of(cards: [u32], entries: [Entry]) -> Bool {
  every card: u32 { cards.count_of(card) == total_of(entries, card) }
}

pub proof fn expanding_keeps_the_totals(entries: [Entry]) {
  decreases entries.size

  claim are_copies_of(expanded(entries), entries)

  if entries.last() is some(last) {
    earlier = entries[..entries.size - 1]
    expanding_keeps_the_totals(earlier)
  }
}

pub proof fn expanding_keeps_the_order(entries: [Entry]) {
  require is_canonical(entries)
  decreases entries.size

  claim is_ascending(expanded(entries))
  claim every card in expanded(entries) { entries.last() is some(last) and card <= last.card }

  if entries.size > 0 { expanding_keeps_the_order(entries[..entries.size - 1]) }
}

pub proof fn grouping_keeps_the_totals(cards: [u32]) {
  require cards.size <= max_quantity

  claim is_canonical(grouped(cards)) and are_copies_of(cards, grouped(cards))
  claim are_copies_of(cards, singles(cards))

  ownership.the_canonical_form_has_it_all(singles(cards))
}

proof fn grouping_adds_no_items(cards: [u32]) {
  require cards.size <= max_quantity

  claim grouped(cards).size <= cards.size

  grouping_keeps_the_totals(cards)
  expanding_keeps_the_totals(grouped(cards))
  prove is_permutation(expanded(grouped(cards)), cards)
}

// Place for place, these are the same holdings, as a list in ascending order and in canonical form.
pub spec fn are_two_forms(lists: [List<u32>], owned: [List<Entry>]) -> Bool {
  lists.size == owned.size and every i in 0..lists.size {
    are_copies_of(lists[i], owned[i]) and is_ascending(lists[i]) and is_canonical(owned[i])
  }
}

pub proof fn each_expands(owned: [List<Entry>]) {
  require every entries in owned { is_canonical(entries) }

  claim are_two_forms(each_expanded(owned), owned)

  prove every entries in owned {
    are_copies_of(expanded(entries), entries) and is_ascending(expanded(entries))
  } by {
    expanding_keeps_the_totals(entries)
    expanding_keeps_the_order(entries)
  }
}

pub proof fn each_groups(lists: [List<u32>]) {
  require every cards in lists { is_ascending(cards) and cards.size <= max_collection_size }

  claim are_two_forms(lists, each_grouped(lists))
  claim each_grouped(lists).sum(entries => entries.size) <= card_count(lists)

  prove every cards in lists {
    are_copies_of(cards, grouped(cards))
      and is_canonical(grouped(cards))
      and grouped(cards).size <= cards.size
  } by {
    grouping_keeps_the_totals(cards)
    grouping_adds_no_items(cards)
  }
}

// So a batch with too many entries has too many copies, and can be refused without being decoded.
pub proof fn entries_are_no_more_than_copies(owned: [List<Entry>]) {
  require every entries in owned { is_canonical(entries) }

  claim owned.size + owned.sum(entries => entries.size) <= item_count(owned)
}

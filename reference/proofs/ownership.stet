// Why a player's holdings have just one canonical form.
part of ownership

pub proof fn one_more_entry(entries: [Entry], entry: Entry) {
  claim every card: u32 {
    total_of(entries + [entry], card)
      == total_of(entries, card) + if entry.card == card { entry.quantity } else { 0 }
  }
}

proof fn one_form_below(owned: [Entry], entries: [Entry], limit: Int) {
  require is_canonical(owned), 0 <= limit <= 1 << 32, every entry in owned { entry.card < limit }
  require every card: u32 {
    card >= limit or total_of(owned, card) == total_of(entries, card)
  }

  decreases limit

  claim owned == owned_below(entries, limit)

  if limit > 0 {
    if owned.last() is some(last) and last.card == limit - 1 {
      one_form_below(owned[..owned.size - 1], entries, limit - 1)
    } else {
      one_form_below(owned, entries, limit - 1)
    }
  }
}

pub proof fn only_one_canonical_form(owned: [Entry], entries: [Entry]) {
  require is_canonical(owned), own_the_same(owned, entries)

  claim owned == canonical(entries) and totals_fit(entries)

  one_form_below(owned, entries, 1 << 32)
}

// Among entries in order of card, the first total to overflow is that of the lowest such card.
pub proof fn first_excess_is_lowest(by_card: [Entry], at: Int) {
  require 0 <= at < by_card.size, totals_fit(by_card[..at])
  require every i in at..by_card.size { by_card[at].card <= by_card[i].card }
  require total_of(by_card[..at + 1], by_card[at].card) > max_quantity

  claim is_lowest_excess(by_card, by_card[at].card)
}

proof fn all_is_found_below(entries: [Entry], limit: Int) {
  require totals_fit(entries), 0 <= limit <= 1 << 32
  decreases limit

  spec owned = owned_below(entries, limit)

  claim is_canonical(owned) and every entry in owned { entry.card < limit }
  claim every card: u32 {
    card >= limit or total_of(owned, card) == total_of(entries, card)
  }

  if limit > 0 { all_is_found_below(entries, limit - 1) }
}

pub proof fn the_canonical_form_has_it_all(entries: [Entry]) {
  require totals_fit(entries)

  claim is_canonical(canonical(entries)) and own_the_same(canonical(entries), entries)

  all_is_found_below(entries, 1 << 32)
}

pub proof fn each_has_it_all(collections: [List<Entry>]) {
  require all_totals_fit(collections)

  claim every entries in collections {
    is_canonical(canonical(entries)) and own_the_same(canonical(entries), entries)
  } by {
    the_canonical_form_has_it_all(entries)
  }
}

pub proof fn same_holdings_same_forms(a: [List<Entry>], b: [List<Entry>]) {
  require all_totals_fit(a), a.size == b.size, every i in 0..a.size { own_the_same(a[i], b[i]) }

  claim each_canonical(a) == each_canonical(b) and all_totals_fit(b)
}

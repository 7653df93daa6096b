// Why a batch says the same in both forms.
part of batch

pub proof fn lists_ascend(book: Codebook, batch: [u8]) {
  require form_of(batch) is :lists

  claim every cards in collections_in(book, batch) {
    ranks.is_ascending(cards) and cards.size < 1 << 32
  }

  codebook.unpacked_cards_ascend(book, state_of(batch) else State.empty(), stated_count(batch))
}

pub proof fn both_forms_agree(book: Codebook, batch: [u8], max_items: Int) {
  require is_decodable(book, batch, max_items)

  spec owned = entries_in(book, batch)

  claim expansion.are_two_forms(collections_in(book, batch), owned)
  claim owned.size + entry_count(owned) <= max_items

  if form_of(batch) is :lists {
    lists_ascend(book, batch)
    expansion.each_groups(collections_in(book, batch))
  } else {
    expansion.each_expands(owned)
  }
}

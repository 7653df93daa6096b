// What a gift changes, and the bytes that it gives.
part of proved

// Gives to any batch, and reads both it and the new one. The player owns just what they did plus
// the gift, and every other player owns just what they did, in the same place.
pub fn a_gift_adds_just_the_gift(
  model: Model,
  batch: [u8],
  position: Int,
  gift: [Entry],
  max_items: Size,
) -> ProofOnly<Bool> {
  claim succeeds and result

  given = model.give(batch, position, gift, max_items) catch _ { return proof_only(true) }
  before = model.unpack_entries_batch(batch, max_items)
  proof {
    expected = cardpack.with_gift(before, position, gift)
    ownership.the_canonical_form_has_it_all(before[position] + gift)
    if batch_format.layout_of(batch) is not :entries {
      batch_format.copies_read_back(model.book(), expected, max_items)
    } else {
      batch_format.entries_read_back(model.book(), given, expected, max_items)
    }
  }

  after = model.unpack_entries_batch(given, max_items)
  proof_only(differ_by_gift(before, after, position, gift))
}

// In the next two laws, `after` is the new holdings, with their cards or entries in any order. The
// gift succeeds if they're within the limits, and gives the bytes of packing them afresh.

pub fn a_gift_to_lists_packs_afresh(
  model: Model,
  before: [List<Card>],
  after: [List<Card>],
  position: Int,
  gift: [Entry],
  max_items: Size,
) -> Bool {
  proved require 0 <= position < before.size, after.size == before.size
  proved require every i in 0..after.size {
    every card: Card {
      after[i].count_of(card) == before[i].count_of(card) + given_to(i, card, position, gift)
    }
  }

  proved require all_fit(after), after.size + card_count(after) <= max_items
  proved require before.size + card_count(before) <= max_items

  claim succeeds and result

  batch = model.pack_batch(before)
  proof {
    batch_format.a_batch_reads_back(layout_for(before), model.book(), before, max_items)
    batch_format.a_batch_names_its_model(layout_for(before), model.book(), before)
    batch_format.both_forms_agree(model.book(), batch, max_items)
    owned = batch_format.entries_in(model.book(), batch)
    ownership.the_canonical_form_has_it_all(owned[position] + gift)
    expected = cardpack.with_gift(owned, position, gift)
    expansion.each_expands(expected)
    prove are_shuffles(expansion.each_expanded(expected), after)
    batch_format.shuffles_give_one_batch(model.book(), expansion.each_expanded(expected), after)
    prove every i in 0..expected.size { expansion.copy_count(expected[i]) == after[i].size } by {
      prove is_permutation(expansion.each_expanded(expected)[i], after[i])
    }

    prove expansion.limit_passed(expected, max_items) is none
    prove ownership.totals_fit(owned[position] + gift)
    prove batch_format.layout_of(batch) is not :entries
  }

  model.give(batch, position, gift, max_items) == model.pack_batch(after)
}

pub fn a_gift_to_entries_packs_afresh(
  model: Model,
  before: [List<Entry>],
  after: [List<Entry>],
  position: Int,
  gift: [Entry],
  max_items: Size,
) -> Bool {
  proved require 0 <= position < before.size, differ_by_gift(before, after, position, gift)
  proved require all_totals_fit(after), after.size + entry_count(each_canonical(after)) <= max_items
  proved require before.size + entry_count(each_canonical(before)) <= max_items

  claim succeeds and result

  prove all_totals_fit(before)
  batch = model.pack_entries_batch(before)
  afresh = model.pack_entries_batch(after)
  proof {
    owned = each_canonical(before)
    batch_format.entries_read_back(model.book(), batch, owned, max_items)
    ownership.each_has_it_all(before)
    ownership.the_canonical_form_has_it_all(owned[position] + gift)
    expected = cardpack.with_gift(owned, position, gift)
    prove every i in 0..expected.size { expected[i] == ownership.canonical(after[i]) } by {
      ownership.only_one_canonical_form(expected[i], after[i])
    }

    prove expected == each_canonical(after)
  }

  model.give(batch, position, gift, max_items) == afresh
}

// A gift that's empty, or has only quantities of 0, gives back the same bytes in either form.
pub fn a_gift_of_nothing_changes_nothing(
  model: Model,
  lists: [List<Card>],
  owned: [List<Entry>],
  position: Int,
  gift: [Entry],
  max_items: Size,
) -> Bool {
  proved require 0 <= position < min(lists.size, owned.size)
  proved require every entry in gift { entry.quantity == 0 }
  proved require all_fit(lists), lists.size + card_count(lists) <= max_items
  proved require all_totals_fit(owned), owned.size + entry_count(each_canonical(owned)) <= max_items

  claim succeeds and result

  _ = a_gift_to_lists_packs_afresh(model, lists, lists, position, gift, max_items)
  _ = a_gift_to_entries_packs_afresh(model, owned, owned, position, gift, max_items)
  (of_lists, of_entries) = (model.pack_batch(lists), model.pack_entries_batch(owned))
  model.give(of_lists, position, gift, max_items) == of_lists
    and model.give(of_entries, position, gift, max_items) == of_entries
}

spec fn differ_by_gift(
  before: [List<Entry>],
  after: [List<Entry>],
  position: Int,
  gift: [Entry],
) -> Bool {
  after.size == before.size and every i in 0..after.size {
    every card: Card {
      total_of(after[i], card) == total_of(before[i], card) + given_to(i, card, position, gift)
    }
  }
}

// How many copies of a card the player at `i` gets.
spec fn given_to(i: Int, card: Card, position: Int, gift: [Entry]) -> Int {
  if i == position { total_of(gift, card) } else { 0 }
}

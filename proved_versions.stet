// The rules for batches that versions before the seed wrote or will read, as laws about the public
// calls.
part of proved

// What those versions packed any plain lists into.
spec fn unseeded_bytes(model: Model, collections: [List<Card>]) -> [u8] {
  batch_format.bytes_as(:lists, model.book(), collections)
}

// A batch only gets other bytes if it has a collection of more than 1,000 cards that aren't all the
// same. It then has a tag that those versions refuse.
pub fn only_a_large_collection_changes_a_batch(
  model: Model,
  collections: [List<Card>],
) -> List<u8> {
  claim if any cards in collections {
    cards.size > 1000 and any card in cards { card != cards[0] }
  } {
    result.load_le32(0) == "CPB2".bytes.load_le32(0)
  } else {
    result == unseeded_bytes(model, collections)
  }

  batch = model.pack_batch(collections)
  proof batch_format.a_batch_names_its_model(layout_for(collections), model.book(), collections)
  batch
}

// However large its collections are, and in either form.
pub fn an_unseeded_batch_comes_back(
  model: Model,
  batch: [u8],
  collections: [List<Card>],
  max_items: Size,
) -> ProofOnly<Bool> {
  proved require all_fit(collections), batch == unseeded_bytes(model, collections)
  proved require collections.size + card_count(collections) <= max_items

  claim succeeds and result

  proof batch_format.a_batch_reads_back(:lists, model.book(), collections, max_items)
  proof batch_format.both_forms_agree(model.book(), batch, max_items)
  lists = model.unpack_batch(batch, max_items)
  owned = model.unpack_entries_batch(batch, max_items)
  proof_only(lists == each_sorted(collections) and expansion.are_two_forms(lists, owned))
}

// One that's cut, or has bytes added, or has one changed, is refused by every reader.
pub fn a_damaged_unseeded_batch_is_refused(
  model: Model,
  batch: [u8],
  collections: [List<Card>],
  at: Size,
  byte: u8,
  extra: [u8],
  among: Place,
) -> Bool {
  proved require batch == unseeded_bytes(model, collections)

  claim result

  proof batch_format.a_batch_names_its_model(:lists, model.book(), collections)
  is_refused_when_damaged(model, batch, at, byte, extra, among)
}

pub fn an_unseeded_batch_is_refused_for_the_right_reason(
  packer: Model,
  reader: Model,
  batch: [u8],
  collections: [List<Card>],
  max_items: Size,
) {
  spec items = collections.size + card_count(collections)

  proved require batch == unseeded_bytes(packer, collections), items <= 1 << 56

  claim if reader.fingerprint != packer.fingerprint {
    fails :wrong_model(packer.fingerprint)
  } else if items > max_items {
    fails :too_large(max_items)
  }

  proof batch_format.a_batch_names_its_model(:lists, packer.book(), collections)
  proof batch_format.a_batch_states_its_counts(:lists, packer.book(), collections)
  _ = reader.unpack_batch(batch, max_items)
}

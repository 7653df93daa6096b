// The package's rules, as laws about its public calls. Each part in laws/ has one subject, and none
// of them is built into a program.
import ./cardpack { Card, Entry, Model }
import ./format/batch as batch_format { layout_for }
import ./format/envelope
import ./reference/codebook { all_fit, are_shuffles, card_count, chunk, each_sorted }
import ./reference/entry_stack { entry_count }
import ./reference/expansion { all_fit_lists, are_copies_of, item_count }
import ./reference/limits { max_collection_size }
import ./reference/ownership {
  all_totals_fit, each_canonical, is_canonical, own_the_same, total_of,
}

part laws/round_trips, laws/bytes, laws/refusals, laws/gifts

// What the versions before the seed packed any plain lists into.
spec fn unseeded_bytes(model: Model, collections: [List<Card>]) -> [u8] {
  batch_format.bytes_as(:lists, model.book(), collections)
}

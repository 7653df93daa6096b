import ./lane_encoder
import ./samples { FlatModel }

// Leaving them to the general coder would give the same cards, so no comparison would show it.
test "ordinary collections are popped in rounds, from their first card to their last" {
  size = each(1, 24, max_hand_size, max_hand_size + 1)
  model = FlatModel.new()
  tables = model.tables()
  var batches = List.filled(lane_count, List<u8>())
  lane_encoder.pack(tables, samples.pairs_of_collections(lane_count, size), 2, edit batches)

  job = Job {
    tables,
    batches,
    max_items: 1000,
    goal: proof_only(all_lists_in(tables.book(), batches)),
  }

  var decoder = Decoder.new(), output = List.filled(2 * lane_count, List<u32>())
  decoder.attend_to_all(all_lanes, job, edit output)
  expect decoder.busy == all_lanes and decoder.sizes.all(found => found == size)
  for round in 1..=size {
    expect decoder.find_keys(job) == 0
    expect decoder.take_round(job) == if round < size { 0 } else { all_lanes }
  }
}

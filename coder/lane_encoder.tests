import ./samples { FlatModel }

// Leaving them to the general coder would give the same bytes, so no comparison would show it.
test "ordinary collections are pushed in rounds, from their first card to their last" {
  size = each(1, 24, max_hand_size, max_hand_size + 1)
  model = FlatModel.new()
  collections = samples.pairs_of_collections(lane_count, size)
  job = Job { tables: model.tables(), collections, batch_size: 2, size_spans: [] }
  var encoder = Encoder.new(), output = List.filled(lane_count, List<u8>())
  encoder.attend_to_all(all_lanes, job, edit output)
  expect encoder.busy == all_lanes and encoder.counts.all(count => count == size)
  for _ in 1..size { expect encoder.take_round(job) == 0 }
  expect encoder.take_round(job) == all_lanes
}

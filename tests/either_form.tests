// Every batch can be read as plain lists or as entries, whichever it was packed from.
import cardpack { Card, Entry, Model, max_collection_size }
import ./support/memory { within_megabytes }
import ./support/players { copies_in, each_sorted, entries_of, most, ones_and_twos, owned }

test "both forms of a collection come back in both forms" (players: List<List<(u8, u8)>>) {
  collections = players.map(pairs => {
    pairs.map(((card, quantity)) => Entry { card, quantity: quantity % 8 })
  })

  lists = collections.map(copies_in)
  for model in [
    Model.learn_entries(collections.first_items(2)),
    Model.learn(lists.first_items(2)),
  ] {
    for batch in [model.pack_entries_batch(collections), model.pack_batch(lists)] {
      expect model.unpack_entries_batch(batch) == collections.map(owned)
      expect model.unpack_batch(batch) == each_sorted(lists)
    }
  }
}

test "one call reads batches with all three tags, in either form" {
  set_time_limit(120s)
  hoard = ones_and_twos(5000)
  model = Model.learn([hoard])
  batches = [
    model.pack_batch([[2, 1, 2]]),
    model.pack_batch([hoard]),
    model.pack_entries_batch([entries_of([(2, 3), (9, 1)])]),
  ]

  for i, tag in ["CPB1", "CPB2", "CPE1"] { expect batches[i].starts_with(tag) }

  lists: List<List<Card>> = [[1, 2, 2], hoard, [2, 2, 2, 9]]
  entries = [
    entries_of([(1, 1), (2, 2)]),
    entries_of([(1, 5000), (2, 5000)]),
    entries_of([(2, 3), (9, 1)]),
  ]

  times = each(1, 100)
  expect model.unpack(batches.repeat(times)) == lists.repeat(times)
  expect model.unpack_entries(batches.repeat(times)) == entries.repeat(times)
}

test "no collections make no batches, or one empty batch, in either form" {
  model = Model.learn([ones_and_twos(5000)])
  expect model.pack([]) == [] and model.pack_entries([]) == []
  expect model.unpack([]) == [] and model.unpack_entries([]) == []
  for batch in [model.pack_batch([]), model.pack_entries_batch([])] {
    expect batch.size == 34
    for max_items in [0, Size.largest()] {
      expect model.unpack_batch(batch, max_items) == []
      expect model.unpack_entries_batch(batch, max_items) == []
    }
  }
}

test "over 1,000 different cards get a seed as a list and not as entries, and count the same" {
  entries = List.filled_by(1001, card => Entry { card: Card(card), quantity: 1 })
  model = Model.learn_entries([entries])
  batches = [model.pack_entries_batch([entries]), model.pack_batch([copies_in(entries)])]
  expect batches[0].starts_with("CPE1") and batches[1].starts_with("CPB2")
  for batch in batches {
    expect model.unpack_entries_batch(batch, 1002) == [entries]
    expect model.unpack_entries_batch(batch, 1001) fails :too_large(1001)
  }
}

test "max_items counts entries when a batch of entries is read as entries, and otherwise copies" {
  model = Model.learn([])
  batch = model.pack_entries_batch([entries_of([(7, 1_000_000), (9, 1), (9, 1)]), []])
  expect model.unpack_entries_batch(batch, 4) == [entries_of([(7, 1_000_000), (9, 2)]), []]
  expect model.unpack_entries_batch(batch, 3) fails :too_large(3)
  expect model.unpack_batch(batch, 1_000_004) == [List.filled(1_000_000, Card(7)) + [9, 9], []]
  expect model.unpack_batch(batch, 1_000_003) fails :too_large(1_000_003)
  expect model.unpack_batch(batch, 3) fails :too_large(3)

  plain = model.pack_batch([[7, 7, 7]])
  expect model.unpack_entries_batch(plain, 4) == [entries_of([(7, 3)])]
  expect model.unpack_entries_batch(plain, 3) fails :too_large(3)
}

fn read_as_lists_in_1_mb(collections: [List<Entry>], max_items: Size = Size.largest()) {
  model = Model.learn([])
  batch = model.pack_entries_batch(collections)
  _ = within_megabytes(1, () => model.unpack_batch(batch, max_items))
}

test "a collection with more copies than a list may have is refused in little memory" {
  for entries in [entries_of([(0, most), (most, most)]), entries_of([(1, most), (2, 1)])] {
    expect read_as_lists_in_1_mb([entries]) fails :too_large(max_collection_size)
  }
}

test "no quantity is expanded in a batch that's too large, even before the one at fault" {
  (legal, too_long) = (entries_of([(1, most)]), entries_of([(1, most), (2, 1)]))
  expect read_as_lists_in_1_mb([legal, too_long]) fails :too_large(max_collection_size)
  expect read_as_lists_in_1_mb([legal, legal], 5_000_000_000) fails :too_large(5_000_000_000)
  expect read_as_lists_in_1_mb([too_long, legal], 5_000_000_000) fails :too_large(5_000_000_000)
}

test "a tiny batch that would take 41 GB as lists is refused in little memory, given a limit" {
  collections = List.filled(1024, entries_of([(1, 10_000_000)]))
  model = Model.learn_entries(collections)
  batch = model.pack_entries_batch(collections)
  limit = 100_000_000
  expect within_megabytes(1, () => model.unpack_batch(batch, limit)) fails :too_large(limit)
}

// Why the shares' collections, one after another, are those of all the batches.
part of shares

// The first batch of a share, if each has `size` of them.
spec fn share_start(batches: [List<u8>], size: Int, share: Int) -> Int {
  opaque

  claim 0 <= result <= batches.size

  min(max(share * size, 0), batches.size)
}

spec fn are_bounds(bounds: [Int], batches: [List<u8>], share_size: Int) -> Bool {
  share_size > 0
    and bounds.size == batches.size.ceil_div(share_size) + 1
    and bounds[bounds.size - 1] == total_count(batches)
    and (every share in 0..bounds.size {
      bounds[share] == total_count(batches[..share_start(batches, share_size, share)])
    })
    and every share in 1..bounds.size { bounds[share - 1] <= bounds[share] <= total_count(batches) }
}

// The batches of a share are good, and `output` is their collections.
spec fn is_share(
  book: Codebook,
  batches: [List<u8>],
  max_items: Int,
  size: Int,
  output: [List<u32>],
  share: Int,
) -> Bool {
  opaque

  (first, end) = (share_start(batches, size, share), share_start(batches, size, share + 1))
  first <= end
    and all_read_as_lists(book, batches[first..end], max_items)
    and output == all_lists_in(book, batches[first..end])
}

// The same, of its part of the collections of all the batches.
spec fn has_share(
  book: Codebook,
  batches: [List<u8>],
  max_items: Int,
  size: Int,
  all: [List<u32>],
  share: Int,
) -> Bool {
  from = total_count(batches[..share_start(batches, size, share)])
  to = total_count(batches[..share_start(batches, size, share + 1)])
  from <= to <= all.size and is_share(book, batches, max_items, size, all[from..to], share)
}

proof fn shares_join(
  book: Codebook,
  batches: [List<u8>],
  max_items: Int,
  size: Int,
  all: [List<u32>],
  count: Int,
) {
  require count >= 0,
    every share in 0..count { has_share(book, batches, max_items, size, all, share) }
  decreases count

  spec done = batches[..share_start(batches, size, count)]

  claim all_read_as_lists(book, done, max_items)
  claim total_count(done) <= all.size and all[..total_count(done)] == all_lists_in(book, done)

  if count > 0 {
    shares_join(book, batches, max_items, size, all, count - 1)
    (first, end) = (share_start(batches, size, count - 1), share_start(batches, size, count))

    // The last share goes on from where those before it end.
    batch_format.collections_join(book, batches, first, end)
  }
}

// What the calls that unpack have in common, whichever form they return.
part of cardpack

// Unpacks the batches on all cores, and joins their collections.
fn unpack_each<T: Owned + Copy + Equal>(
  batches: [List<u8>],
  unpack_one: pure fn([u8]) -> List<T> fails Refusal,
) -> List<T> fails BadBatch {
  claim if succeeds {
    (every i in 0..batches.size { unpack_one(batches[i]) succeeds })
      and result == batches.flat_map(batch => unpack_one(batch))
  }

  claim if fails bad {
    bad.index < batches.size
      and (every i in 0..bad.index { unpack_one(batches[i]) succeeds })
      and unpack_one(batches[bad.index]) fails bad.reason
  }

  claim never panics
  claim terminates

  outcomes: List<Outcome<List<T>, Refusal>> = parallel.filled_by(batches.size, index => {
    :done(unpack_one(batches[index]) catch reason { return :failed(reason) })
  })

  var collections = List<T>()
  for index, outcome in take outcomes {
    invariant every i in 0..index { unpack_one(batches[i]) succeeds }
    invariant collections == batches[..index].flat_map(batch => unpack_one(batch))

    match take outcome {
      :done(part) => collections.append(part)
      :failed(reason) => fail BadBatch { index, reason }
    }
  }

  collections
}

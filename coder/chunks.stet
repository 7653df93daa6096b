// What's needed to share a list's work among the cores, a chunk at a time.
import ../reference/codebook { chunk }

pub fn chunk_at<T: Equal>(collections: [T], index: Size, batch_size: Size) -> [T] {
  require batch_size > 0, index < collections.size.ceil_div(batch_size)

  claim result == chunk(collections, index, batch_size)
  claim never panics

  collections[index * batch_size..].first_items(batch_size)
}

// A proof can't follow a parallel loop that fails, so a failure comes out of it as a value.
pub type Outcome<T: Owned, E: Owned> = done(T) | failed(E)

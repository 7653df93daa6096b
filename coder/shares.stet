// Shares many batches of plain lists among the cores. Each core packs or unpacks its share of them
// in lanes.
import parallel
import ./distribution { Distribution }
import ./lane_decoder
import ./lane_encoder
import ./lane_set { lane_count }
import ./tables { Tables }
import ../format/batch as batch_format { all_lists_in, all_read_as_lists, bytes_for, total_count }
import ../reference/codebook { Codebook, chunk }

part proofs/shares

// With fewer batches than this, sharing them among the cores does more good than filling lanes.
pub const min_batches_for_lanes = 4 * lane_count

// One unknown card takes its whole collection out of the lanes, so they're a loss if that's common.
const max_chance_of_unknown = 0.02

pub fn suit_lanes(cards: Distribution, batch_count: Size) -> Bool {
  batch_count >= min_batches_for_lanes and cards.chance_of_unknown() <= max_chance_of_unknown
}

// Some lanes are idle at the end of a share, so the shares are few and large.
fn batches_per_share(batch_count: Size) -> Size {
  claim lane_count <= result <= 16 * lane_count

  batch_count.ceil_div(16).clamp(lane_count, 16 * lane_count)
}

pub fn pack(tables: Tables, collections: [List<u32>], batch_size: Size) -> List<List<u8>> {
  require batch_size > 0

  claim result.size == collections.size.ceil_div(batch_size)
  claim every i in 0..result.size {
    result[i] == bytes_for(tables.book(), chunk(collections, i, batch_size))
  }

  var batches = List.filled(collections.size.ceil_div(batch_size), List<u8>())
  batches.parallel_chunks(batches_per_share(batches.size), (first, edit output) => {
    invariant every i in 0..min(first, batches.size) {
      batches[i] == bytes_for(tables.book(), chunk(collections, i, batch_size))
    }

    pack_share(tables, collections, batch_size, first, edit output)
  })

  batches
}

// Fills `output` with the batches from number `first` on.
fn pack_share(
  tables: Tables,
  collections: [List<u32>],
  batch_size: Size,
  first: Size,
  edit output: [List<u8>],
) {
  proved require batch_size > 0, output.size > 0
  proved require first + output.size <= collections.size.ceil_div(batch_size)

  claim every i in 0..output.size {
    output[i] == bytes_for(tables.book(), chunk(collections, first + i, batch_size))
  }

  claim never panics except [batch_format.too_many_cards]
  claim terminates

  proof codebook.chunks_of_a_share(collections, batch_size, first, output.size)
  share = collections[first * batch_size..].first_items(output.size * batch_size)
  lane_encoder.pack(tables, share, batch_size, edit output)
}

// Returns the batches' collections, or none if a batch is refused or doesn't suit the lanes.
pub fn unpack(tables: Tables, batches: [List<u8>], max_items: Size) -> List<List<u32>>? {
  claim if result is some(all) {
    all_read_as_lists(tables.book(), batches, max_items)
      and all == all_lists_in(tables.book(), batches)
  }

  claim never panics
  claim terminates

  // Each collection goes straight to its place in the answer.
  share_size = batches_per_share(batches.size)
  bounds = try share_bounds(tables.fingerprint, batches, share_size, max_items)
  var collections = parallel.filled_by(bounds[bounds.size - 1], _ => List<u32>())
  worked = unpack_shares(tables, batches, max_items, share_size, bounds, edit collections)
  if worked.has(false) { return none }
  proof shares_join(tables.book(), batches, max_items, share_size, collections, worked.size)
  collections
}

// Returns whether each share was unpacked.
fn unpack_shares(
  tables: Tables,
  batches: [List<u8>],
  max_items: Size,
  share_size: Size,
  bounds: [Int],
  edit collections: [List<u32>],
) -> List<Bool> {
  proved require are_bounds(bounds, batches, share_size), collections.size == total_count(batches)

  claim result.size == bounds.size - 1
  claim every share in 0..result.size {
    not result[share]
      or has_share(tables.book(), batches, max_items, share_size, collections, share)
  }

  claim never panics
  claim terminates

  parallel.map_parts(edit collections, bounds, (share, edit output) => {
    unpack_share(tables, batches, max_items, share_size, share, edit output)
  })
}

fn unpack_share(
  tables: Tables,
  batches: [List<u8>],
  max_items: Size,
  share_size: Size,
  share: Size,
  edit output: [List<u32>],
) -> Bool {
  spec first = share_start(batches, share_size, share)
  spec end = share_start(batches, share_size, share + 1)

  proved require share_size > 0, share < batches.size.ceil_div(share_size)
  proved require output.size == total_count(batches[..end]) - total_count(batches[..first])

  claim if result {
    is_share(tables.book(), batches, max_items, share_size, output, share)
  }

  claim never panics
  claim terminates

  own = batches[share * share_size..].first_items(share_size)
  lane_decoder.unpack(tables, own, max_items, edit output) catch _ { return false }
  true
}

// Returns where each share's collections start, and where the last one's end.
fn share_bounds(
  fingerprint: u64,
  batches: [List<u8>],
  share_size: Size,
  max_items: Size,
) -> List<Int>? {
  require 0 < share_size <= 1 << 16

  claim if result is some(bounds) { are_bounds(bounds, batches, share_size) }
  claim never panics
  claim terminates

  counts = parallel.filled_by(batches.size, i => room_for(fingerprint, batches[i], max_items))
  var starts: List<Size> = [0]
  for i, count in counts {
    invariant starts.size == i + 1 and every k in 0..=i { starts[k] == total_count(batches[..k]) }

    starts.push(try Size.of(starts[i] + try count))
  }

  List.filled_by(
    batches.size.ceil_div(share_size) + 1,
    share => Int(starts[min(share * share_size, batches.size)]),
  )
}

// A batch of the default size can be tiny, if its collections are empty. So this many are never out
// of proportion.
const ordinary_collection_count = 1024

// Returns how many collections to set memory aside for, before a batch is decoded. It's none if the
// batch can already be refused, or if its count is out of proportion to it, as a forged one may be.
// It's also none for a batch of entries, which the lanes can't read.
fn room_for(fingerprint: u64, batch: [u8], max_items: Size) -> Size? {
  claim if result is some(count) { count == batch_format.stated_count(batch) }

  // This comes first, to save a pass over the batch for its checksum.
  if batch_format.read_layout(batch) is :entries { return none }
  (header, _) = batch_format.open_header(batch, fingerprint, max_items) catch _ { return none }
  if header.collection_count > max(batch.size, ordinary_collection_count) { return none }
  header.collection_count
}

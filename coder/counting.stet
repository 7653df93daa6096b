// Counts what a model is learned from. The sample is cut into parts, and each core counts a part.
import parallel
import ./cache
import ./census { Census }
import ./chunks { Outcome, chunk_at }
import ./distribution { are_positive }
import ./totals { TooManyCopies, is_verdict_on }
import ../format/batch
import ../format/limits { max_collection_size }
import ../reference/ownership { Entry, all_totals_fit }

// How often each card, each size of collection and each quantity turned up.
pub type Counts {
  pub readonly cards: Map<u32, Int> = Map(),
  pub readonly sizes: Map<u32, Int> = Map(),
  pub readonly quantities: Map<u32, Int> = Map(),
}
  claim are_positive(@cards) and are_positive(@sizes) and are_positive(@quantities)

// The same, for one part.
type PartCounts { cards: Census, sizes: Census, quantities: Census }

fn Counts.add(edit self, part: PartCounts) {
  part.cards.add_to(edit @cards)
  part.sizes.add_to(edit @sizes)
  part.quantities.add_to(edit @quantities)
}

// Each part needs tables of its own, so the parts are few and large.
const max_part_count = 16
pub const min_part_size = 20_000

fn part_size_for(sample_size: Size) -> Size {
  max(sample_size.ceil_div(max_part_count), min_part_size)
}

// A card counts once for each copy, and there are no quantities.
pub fn count_lists(sample: [List<u32>]) -> Counts {
  parts = parallel.map(sample.chunks(part_size_for(sample.size)).list(), count_part_of_lists)
  var counts = Counts {}
  for part in parts { counts.add(part) }
  counts
}

// How many collections ahead of the one in hand to fetch from memory.
const prefetch_distance = 16

simd fn count_part_of_lists(collections: [List<u32>]) -> PartCounts {
  // This is only a guess at how many different cards there are, to size the tables by.
  var expected: Size = 0
  for collection in collections.first_items(min_part_size) { expected += batch.size_of(collection) }

  var cards = Census.new(expected), sizes = Census.new(expected.isqrt())
  for i, collection in collections {
    if collections.get(i + prefetch_distance) is some(later) { cache.prefetch_cards(later) }

    // The list's own pointer is fetched earlier still, since it's needed to fetch the cards.
    collections.prefetch(i + 4 * prefetch_distance)
    sizes.add_all([batch.size_of(collection)])
    cards.add_all(collection)
  }

  PartCounts { cards, sizes, quantities: Census.new(0) }
}

// A card counts once for each player who owns it, and a size is a number of different cards.
pub fn count_entries(sample: [List<Entry>]) -> Counts fails TooManyCopies {
  claim succeeds == all_totals_fit(sample)
  claim if fails excess { excess.is_first_in(sample, 0) }

  part_size = part_size_for(sample.size)
  outcomes = parallel.filled_by(
    sample.size.ceil_div(part_size),
    index => count_part_of_entries(sample, index, part_size),
  )

  var counts = Counts {}
  for index, outcome in outcomes {
    // This is why the first part to fail has the first excess of all.
    invariant totals.all_fit_before(sample, index * part_size)

    proof totals.one_more_chunk(sample, index, part_size)
    match outcome {
      :done(part) => counts.add(part)
      :failed(excess) => fail excess
    }
  }

  counts
}

// Counts part number `index` of a sample.
fn count_part_of_entries(
  sample: [List<Entry>],
  index: Size,
  part_size: Size,
) -> Outcome<PartCounts, TooManyCopies> {
  proved require part_size > 0, index < sample.size.ceil_div(part_size)

  claim is_verdict_on(result, sample, index, part_size)

  collections = chunk_at(sample, index, part_size)

  // This too is only a guess.
  var expected: Size = 0
  for entries in collections.first_items(min_part_size) {
    expected += min(entries.size, max_collection_size)
  }

  var cards = Census.new(expected), quantities = Census.new(expected)
  var sizes = Census.new(expected.isqrt())
  for i, entries in collections {
    owned = totals.add_up(entries, index * part_size + i) catch excess { return :failed(excess) }
    owned_cards = totals.cards_of(owned)
    sizes.add_all([batch.size_of(owned_cards)])
    cards.add_all(owned_cards)
    quantities.add_all(owned.map(entry => entry.quantity))
  }

  :done(PartCounts { cards, sizes, quantities })
}

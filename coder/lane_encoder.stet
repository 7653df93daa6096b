// Packs many batches at once on one core, with a batch in each lane.
//
// In each round, every lane draws one card and pushes it. Between rounds, the few lanes that need
// it get attention of their own, such as to start a collection or a batch. At anything unusual,
// such as an unknown card or the bottom of a stack, multiset.push finishes that lane's collection.
import cpu/simd
import cpu/simd512
import sorted/numbers
import ./ans { Stack }
import ./catalog { Catalog, Key }
import ./distribution { Distribution, Span }
import ./hand { Hand, max_hand_size, max_rows, row_size }
import ./key_tree { KeyTree, max_tree_size }
import ./lanes { Chosen, Lanes, Numbers }
import ./lane_set {
  Lane, LaneSet, all_lanes, except, has, lane_count, lanes_where, members, with_lane, without_lane,
}
import ./lane_math { Word }
import ./multiset
import ./tables { Tables }

// The finished stack of batch number `index`, and what it holds.
pub data Packed { index: Size, collection_count: Size, card_count: Size, stack: Stack }

// A round costs the same however many lanes are busy. With fewer than this, it's quicker to finish
// their batches one at a time.
const min_busy_lanes = lane_count / 8

// A batch has the collections from `start` to `end`. The last is pushed first, and those from
// `next` on have been started.
type Progress { start: Size = 0, next: Size = 0, end: Size = 0, card_count: Size = 0 }

type Encoder {
  hands: [Hand; lane_count],
  stacks: Lanes,
  // How many cards each lane has yet to draw, and the position of the next one among them.
  counts: Numbers,
  positions: Numbers,
  chosen: Chosen,
  progress: [Progress; lane_count],
  // The lanes in `large` use these in place of their hands.
  trees: List<KeyTree>,
  large: LaneSet,
  busy: LaneSet,
  // The spans of the smaller sizes, which are quicker to find here than in their distribution.
  size_spans: List<Span>,
}

// Passes each batch to `finish`, in no particular order.
pub simd fn pack(tables: Tables, collections: [List<u32>], batch_size: Size, finish: fn(Packed)) {
  require batch_size > 0

  simd512.enable()
  zeros = [Word(0); lane_count]
  var encoder = Encoder {
    hands: [Hand.new(); lane_count],
    stacks: Lanes.new(:growing),
    counts: zeros,
    positions: zeros,
    chosen: Chosen { which: zeros, copies: zeros, starts: zeros, slot_counts: zeros },
    progress: [Progress {}; lane_count],
    trees: List.filled(lane_count, KeyTree.new(0)),
    large: 0,
    busy: 0,
    size_spans: List.filled_by(max_hand_size, size => tables.sizes.span_of(u32(size))),
  }

  // These lanes have come to the end of a collection, or can go no further with it.
  var stopped = all_lanes, assigned: Size = 0
  loop {
    for lane in members(stopped) {
      if has(encoder.busy, lane) { encoder.finish_collection(lane, tables, collections) }

      while not encoder.start_collection(lane, tables, collections) {
        if has(encoder.busy, lane) { finish(encoder.end_batch(lane, batch_size)) }
        if assigned == collections.size {
          encoder.rest(lane)
          break
        }

        end = assigned + min(batch_size, collections.size - assigned)
        encoder.start_batch(lane, assigned, end)
        assigned = end
      }
    }

    // A sort is a long chain of steps, so it helps to have several in a row, which can overlap.
    for lane in members(stopped & encoder.busy & ~encoder.large) {
      encoder.hands[lane].sort(Int(encoder.counts[lane]))
    }

    if encoder.busy.count_ones() < min_busy_lanes { break }
    encoder.stacks.pop_positions(encoder.counts, edit encoder.positions)
    encoder.draw_cards(tables.catalog)
    encoder.stacks.push_cards(encoder.chosen)
    stopped = lanes_where(lane => encoder.counts[lane] == 0)
    for lane in members(lanes_where(lane => not encoder.stacks.is_ready(lane))) {
      if not has(encoder.busy, lane) or not encoder.stacks.make_ready(lane) {
        stopped = with_lane(stopped, lane)
      }
    }
  }

  for lane in members(encoder.busy) {
    encoder.finish_batch(lane, tables, collections)
    finish(encoder.end_batch(lane, batch_size))
  }
}

fn Encoder.start_batch(edit self, lane: Lane, start: Size, end: Size) {
  @progress[lane] = Progress { start, next: end, end }
  @stacks.put(lane, Stack.new())
  @busy = with_lane(@busy, lane)
}

fn Encoder.end_batch(edit self, lane: Lane, batch_size: Size) -> Packed {
  Progress { start, end, card_count, .. } = @progress[lane]
  @busy = without_lane(@busy, lane)
  Packed {
    index: start / batch_size,
    collection_count: end - start,
    card_count,
    stack: @stacks.remove(lane),
  }
}

const made_up_hand = Hand.of_copies(0, row_size)

// Gives a lane that has no work a made-up collection, which is thrown away.
fn Encoder.rest(edit self, lane: Lane) {
  @stacks.put_dummy(lane)
  @hands[lane] = made_up_hand
  @counts[lane] = row_size
}

// Moves on to the next collection that the lane can take part in rounds with. Returns false if its
// batch has no more.
inline fn Encoder.start_collection(
  edit self,
  lane: Lane,
  tables: Tables,
  collections: [List<u32>],
) -> Bool {
  while @progress[lane].next > @progress[lane].start {
    cards = collections[@take_next(lane, collections)]
    if not cards.is_empty() {
      if @stacks.make_ready(lane) and @deal(lane, cards, tables.catalog) {
        @counts[lane] = u32(cards.size)
        return true
      }

      @push_slowly(lane, tables.cards, cards)
    }

    @push_size(lane, tables.sizes, u32(cards.size))
  }

  false
}

// Returns the index of the lane's next collection.
inline fn Encoder.take_next(edit self, lane: Lane, collections: [List<u32>]) -> Size {
  index = @progress[lane].next - 1
  @progress[lane].next = index
  @progress[lane].card_count += collections[index].size

  // The processor can't follow this many streams by itself.
  collections.prefetch(index - 4)
  if collections.get(index - 1) is some(later) {
    later.prefetch(0)
    later.prefetch(16)
    later.prefetch(32)
    later.prefetch(later.size - 1)
  }

  index
}

// Returns false if there are too many cards for a lane, or one is unknown.
inline fn Encoder.deal(edit self, lane: Lane, cards: [u32], catalog: Catalog) -> Bool {
  if cards.size <= max_hand_size { return @hands[lane].deal(cards, catalog) }
  cards.size <= max_tree_size and @deal_large(lane, cards, catalog)
}

simd fn Encoder.deal_large(edit self, lane: Lane, cards: [u32], catalog: Catalog) -> Bool {
  simd512.enable()
  var tree = KeyTree.new(catalog.cards.size)
  for card in cards { _ = tree.add(catalog.key_of(card) else return false) }
  @trees[lane] = tree
  @large = with_lane(@large, lane)
  true
}

inline fn Encoder.finish_collection(
  edit self,
  lane: Lane,
  tables: Tables,
  collections: [List<u32>],
) {
  if @counts[lane] > 0 or has(@large, lane) { @push_undrawn(lane, tables) }
  @push_size(lane, tables.sizes, u32(collections[@progress[lane].next].size))
}

// Pushes any cards that are left, and empties the lane's hand or tree.
fn Encoder.push_undrawn(edit self, lane: Lane, tables: Tables) {
  count = Int(@counts[lane])
  cards = if not has(@large, lane) {
    @hands[lane].take_cards(count, tables.catalog.cards)
  } else {
    var tree = replace(edit @trees[lane], KeyTree.new(0))
    List.filled_by(count, _ => tables.catalog.cards[tree.draw(0).key])
  }

  @large = without_lane(@large, lane)
  @push_slowly(lane, tables.cards, cards)
}

fn Encoder.push_slowly(edit self, lane: Lane, popularity: Distribution, cards: [u32]) {
  var sorted_cards = copy cards
  numbers.sort_u32s(edit sorted_cards)
  @stacks.with_stack(lane, (edit stack) => multiset.push(edit stack, popularity, sorted_cards))
}

inline fn Encoder.push_size(edit self, lane: Lane, sizes: Distribution, size: u32) {
  span = @size_spans.get(size) else sizes.span_of(size)
  if span.size > 0 and @stacks.is_ready(lane) {
    @stacks.push_span(lane, span)
  } else {
    @stacks.with_stack(lane, (edit stack) => sizes.push_span(edit stack, span))
  }
}

// Does the rest of a lane's batch by itself.
fn Encoder.finish_batch(edit self, lane: Lane, tables: Tables, collections: [List<u32>]) {
  @finish_collection(lane, tables, collections)
  while @progress[lane].next > @progress[lane].start {
    cards = collections[@take_next(lane, collections)]
    @push_slowly(lane, tables.cards, cards)
    @push_size(lane, tables.sizes, u32(cards.size))
  }
}

// Removes the card at each lane's position from its collection, and looks it up.
simd fn Encoder.draw_cards(edit self, catalog: Catalog) {
  simd512.enable()
  simd.enable_gathers()

  // It takes less time to do this for every lane than to leave out the large ones, whose hands are
  // empty.
  var positions = [u16(0); lane_count]
  var counts = [u16(0); lane_count]
  var in_hand = [u16(0); lane_count]
  for lane in 0..lane_count { positions[lane] = u16(@positions[lane]) }
  for lane in 0..lane_count { counts[lane] = u16(@counts[lane]) }
  for lane in 0..lane_count { in_hand[lane] = min(positions[lane], max_hand_size - 1) }
  var keys = [Key(0); lane_count], lower = [u16(0); lane_count], copies = [u16(0); lane_count]
  for lane in 0..lane_count {
    key = @hands[lane].key_at(in_hand[lane])
    rank = @hands[lane].remove_from_row(0, key)
    (keys[lane], lower[lane], copies[lane]) = (key, rank.lower, rank.same)
  }

  // Most hands have only one row, so the rest are left to a loop of their own.
  for row in 1..max_rows {
    for lane in members(lanes_where(lane => counts[lane] > u16(row * row_size)) & ~@large) {
      rank = @hands[lane].remove_from_row(row, keys[lane])
      lower[lane] += rank.lower
      copies[lane] += rank.same
    }
  }

  for lane in members(@large) {
    drawn = @trees[lane].draw(positions[lane])
    (keys[lane], lower[lane], copies[lane]) =
      (drawn.key, positions[lane] - drawn.which, drawn.copies)
  }

  var wide_keys = [u32(0); lane_count], which = [u16(0); lane_count]
  for lane in 0..lane_count { wide_keys[lane] = keys[lane] }
  (starts, slot_counts) = catalog.slots_of(wide_keys)
  for lane in 0..lane_count { which[lane] = positions[lane] - lower[lane] }
  for lane in 0..lane_count { @chosen.which[lane] = which[lane] }
  for lane in 0..lane_count { @chosen.copies[lane] = copies[lane] }
  for lane in 0..lane_count { @chosen.starts[lane] = starts[lane] }
  for lane in 0..lane_count { @chosen.slot_counts[lane] = slot_counts[lane] }
  for lane in 0..lane_count { @counts[lane] -= 1 }
}

// The lanes of the processor's vectors, and sets of them.
import masks

pub const lane_count = 64

pub type Lane = Int where 0 <= it < lane_count

// A bit for each lane.
pub type LaneSet = u64

pub const all_lanes = LaneSet.max_value()

pub inline fn has(lanes: LaneSet, lane: Lane) -> Bool { (lanes >> lane) & 1 == 1 }

pub inline fn lanes_where(holds: fn(Lane) -> Bool) -> LaneSet { masks.bitmask_x64(holds) }

pub inline fn with_lane(lanes: LaneSet, lane: Lane) -> LaneSet {
  claim every other in 0..lane_count {
    has(result, other) == (other == lane or has(lanes, other))
  } by bits

  lanes | (LaneSet(1) << lane)
}

pub inline fn without_lane(lanes: LaneSet, lane: Lane) -> LaneSet {
  claim every other in 0..lane_count {
    has(result, other) == (other != lane and has(lanes, other))
  } by bits

  lanes & ~(LaneSet(1) << lane)
}

// The lanes that are in `lanes` and not in `others`.
pub inline fn except(lanes: LaneSet, others: LaneSet) -> LaneSet {
  claim every lane in 0..lane_count {
    has(result, lane) == (has(lanes, lane) and not has(others, lane))
  } by bits

  lanes & ~others
}

// The lanes of a set, for a `for` loop.
pub type Members { pub readonly left: LaneSet }

pub inline fn members(lanes: LaneSet) -> Members { Members { left: lanes } }

pub Members is Iterator {
  inline fn next(edit self) -> Lane? {
    claim if result is some(lane) {
      @left < old @left and has(old @left, lane) and every other in 0..lane_count {
        has(@left, other) == (other != lane and has(old @left, other))
      }
    } else {
      @left == 0 and old @left == 0
    }

    claim never panics

    if @left == 0 { return none }
    proof lowest_lane(@left)
    lane = Lane(@left.trailing_zeros())
    @left &= @left - 1
    lane
  }
}

pub proof fn lowest_lane(lanes: LaneSet) {
  require lanes != 0

  spec lane = lanes.trailing_zeros()

  claim lane < lane_count and has(lanes, lane) by bits
  claim lanes & (lanes - 1) < lanes by bits
  claim every other in 0..lane_count {
    has(lanes & (lanes - 1), other) == (other != lane and has(lanes, other))
  } by bits
}

pub proof fn none_and_all() {
  claim every lane in 0..lane_count { not has(0, lane) and has(all_lanes, lane) } by bits
}

pub proof fn a_small_set_lacks_a_lane(lanes: LaneSet) {
  claim lanes.count_ones() == lane_count
    or any lane in 0..lane_count { not has(lanes, lane) } by bits
}

// The lanes have less work in all if one has less, and none has more.
pub proof fn total_falls(before: [Int], after: [Int], lane: Int) {
  require before.size == after.size, every k in 0..after.size { 0 <= after[k] <= before[k] }
  require 0 <= lane < after.size, after[lane] < before[lane]
  decreases after.size

  claim 0 <= after.sum() < before.sum()

  last = after.size - 1
  if lane < last { total_falls(before[..last], after[..last], lane) }
}

// A row has a 16-bit number in each of 64 lanes. In a `simd fn`, each of these functions is a few
// vector instructions.
import masks

pub const lane_count = 64

pub type Lane = masks.Lane64
pub type LaneCount = Int where 0 <= it <= lane_count
pub type Row = [u16; lane_count]

// A set of lanes, with a bit for each.
pub type Lanes = u64

// Says that a row has start + step * lane in these lanes. Most addresses in a loop are like that,
// and knowing it is much quicker than finding it out from the row.
pub data Line { lanes: Lanes = 0, start: u16 = 0, step: u16 = 0 }

pub inline fn Line.covers(self, lanes: Lanes) -> Bool {
  claim if result {
    every lane in 0..lane_count { has_bit(@lanes, lane) or not has_bit(lanes, lane) }
  }

  lanes & ~@lanes == 0
}

pub inline fn Line.at(self, lane: Lane) -> u16 { @start +% (@step *% u16(lane)) }

pub spec fn Line.value(self, lane: Lane) -> u16 { along(@start, @step, lane) }

pub spec fn along(start: u16, step: u16, lane: Lane) -> u16 {
  opaque
  start +% (step *% u16(lane))
}

pub spec fn Line.describes(self, row: Row) -> Bool {
  every lane in 0..lane_count { not has_bit(@lanes, lane) or row[lane] == @value(lane) }
}

pub spec fn matches_outside(row: Row, other: Row, lanes: Lanes) -> Bool {
  every lane in 0..lane_count { has_bit(lanes, lane) or row[lane] == other[lane] }
}

// The sum of the first lanes, of those that are chosen.
pub spec fn sum_of(row: Row, chosen: Lanes, count: LaneCount) -> Int {
  claim 0 <= result <= count * 0xffff

  if count == 0 { return 0 }
  sum_of(row, chosen, count - 1) + if has_bit(chosen, count - 1) { Int(row[count - 1]) } else { 0 }
}

// The line through the first of these lanes and the one after it.
pub inline fn Line.fitted(row: Row, lanes: Lanes) -> Line {
  proved require lanes != 0

  claim result.describes(row)

  first = first_lane(lanes)
  step = row[min(first + 1, lane_count - 1)] -% row[first]
  start = row[first] -% (step *% u16(first))
  expected = ramp(start, step)
  Line { lanes: lanes_where(lane => row[lane] == expected[lane]), start, step }
}

pub inline fn row_of(value: fn(Lane) -> u16) -> Row {
  var row = [u16(0); lane_count]
  for lane in 0..lane_count { row[lane] = value(lane) }
  row
}

pub inline fn ramp(start: u16, step: u16) -> Row {
  claim every lane in 0..lane_count { result[lane] == along(start, step, lane) }

  row_of(lane => start +% (u16(lane) *% step))
}

pub inline fn lanes_where(is_in: fn(Lane) -> Bool) -> Lanes { masks.bitmask_x64(is_in) }

// Takes `chosen` in these lanes, and `other` in the rest.
pub inline fn blend(lanes: Lanes, chosen: Row, other: Row) -> Row {
  claim every lane in 0..lane_count {
    result[lane] == if has_bit(lanes, lane) { chosen[lane] } else { other[lane] }
  }

  row_of(lane => if has_lane(lanes, lane) { chosen[lane] } else { other[lane] })
}

pub inline fn merge(edit row: Row, lanes: Lanes, chosen: Row) {
  claim every lane in 0..lane_count {
    row[lane] == if has_bit(lanes, lane) { chosen[lane] } else { (old row)[lane] }
  }

  for lane in 0..lane_count {
    row[lane] = if has_lane(lanes, lane) { chosen[lane] } else { row[lane] }
  }
}

pub inline fn lowest(row: Row, lanes: Lanes) -> u16 {
  claim every lane in 0..lane_count { not has_bit(lanes, lane) or result <= row[lane] }

  var least = u16(0xffff)
  for value in blend(lanes, row, [0xffff; lane_count]) { least = min(least, value) }
  least
}

pub inline fn highest(row: Row, lanes: Lanes) -> u16 {
  claim every lane in 0..lane_count { not has_bit(lanes, lane) or result >= row[lane] }

  var most = u16(0)
  for value in blend(lanes, row, [0; lane_count]) { most = max(most, value) }
  most
}

pub inline fn total(row: Row, lanes: Lanes) -> u32 {
  claim result == sum_of(row, lanes, lane_count)

  var sum = u32(0)
  for value in blend(lanes, row, [0; lane_count]) { sum = sum +% u32(value) }

  sum
}

pub inline fn has_lane(lanes: Lanes, lane: Lane) -> Bool { (lanes >> lane) & 1 != 0 }

pub inline fn first_lanes(count: LaneCount) -> Lanes {
  claim every lane in 0..lane_count { has_bit(result, lane) == (lane < count) }

  if count == lane_count { ~u64(0) } else { (u64(1) << count) - 1 }
}

pub inline fn first_lane(lanes: Lanes) -> Lane {
  require lanes != 0
  claim has_bit(lanes, result) and every lane in 0..result { not has_bit(lanes, lane) }

  lanes.trailing_zeros()
}

pub inline fn last_lane(lanes: Lanes) -> Lane {
  require lanes != 0
  claim has_bit(lanes, result) and every lane in result + 1..lane_count { not has_bit(lanes, lane) }

  lane_count - 1 - lanes.leading_zeros()
}

// `visit` also gets the lane after the last one that it was given, for its invariant to use.
pub inline fn each_lane(lanes: Lanes, visit: fn(Lane, Int)) {
  var left = lanes, done: LaneCount = 0
  while left != 0 {
    invariant every lane in 0..lane_count {
      has_bit(left, lane) == (lane >= done and has_bit(lanes, lane))
    }

    visit(first_lane(left), done)
    done = first_lane(left) + 1
    left = masks.clear_first_set_bit(left)
  }
}

// A row has a 16-bit number in each of 64 lanes. In a `simd fn`, each of these functions is a few
// vector instructions.
import masks

pub const lane_count = 64

pub type Lane = masks.Lane64
pub type LaneCount = Int where 0 <= it <= lane_count
pub type Row = [u16; lane_count]

// A set of lanes, with a bit for each.
pub type Lanes = u64

// Says that a row has start + step * lane in these lanes. Most addresses in a loop are like that,
// and knowing it is much quicker than finding it out from the row.
pub data Line { lanes: Lanes = 0, start: u16 = 0, step: u16 = 0 }

pub inline fn Line.covers(self, lanes: Lanes) -> Bool { lanes & ~@lanes == 0 }

pub inline fn Line.at(self, lane: Lane) -> u16 { @start +% (@step *% u16(lane)) }

// The line through the first of these lanes and the one after it.
pub inline fn Line.fitted(row: Row, lanes: Lanes) -> Line {
  first = first_lane(lanes)
  step = row[min(first + 1, lane_count - 1)] -% row[first]
  start = row[first] -% (step *% u16(first))
  expected = ramp(start, step)
  Line { lanes: lanes_where(lane => row[lane] == expected[lane]), start, step }
}

pub inline fn row_of(value: fn(Lane) -> u16) -> Row {
  var row = [u16(0); lane_count]
  for lane in 0..lane_count { row[lane] = value(lane) }
  row
}

pub inline fn ramp(start: u16, step: u16) -> Row { row_of(lane => start +% (u16(lane) *% step)) }

pub inline fn lanes_where(is_in: fn(Lane) -> Bool) -> Lanes { masks.bitmask_x64(is_in) }

// Takes `chosen` in these lanes, and `other` in the rest.
pub inline fn blend(lanes: Lanes, chosen: Row, other: Row) -> Row {
  row_of(lane => if has_lane(lanes, lane) { chosen[lane] } else { other[lane] })
}

pub inline fn merge(edit row: Row, lanes: Lanes, chosen: Row) {
  for lane in 0..lane_count {
    row[lane] = if has_lane(lanes, lane) { chosen[lane] } else { row[lane] }
  }
}

pub inline fn lowest(row: Row, lanes: Lanes) -> u16 {
  var least = u16(0xffff)
  for value in blend(lanes, row, [0xffff; lane_count]) { least = min(least, value) }
  least
}

pub inline fn highest(row: Row, lanes: Lanes) -> u16 {
  var most = u16(0)
  for value in blend(lanes, row, [0; lane_count]) { most = max(most, value) }
  most
}

pub inline fn total(row: Row, lanes: Lanes) -> u32 {
  var sum = u32(0)
  for value in blend(lanes, row, [0; lane_count]) { sum = sum +% u32(value) }
  sum
}

pub inline fn has_lane(lanes: Lanes, lane: Lane) -> Bool { (lanes >> lane) & 1 != 0 }

pub inline fn first_lanes(count: LaneCount) -> Lanes {
  if count == lane_count { ~u64(0) } else { (u64(1) << count) - 1 }
}

pub inline fn first_lane(lanes: Lanes) -> Lane {
  require lanes != 0

  lanes.trailing_zeros()
}

pub inline fn last_lane(lanes: Lanes) -> Lane {
  require lanes != 0

  lane_count - 1 - lanes.leading_zeros()
}

pub inline fn each_lane(lanes: Lanes, visit: fn(Lane)) {
  var left = lanes
  while left != 0 {
    visit(first_lane(left))
    left = masks.clear_first_set_bit(left)
  }
}

// Takes a square's samples 16 at a time, in 32-bit fixed point. Those that it can't be sure of at
// that precision are left missing.
import masks
import cpu/simd
import cpu/simd512
import ./fixed
import ./mirrors { Mirrors, Rounds, max_rounds }
import ./motif { Motif, MotifCount, Motifs, max_motifs, max_side }
import ./patch { Patch, Slope }
import ./samples { Mask, Samples, Spread, spread }

// A square's depths are scaled to start with this many bits, and their coefficients have a few
// more.
const depth_bits = 26
const extra_bits = 4

// A sample whose errors have grown more than this is seldom sure.
const max_lane_magnification = 1 << 14

const max_coefficient = 1 << (depth_bits + extra_bits)
const max_lane_depth = 6 << depth_bits

type Coefficient = i32 where -max_coefficient <= it <= max_coefficient
type LaneDepth = i32 where -max_lane_depth <= it <= max_lane_depth
type LaneTerm = i32 where -max_lane_depth / 2 <= it <= max_lane_depth / 2

const max_pixels = max_side * max_side

type Start = u32 where it <= max_motifs * max_pixels

// What the lanes need of the motifs and a triangle, in the forms that they use.
pub type Lanes {
  // Each motif's spread colors, from its bottom row up, and then a 0 for a missing sample.
  pub readonly colors: List<Spread>,
  count: MotifCount,
  // For each motif, these are where its colors start, and its size.
  pub readonly starts: [Start; max_motifs],
  widths: [F32; max_motifs],
  heights: [F32; max_motifs],
  // A sample is sure if it's within this much of the middle of a motif's pixel, with its error.
  sure_within: F32,
  side_share: F32,
  // These have 31 bits after the point.
  spoke_to_axis: u32,
  spoke_to_side: u32,
  magnification: [F32; max_rounds + 1],
  useful_rounds: Rounds,
} where 1 <= colors.size <= max_motifs * max_pixels + 1

pub spec fn Lanes.has_room_for(self, motifs: Motifs) -> Bool {
  every i in 0..motifs.size { @starts[i] + motifs[i].pixels.size < @colors.size }
}

fn add_colors(motif: Motif, edit colors: List<Spread>) {
  require colors.size <= max_motifs * max_pixels
  claim colors.size == old colors.size + motif.pixels.size

  start = colors.size
  colors.grow_by(motif.pixels.size, 0)
  for up in 0..motif.height {
    for right in 0..motif.width {
      colors[start + up * motif.width + right] = spread(motif.pixel(right, up))
    }
  }
}

pub fn Lanes.new(mirrors: Mirrors, motifs: Motifs) -> Lanes {
  claim result.has_room_for(motifs)

  var colors = List<Spread>(), starts: [Start; max_motifs] = [0; max_motifs], longest_side = 1
  var widths = [F32(0); max_motifs], heights = [F32(0); max_motifs]
  for i, motif in motifs {
    (starts[i], widths[i], heights[i]) = (Start(colors.size), F32(motif.width), F32(motif.height))
    longest_side = max(longest_side, max(motif.width, motif.height))
    add_colors(motif, edit colors)
  }

  colors.push(0)

  var magnification = [F32(0); max_rounds + 1]
  for rounds in 0..=max_rounds { magnification[rounds] = F32(mirrors.magnification[rounds]) }
  Lanes {
    colors,
    count: motifs.size,
    starts,
    widths,
    heights,
    // Each quotient is rounded at most 9 times, by half an epsilon.
    sure_within: 0.5 - 5.0 * F32.epsilon() * F32(longest_side),
    side_share: F32(mirrors.side_share) / F32(fixed.one),
    spoke_to_axis: u32(mirrors.spoke_to_axis / (fixed.one >> 31)),
    spoke_to_side: u32(mirrors.spoke_to_side / (fixed.one >> 31)),
    magnification,
    useful_rounds: mirrors.rounds_within(max_lane_magnification),
  }
}

type SmallOffset = i32 where -16 < it < 16

// The offsets of a square's columns, with the even ones first. Those of its rows are the opposites.
const offsets: [SmallOffset; 16] = [-15, -11, -7, -3, 1, 5, 9, 13, -13, -9, -5, -1, 3, 7, 11, 15]

// A sample's depth is the sum of a term for its column and one for its row.
data LaneTerms { columns: [LaneTerm; 16], rows: [LaneTerm; 16] }

inline fn LaneTerms.of(slope: Slope, shift: Int) -> LaneTerms {
  require 0 <= shift < 32, slope.reach() < max_coefficient << shift

  middle = Coefficient(slope.middle >> shift)
  right = Coefficient(slope.right >> shift)
  up = Coefficient(slope.up >> shift)
  curve = Coefficient(slope.curve >> shift)

  // Both terms are rounded down, so a unit is added to leave their sum off by at most one.
  start = 256 * (Int(middle) + (1 << extra_bits))
  var terms = LaneTerms { columns: [0; 16], rows: [0; 16] }
  for k in 0..16 {
    bend = Int(curve) * (offsets[k] * offsets[k])
    terms.columns[k] = LaneTerm((start + Int(right) * (16 * offsets[k]) + bend) >> (8 + extra_bits))
    terms.rows[k] = LaneTerm((bend - Int(up) * (16 * offsets[k])) >> (8 + extra_bits))
  }

  terms
}

inline fn LaneTerms.fill(self, group: Int, edit depths: [[LaneDepth; 16]; 4]) {
  require 0 <= group < 4

  for sample in 0..4 {
    columns = @columns[sample % 2 * 8 + group % 2 * 4..][..4]
    rows = @rows[sample / 2 * 8 + group / 2 * 4..][..4]
    for k in 0..16 { depths[sample][k] = columns[k % 4] + rows[k / 4] }
  }
}

// What `Turn.reduced` gives.
type ReducedTurn = u32 where it < 2 * max_motifs

// The depths of a group's samples, how far off each may be, and their turns.
data Group {
  axis: [[LaneDepth; 16]; 4] = [[0; 16]; 4],
  spoke: [[LaneDepth; 16]; 4] = [[0; 16]; 4],
  side: [[LaneDepth; 16]; 4] = [[0; 16]; 4],
  error: [[F32; 16]; 4],
  turn: [[ReducedTurn; 16]; 4],
}

inline fn Group.is_behind(self, sample: Int, k: Int) -> Bool {
  require 0 <= sample < 4, 0 <= k < 16

  (@axis[sample][k] | @spoke[sample][k] | @side[sample][k]) < 0
}

inline fn Group.has_landed(self) -> Bool {
  var signs = [i32(0); 16]
  for sample in 0..4 {
    for k in 0..16 {
      signs[k] |= @axis[sample][k] | @spoke[sample][k] | @side[sample][k]
    }
  }

  masks.bitmask_x16(k => signs[k] < 0) == 0
}

// Depths of 0 need no rounds, and are never sure.
inline fn Group.give_up_on(edit self, sample: Int, k: Int, is_lost: Bool) {
  require 0 <= sample < 4, 0 <= k < 16

  @axis[sample][k] = if is_lost { 0 } else { @axis[sample][k] }
  @spoke[sample][k] = if is_lost { 0 } else { @spoke[sample][k] }
  @side[sample][k] = if is_lost { 0 } else { @side[sample][k] }
}

inline fn high_half(a: u32, b: u32) -> u32 { u32((u64(a) * u64(b)) >> 32) }

// This is `Turn.across` for the side if it's crossed, and then for the spoke.
inline fn turn_after(
  turn: ReducedTurn,
  is_behind_side: Bool,
  is_behind_spoke: Bool,
  count: MotifCount,
) -> ReducedTurn {
  last = u32(2 * count - 1)
  next = if turn >= last { 0 } else { turn + 1 }
  previous = if turn == 0 { last } else { turn - 1 }
  midway = if not is_behind_side { turn } else if turn % 2 == 1 { next } else { previous }
  if is_behind_spoke { midway ^ 1 } else { midway }
}

// This is `Mirrors.round` for each sample, and those that it moves get the new error. It returns
// false, and leaves the depths meaningless, if they would get too large for the lanes.
inline fn Group.round(edit self, lanes: Lanes, error: F32, has_turns: Bool) -> Bool {
  for sample in 0..4 {
    var axis = [i32(0); 16], spoke = [i32(0); 16], side = [i32(0); 16]
    for k in 0..16 {
      @error[sample][k] = if @is_behind(sample, k) { error } else { @error[sample][k] }
    }

    for k in 0..16 {
      (axis[k], side[k]) = (i32(@axis[sample][k].abs()), i32(@side[sample][k].abs()))
      spoke[k] = @spoke[sample][k] + (@axis[sample][k] - axis[k]) + (@side[sample][k] - side[k])
    }

    if masks.bitmask_x16(k => spoke[k] < -max_lane_depth / 2) != 0 { return false }
    if has_turns {
      for k in 0..16 {
        @turn[sample][k] =
          turn_after(@turn[sample][k], @side[sample][k] < 0, spoke[k] < 0, lanes.count)
      }
    }

    for k in 0..16 {
      depth = i32(spoke[k].abs())
      twice_behind = u32(depth - spoke[k])
      @spoke[sample][k] = depth
      @axis[sample][k] = axis[k] - i32(high_half(twice_behind, lanes.spoke_to_axis))
      @side[sample][k] = side[k] - i32(high_half(twice_behind, lanes.spoke_to_side))
    }
  }

  true
}

// This stands for the cell of a sample that has none for sure.
const in_doubt = u32.max_value()

// A float that's added to this has its whole part in its low bits.
const whole_bits: F32 = 8_388_608.0

// Returns the index in `lanes.colors` for each sample. Vectors can't divide integers, so floats
// estimate which of the motif's pixels it landed in, and their rounding counts toward its error.
inline fn Group.cells(self, lanes: Lanes, has_turns: Bool) -> [[u32; 16]; 4] {
  var width = [[F32(0); 16]; 4], length = [[F32(0); 16]; 4], inverse = [[F32(0); 16]; 4]
  for sample in 0..4 {
    for k in 0..16 {
      width[sample][k] = F32(@axis[sample][k] + @spoke[sample][k])
      length[sample][k] = F32(@side[sample][k]).mul_add(lanes.side_share, width[sample][k])
      inverse[sample][k] = 1.0 / (width[sample][k] * length[sample][k])
    }
  }

  var cells = [[u32(0); 16]; 4]
  for sample in 0..4 {
    for k in 0..16 {
      own = if has_turns { Int(@turn[sample][k] / 2) } else { 0 }
      per_width = length[sample][k] * lanes.widths[own] * inverse[sample][k]
      per_length = width[sample][k] * lanes.heights[own] * inverse[sample][k]

      // These are whole numbers at the middle of a pixel.
      across = F32(@axis[sample][k]).mul_add(per_width, -0.5)
      outward = width[sample][k].mul_add(per_length, -0.5)
      (column, row) = (across.round_half_even(), outward.round_half_even())

      error = @error[sample][k]
      is_sure = (error.mul_add(per_width, (across - column).abs()) < lanes.sure_within)
        & ((error + error).mul_add(per_length, (outward - row).abs()) < lanes.sure_within)
      cell = row.mul_add(lanes.widths[own], column + whole_bits).bits() % (1 << 23)
      start = if has_turns { lanes.starts[own] } else { 0 }
      cells[sample][k] = if is_sure { start + cell } else { in_doubt }
    }
  }

  cells
}

// Sets `sums` to those of the samples that it's sure of, which never includes those `outside`.
pub inline fn Lanes.sample(self, patch: Patch, outside: Mask, edit sums: Samples) {
  claim sums.has_at_most(4)

  // Each is compiled by itself, so that one motif pays nothing for turns.
  if @count == 1 {
    @sample_one_motif(patch, outside, edit sums)
  } else {
    @sample_in_turns(patch, outside, edit sums)
  }
}

simd fn Lanes.sample_one_motif(self, patch: Patch, outside: Mask, edit sums: Samples) {
  claim sums.has_at_most(4)

  simd512.enable()
  simd.enable_gathers()
  @sample_groups(patch, outside, edit sums, has_turns: false)
}

simd fn Lanes.sample_in_turns(self, patch: Patch, outside: Mask, edit sums: Samples) {
  claim sums.has_at_most(4)

  simd512.enable()
  simd.enable_gathers()
  @sample_groups(patch, outside, edit sums, has_turns: true)
}

inline fn Lanes.sample_groups(
  self,
  patch: Patch,
  outside: Mask,
  edit sums: Samples,
  has_turns: Bool,
) {
  claim sums.has_at_most(4)

  shift = max(patch.reach().bit_width() - depth_bits - extra_bits, 0)
  prove patch.reach() < max_coefficient << shift
  axis = LaneTerms.of(patch.axis, shift)
  spoke = LaneTerms.of(patch.spoke, shift)
  side = LaneTerms.of(patch.side, shift)

  // Scaling down leaves a depth off by less than one and a half, and so does a round.
  scale = 1.0 / F32(1 << (shift + extra_bits))
  rounding = F32(patch.rounding) * scale + 1.5
  drift = F32(patch.drift) * scale
  turn = ReducedTurn(patch.turn.reduced(@count))
  var cells = [[[in_doubt; 16]; 4]; 4]
  for index in 0..4 {
    var group = Group { error: [[rounding + drift; 16]; 4], turn: [[turn; 16]; 4] }
    axis.fill(index, edit group.axis)
    spoke.fill(index, edit group.spoke)
    side.fill(index, edit group.side)
    if outside[index] != 0 {
      for sample in 0..4 {
        bits = u32((outside[index] >> (16 * sample)) & 0xffff)
        for k in 0..16 { group.give_up_on(sample, k, bits & (u32(1) << k) != 0) }
      }
    }

    var rounds = 0, is_in_range = true
    while is_in_range and not group.has_landed() {
      if rounds >= min(patch.rounds, @useful_rounds) {
        for sample in 0..4 {
          for k in 0..16 { group.give_up_on(sample, k, group.is_behind(sample, k)) }
        }

        break
      }

      rounds += 1
      is_in_range = group.round(self, rounding.mul_add(@magnification[rounds], drift), has_turns)
    }

    if is_in_range { cells[index] = group.cells(self, has_turns) }
  }

  blank = u32(@colors.size - 1)
  for index in 0..4 {
    var colors: [[Spread; 16]; 4] = [[0; 16]; 4], missing: u64 = 0
    for sample in 0..4 {
      var at = [u32(0); 16]
      for k in 0..16 { at[k] = min(cells[index][sample][k], blank) }
      for k in 0..16 { colors[sample][k] = @colors[Int(at[k])] }
      missing |= u64(masks.bitmask_x16(k => at[k] == blank)) << (16 * sample)
    }

    for k in 0..16 {
      sums.quads[index][k] = colors[0][k] + colors[1][k] + colors[2][k] + colors[3][k]
    }

    sums.missing[index] = missing
  }
}

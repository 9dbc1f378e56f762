// A slow second opinion, which shares no code and no method with the solver. The whole wall is one
// plane frame in global coordinates, with springs lumped at nodes 0.1 m apart in level. It's solved
// as a sparse matrix, again and again with secant stiffnesses.
import math { pi }
import ./spring { Curve }
import ./wall { Pile, Timber, Wall }

// A movement, as a weighted sum of the frame's unknowns.
type Terms = List<(Int, F64)>

fn scaled(terms: Terms, factor: F64) -> Terms { terms.map(((at, weight)) => (at, weight * factor)) }

fn minus(a: Terms, b: Terms) -> Terms { a + scaled(b, -1.0) }

// x is toward the canal, z is up, and angles are counterclockwise.
data Joint { x: Terms, z: Terms, angle: Terms }

// `values` is the last solution. The matrix is symmetric, so each row starts at the diagonal.
data Frame { values: List<F64>, rows: List<Terms>, loads: List<F64> }

fn Frame.new(take values: List<F64>) -> Frame {
  rows: List<Terms> = List.filled_by(values.size, at => [(at, 0.0)])
  Frame { rows, loads: List.filled(values.size, 0.0), values }
}

fn Frame.add_entry(edit self, row: Int, column: Int, amount: F64) {
  if column < row { return }
  if @rows[row].find_where(entry => entry.0 == column) is some(at) {
    @rows[row][at].1 += amount
  } else {
    @rows[row].push((column, amount))
  }
}

fn Frame.value(self, terms: [(Int, F64)]) -> F64 {
  var total = 0.0
  for (at, weight) in terms { total += weight * @values[at] }
  total
}

fn Frame.add_load(edit self, terms: Terms, force: F64) {
  for (at, weight) in terms { @loads[at] += weight * force }
}

fn Frame.add_spring(edit self, terms: Terms, stiffness: F64) {
  for (row, a) in terms {
    for (column, b) in terms { @add_entry(row, column, stiffness * a * b) }
  }
}

fn Frame.add_soil(edit self, terms: Terms, curve: Curve, area: F64) {
  if curve.limit_kpa == 0.0 { return }
  @add_spring(terms, area / (1.0 / curve.stiffness_kn_m3 + @value(terms).abs() / curve.limit_kpa))
}

// Returns whether the matrix is positive definite.
fn Frame.eliminate(edit self) -> Bool {
  for pivot in 0..@rows.size {
    others = copy @rows[pivot][1..]
    for (row, coupling) in others {
      factor = coupling / @rows[pivot][0].1
      for (column, entry) in others { @add_entry(row, column, -factor * entry) }
      @loads[row] -= factor * @loads[pivot]
    }
  }

  @rows.all(row => row[0].1 > 0.0)
}

fn Frame.solved(take self) -> List<F64>? {
  if not @eliminate() { return none }
  for at in reverse 0..@rows.size {
    @values[at] = (@loads[at] - @value(@rows[at][1..])) / @rows[at][0].1
  }

  @values
}

// The cap's unknowns are the last three, and are taken at x = 0 and level 0.
fn Frame.on_cap(self, x: F64, z: F64) -> Joint {
  first = @values.size - 3
  Joint {
    x: [(first, 1.0), (first + 2, -z)],
    z: [(first + 1, 1.0), (first + 2, x)],
    angle: [(first + 2, 1.0)],
  }
}

// A force on the cap at (x, z) is carried along as the cap turns, which changes its moment. Any
// pivot will do once the forces balance, but the piles' lag a round behind, so it has to be near.
fn Frame.add_leverage(edit self, wall: Wall, x: F64, z: F64, outward: F64, upward: F64) {
  pivot = wall.piles[0]
  leverage = outward * (x - pivot.x_m) + upward * (z - F64(pivot.head_m.units) / 1000.0)
  @add_spring(@on_cap(x, z).angle, leverage)
}

fn free_joint(first: Int) -> Joint {
  Joint { x: [(first, 1.0)], z: [(first + 1, 1.0)], angle: [(first + 2, 1.0)] }
}

fn segment_count(pile: Pile) -> Int { (pile.head_m.units - pile.tip_m.units) / 100 }

fn diameter_at(pile: Pile, fraction: F64) -> F64 {
  tip = pile.tip_diameter_mm else pile.diameter_mm
  (pile.diameter_mm * (1.0 - fraction) + tip * fraction) / 1000.0
}

// What decides whether a piece of a pile buckles. `support` is the soil's tangent stiffness.
pub data Segment { length: F64, flexural: F64, tension: F64, support: F64 }

// The first three are at the head. `usages` has the highest for each mode of failure, by its name.
pub data PileResult {
  compression: F64 = 0.0,
  shear: F64 = 0.0,
  head_moment: F64 = 0.0,
  peak_moment: F64 = 0.0,
  usages: Map<Text, F64> = Map(),
  segments: List<Segment> = [],
}

pub fn PileResult.usage(self) -> F64 { @usages.values().max() else panic("a pile has a tip") }

fn PileResult.note(edit self, mode: Str, usage: F64) {
  edit highest = @usages.get_or_insert(mode, 0.0)
  highest = max(highest, usage)
}

fn PileResult.check_section(
  edit self,
  timber: Timber,
  diameter: F64,
  tension: F64,
  shear: F64,
  moment: F64,
) {
  kn_per_mpa = 250.0 * pi * diameter * diameter
  strength = if tension > 0.0 { timber.tension_mpa } else { timber.compression_mpa }
  axial = tension.abs() / (strength * kn_per_mpa)
  bending = moment.abs() / (timber.bending_mpa * kn_per_mpa * diameter / 8.0)

  // Where the two parts are nearly equal, either may name the mode.
  if bending > 0.95 * axial { @note("bending", axial + bending) }
  if axial > 0.95 * bending {
    @note(if tension > 0.0 { "tearing" } else { "crushing" }, axial + bending)
  }

  @note("shearing", shear.abs() / (0.75 * timber.shear_mpa * kn_per_mpa))
  @peak_moment = max(@peak_moment, moment.abs())
}

// Whether a pile whose head is held stays straight, under this many times its axial forces.
fn stays_straight(pile: Pile, segments: [Segment], factor: F64) -> Bool {
  var column = Frame(List.filled(2 * segments.size + 1, 0.0))
  var upper = Joint { x: [], z: [], angle: [] }
  if pile.joint is :pinned { upper.angle = [(0, 1.0)] } else { column.add_spring([(0, 1.0)], 1.0) }

  for index, segment in segments {
    lower = Joint { x: [(2 * index + 1, 1.0)], z: [], angle: [(2 * index + 2, 1.0)] }
    chord = scaled(minus(lower.x, upper.x), 1.0 / segment.length)
    column.add_spring(chord, factor * segment.tension * segment.length)
    column.add_spring(minus(lower.angle, upper.angle), segment.flexural)
    column.add_spring(minus(lower.angle + upper.angle, scaled(chord, 2.0)), 3.0 * segment.flexural)
    for end in [upper.x, lower.x] { column.add_spring(end, segment.support / 2.0) }
    upper = lower
  }

  column.eliminate()
}

// A pile fails at 90% of its buckling load.
fn buckling_usage(pile: Pile, segments: [Segment]) -> F64 {
  var fraction = 1.0, step = 0.5
  while step > 1e-4 {
    fraction += if stays_straight(pile, segments, 1.0 / fraction) { -step } else { step }
    step /= 2.0
  }

  fraction / 0.9
}

// Adds a pile from its head down, and returns its forces in the last solution.
fn Frame.add_pile(edit self, wall: Wall, pile: Pile, first: Int) -> PileResult {
  count = segment_count(pile)
  slant = pile.slant_degrees * pi / 180.0
  length = 0.1 / slant.cos()
  var upper = @on_cap(pile.x_m, F64(pile.head_m.units) / 1000.0)
  if pile.joint is :pinned {
    upper.angle = [(first + 3 * count, 1.0)]
  } else {
    @add_spring([(first + 3 * count, 1.0)], 1.0)
  }

  var result = PileResult {}
  for index in 0..count {
    lower = free_joint(first + 3 * index)
    diameter = diameter_at(pile, (F64(index) + 0.5) / F64(count))
    axial = wall.timber.modulus_mpa * 1000.0 * pi * diameter * diameter / 4.0 / length
    flexural = axial * diameter * diameter / 16.0
    stretch = minus(downward(lower, slant), downward(upper, slant))
    chord = scaled(minus(sideways(lower, slant), sideways(upper, slant)), 1.0 / length)
    bend = minus(lower.angle, upper.angle)
    skew = minus(lower.angle + upper.angle, scaled(chord, 2.0))
    sag = length * @value(chord).powi(2) / 2.0
    tension = axial * (@value(stretch) + sag)

    // The sag is linearized. If it lagged a round behind, a wall near failure would never settle.
    lengthening = stretch + scaled(chord, length * @value(chord))
    @add_spring(lengthening, axial)
    @add_load(lengthening, axial * sag)
    @add_spring(chord, tension * length)
    @add_load(chord, tension * length * @value(chord))
    @add_spring(bend, flexural)
    @add_spring(skew, 3.0 * flexural)

    shear = 6.0 * flexural * @value(skew) / length - tension * @value(chord)
    moments = [-3.0, 3.0].map(part => flexural * (@value(bend) + part * @value(skew)))
    for end, moment in moments {
      thickness = diameter_at(pile, F64(index + end) / F64(count))
      result.check_section(wall.timber, thickness, tension, shear, moment)
    }

    if index == 0 {
      if pile.joint_tension_kn is some(limit) { result.note("detaching", tension / limit) }
      result.compression = -tension
      result.shear = shear
      result.head_moment = moments[0]
      @add_leverage(
        wall,
        pile.x_m,
        F64(pile.head_m.units) / 1000.0,
        tension * slant.sin() - shear * slant.cos(),
        -tension * slant.cos() - shear * slant.sin(),
      )
    }

    var support = 0.0
    middle = pile.head_m.units - 100 * index - 50
    for layer in wall.layers {
      if not (layer.bottom_m.units < middle < min(layer.top_m, pile.ground_m).units) { continue }
      face = pile.lateral_factor * diameter * length / 2.0
      for joint in [upper, lower] {
        support += face * slope(layer.lateral, @value(sideways(joint, slant)))
        @add_soil(sideways(joint, slant), layer.lateral, face)
        @add_soil(downward(joint, slant), layer.shaft, pi * diameter * length / 2.0)
      }

      if index == count - 1 and @value(downward(lower, slant)) >= 0.0 {
        @add_soil(downward(lower, slant), layer.tip, pi * diameter_at(pile, 1.0).powi(2) / 4.0)
      }
    }

    result.segments.push(Segment { length, flexural, tension, support })
    upper = lower
  }

  sunk = @value(downward(upper, slant)) / diameter_at(pile, 1.0)
  result.note(if sunk < 0.0 { "pulling_out" } else { "sinking" }, 10.0 * sunk.abs())
  result
}

fn slope(curve: Curve, movement: F64) -> F64 {
  flexibility = 1.0 / curve.stiffness_kn_m3
  flexibility / (flexibility + movement.abs() / curve.limit_kpa).powi(2)
}

fn downward(joint: Joint, slant: F64) -> Terms {
  scaled(joint.x, slant.sin()) + scaled(joint.z, -slant.cos())
}

fn sideways(joint: Joint, slant: F64) -> Terms {
  scaled(joint.x, slant.cos()) + scaled(joint.z, slant.sin())
}

// The heads, and at their mean level each permanent weight that has them all on one side.
fn watched_points(wall: Wall) -> List<(F64, F64)> {
  heads: List<(F64, F64)> = wall.piles.map(pile => (pile.x_m, F64(pile.head_m.units) / 1000.0))
  var points = copy heads, level = 0.0
  for head in heads { level += head.1 / F64(heads.size) }
  for load in wall.loads {
    is_between = heads.any(head => head.0 <= load.x_m) and heads.any(head => head.0 >= load.x_m)
    if load.kind is :permanent and load.down_kn > 0.0 and not is_between {
      points.push((load.x_m, level))
    }
  }

  points
}

pub data FrameResult {
  toward_canal_mm: F64,
  down_mm: F64,
  tilt_mrad: F64,
  largest_mm: F64,
  piles: List<PileResult>,
}

// Solves the wall under all of its loads, and gives the cap's movement at (x, z). Levels have to be
// whole decimeters, and each head has to be above the ground. Returns none if the wall gives way.
pub fn solve(wall: Wall, x: F64, z: F64) -> FrameResult? {
  var values = List.filled(wall.piles.sum(pile => 3 * segment_count(pile) + 1) + 3, 0.0)
  for _ in 0..5000 {
    var frame = Frame(values), piles = List<PileResult>(), first = 0
    for pile in wall.piles {
      piles.push(frame.add_pile(wall, pile, first))
      first += 3 * segment_count(pile) + 1
    }

    for load in wall.loads {
      level = F64(load.level_m.units) / 1000.0
      point = frame.on_cap(load.x_m, level)
      frame.add_load(point.x, load.toward_canal_kn)
      frame.add_load(point.z, -load.down_kn)
      frame.add_load(point.angle, -load.moment_knm)
      frame.add_leverage(wall, load.x_m, level, load.toward_canal_kn, -load.down_kn)
    }

    center = frame.on_cap(x, z)
    points = watched_points(wall).map(point => frame.on_cap(point.0, point.1))
    moved = points.map(point => frame.value(point.x).hypot(frame.value(point.z)))
    var result = FrameResult {
      toward_canal_mm: frame.value(center.x) * 1000.0,
      down_mm: frame.value(center.z) * -1000.0,
      tilt_mrad: frame.value(center.angle) * -1000.0,
      largest_mm: (moved.max() else panic("a wall has piles")) * 1000.0,
      piles,
    }

    next = try frame.solved()
    if every at, value in next { value.is_near(values[at], 1e-8) } {
      for at, edit pile in result.piles {
        pile.note("buckling", buckling_usage(wall.piles[at], pile.segments))
      }

      return result
    }

    values = next
  }

  panic("the model didn't converge")
}

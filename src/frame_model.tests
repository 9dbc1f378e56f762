// A slow second opinion, which shares no code and no method with the solver. The whole wall is one
// plane frame in global coordinates, with springs lumped at nodes 0.1 m apart in level. It's solved
// as a dense matrix, again and again with secant stiffnesses.
import math { pi }
import ./spring { Curve }
import ./wall { Pile, Wall }

// A movement, as a weighted sum of the frame's unknowns.
type Terms = List<(Int, F64)>

fn scaled(terms: Terms, factor: F64) -> Terms { terms.map(((at, weight)) => (at, weight * factor)) }

fn minus(a: Terms, b: Terms) -> Terms { a + scaled(b, -1.0) }

// x is toward the canal, z is up, and angles are counterclockwise.
data Joint { x: Terms, z: Terms, angle: Terms }

// `values` is the last solution. Each row of the matrix ends with its load.
data Frame { values: List<F64>, rows: List<List<F64>> }

fn Frame.new(take values: List<F64>) -> Frame {
  Frame { rows: List.filled(values.size, List.filled(values.size + 1, 0.0)), values }
}

fn Frame.value(self, terms: Terms) -> F64 {
  var total = 0.0
  for (at, weight) in terms { total += weight * @values[at] }
  total
}

fn Frame.add_load(edit self, terms: Terms, force: F64) {
  for (at, weight) in terms { @rows[at][@values.size] += weight * force }
}

fn Frame.add_spring(edit self, terms: Terms, stiffness: F64) {
  for (row, a) in terms {
    for (column, b) in terms { @rows[row][column] += stiffness * a * b }
  }
}

fn Frame.add_soil(edit self, terms: Terms, curve: Curve, area: F64) {
  if curve.limit_kpa == 0.0 { return }
  @add_spring(terms, area / (1.0 / curve.stiffness_kn_m3 + @value(terms).abs() / curve.limit_kpa))
}

fn Frame.solved(take self) -> List<F64> {
  size = @values.size
  for pivot in 0..size {
    source = copy @rows[pivot]
    columns = List.filled_by(size + 1 - pivot, at => pivot + at).filter(at => source[at] != 0.0)
    for row in pivot + 1..size {
      factor = @rows[row][pivot] / source[pivot]
      if factor == 0.0 { continue }
      for column in columns { @rows[row][column] -= factor * source[column] }
    }
  }

  var values = List.filled(size, 0.0)
  for row in reverse 0..size {
    values[row] = (@rows[row][size] - math.dot(@rows[row][..size], values)) / @rows[row][row]
  }

  values
}

// The cap's unknowns are the last three, and are taken at x = 0 and level 0.
fn Frame.on_cap(self, x: F64, z: F64) -> Joint {
  first = @values.size - 3
  Joint {
    x: [(first, 1.0), (first + 2, -z)],
    z: [(first + 1, 1.0), (first + 2, x)],
    angle: [(first + 2, 1.0)],
  }
}

fn free_joint(first: Int) -> Joint {
  Joint { x: [(first, 1.0)], z: [(first + 1, 1.0)], angle: [(first + 2, 1.0)] }
}

fn segment_count(pile: Pile) -> Int { (pile.head_m.units - pile.tip_m.units) / 100 }

fn diameter_at(pile: Pile, fraction: F64) -> F64 {
  tip = pile.tip_diameter_mm else pile.diameter_mm
  (pile.diameter_mm * (1.0 - fraction) + tip * fraction) / 1000.0
}

pub data PileResult { compression: F64, peak_moment: F64 }

// Adds a pile from its head down, and returns its forces in the last solution.
fn Frame.add_pile(edit self, wall: Wall, pile: Pile, first: Int) -> PileResult {
  count = segment_count(pile)
  slant = pile.slant_degrees * pi / 180.0
  length = 0.1 / slant.cos()
  var upper = @on_cap(pile.x_m, F64(pile.head_m.units) / 1000.0)
  if pile.joint is :pinned {
    upper.angle = [(first + 3 * count, 1.0)]
  } else {
    @add_spring([(first + 3 * count, 1.0)], 1.0)
  }

  var result = PileResult { compression: 0.0, peak_moment: 0.0 }
  for index in 0..count {
    lower = free_joint(first + 3 * index)
    diameter = diameter_at(pile, (F64(index) + 0.5) / F64(count))
    axial = wall.timber.modulus_mpa * 1000.0 * pi * diameter * diameter / 4.0 / length
    flexural = axial * diameter * diameter / 16.0
    stretch = minus(downward(lower, slant), downward(upper, slant))
    chord = scaled(minus(sideways(lower, slant), sideways(upper, slant)), 1.0 / length)
    bend = minus(lower.angle, upper.angle)
    skew = minus(lower.angle + upper.angle, scaled(chord, 2.0))
    sag = length * @value(chord).powi(2) / 2.0
    tension = axial * (@value(stretch) + sag)
    @add_spring(stretch, axial)
    @add_load(stretch, -axial * sag)
    @add_spring(chord, tension * length)
    @add_spring(bend, flexural)
    @add_spring(skew, 3.0 * flexural)
    result.peak_moment =
      max(result.peak_moment, flexural * (@value(bend).abs() + 3.0 * @value(skew).abs()))
    if index == 0 { result.compression = -tension }

    middle = pile.head_m.units - 100 * index - 50
    for layer in wall.layers {
      if not (layer.bottom_m.units < middle < min(layer.top_m, pile.ground_m).units) { continue }
      for joint in [upper, lower] {
        @add_soil(
          sideways(joint, slant),
          layer.lateral,
          pile.lateral_factor * diameter * length / 2.0,
        )
        @add_soil(downward(joint, slant), layer.shaft, pi * diameter * length / 2.0)
      }

      if index == count - 1 and @value(downward(lower, slant)) >= 0.0 {
        @add_soil(downward(lower, slant), layer.tip, pi * diameter_at(pile, 1.0).powi(2) / 4.0)
      }
    }

    upper = lower
  }

  result
}

fn downward(joint: Joint, slant: F64) -> Terms {
  scaled(joint.x, slant.sin()) + scaled(joint.z, -slant.cos())
}

fn sideways(joint: Joint, slant: F64) -> Terms {
  scaled(joint.x, slant.cos()) + scaled(joint.z, slant.sin())
}

pub data FrameResult { toward_canal_mm: F64, down_mm: F64, tilt_mrad: F64, piles: List<PileResult> }

// Solves the wall under all of its loads, and gives the cap's movement at (x, z). Levels have to be
// whole decimeters, and each head has to be above the ground.
pub fn solve(wall: Wall, x: F64, z: F64) -> FrameResult {
  var values = List.filled(wall.piles.sum(pile => 3 * segment_count(pile) + 1) + 3, 0.0)
  for _ in 0..200 {
    var frame = Frame(values), piles = List<PileResult>(), first = 0
    for pile in wall.piles {
      piles.push(frame.add_pile(wall, pile, first))
      first += 3 * segment_count(pile) + 1
    }

    for load in wall.loads {
      point = frame.on_cap(load.x_m, F64(load.level_m.units) / 1000.0)
      frame.add_load(point.x, load.toward_canal_kn)
      frame.add_load(point.z, -load.down_kn)
      frame.add_load(point.angle, -load.moment_knm)
    }

    center = frame.on_cap(x, z)
    result = FrameResult {
      toward_canal_mm: frame.value(center.x) * 1000.0,
      down_mm: frame.value(center.z) * -1000.0,
      tilt_mrad: frame.value(center.angle) * -1000.0,
      piles,
    }

    next = frame.solved()
    if every at, value in next { value.is_near(values[at], 1e-8) } { return result }
    values = next
  }

  panic("the model didn't converge")
}

// When a pile fails.
import ./beam { Beam, Section, Shape, along }
import ./mesh
import ./wall { Timber }

// Yielding soil only approaches its limit, so a pile fails by its tip's movement, as in Eurocode 7.
const tip_movement_limit = 0.1  // of the tip's diameter

// Past the buckling load there may be no balance to find, so a pile fails a little short of it.
const buckling_limit = 0.9  // of the buckling load

pub table Mode | words: Str {
  bending      | "bending"
  crushing     | "crushing"
  tearing      | "tearing"
  shearing     | "shearing"
  buckling     | "buckling"
  sinking      | "sinking"
  pulling_out  | "pulling out"
  detaching    | "detaching"
}

// How much of a pile's resistance is used, by the mode of failure that's nearest.
pub data Usage { ratio: F64, mode: Mode }

pub fn Usage.is_failure(self) -> Bool { not (@ratio <= 1.0) }

// Buckling is slow to work out, so a caller can have it left out unless it's above `floor`.
pub fn usage(pile: Beam, shape: Shape, timber: Timber, floor: F64 = 0.0) -> Usage {
  // A pile passes only if its tip and every one of its sections do.
  claim if result.ratio <= 1.0 {
    tip_usage(shape[along], pile.sections(shape)[0].node.diameter).ratio <= 1.0
      and every section in pile.sections(shape) { timber_usage(section, timber).ratio <= 1.0 }
  }

  sections = pile.sections(shape)
  var worst = tip_usage(shape[along], sections[0].node.diameter)
  for section in sections { worst = worse(worst, timber_usage(section, timber)) }
  buckling_usage_above(max(worst.ratio, floor), pile, shape) else worst
}

pub fn worse(a: Usage, b: Usage) -> Usage {
  claim (result.ratio <= 1.0) == (a.ratio <= 1.0 and b.ratio <= 1.0)

  if b.ratio > a.ratio or b.ratio.is_nan() { b } else { a }
}

fn tip_usage(sinking: F64, diameter: F64) -> Usage {
  Usage {
    ratio: sinking.abs() / (tip_movement_limit * diameter),
    mode: if sinking < 0.0 { :pulling_out } else { :sinking },
  }
}

// A joint in compression has a usage below zero, so it's never the nearest failure.
pub fn joint_usage(compression_kn: F64, tension_limit_kn: F64) -> Usage {
  require 0.01 <= tension_limit_kn <= 1e4

  claim if result.ratio <= 1.0 { compression_kn >= -tension_limit_kn - 1e-9 }

  Usage { ratio: -compression_kn / tension_limit_kn, mode: :detaching }
}

// Axial force and bending add up, and the larger part names the mode.
fn timber_usage(section: Section, timber: Timber) -> Usage {
  diameter = section.node.diameter
  area = mesh.section_area(diameter)
  axial = if section.compression < 0.0 {
    Usage { ratio: mpa(section.compression / area) / timber.tension_mpa, mode: :tearing }
  } else {
    Usage { ratio: mpa(section.compression / area) / timber.compression_mpa, mode: :crushing }
  }

  edge_stress = section.moment * (diameter / 2.0) / mesh.second_moment(diameter)
  bending = Usage { ratio: mpa(edge_stress) / timber.bending_mpa, mode: :bending }
  shear = Usage { ratio: mpa(4.0 / 3.0 * section.shear / area) / timber.shear_mpa, mode: :shearing }
  worse(Usage { ratio: axial.ratio + bending.ratio, mode: worse(axial, bending).mode }, shear)
}

fn mpa(stress_kpa: F64) -> F64 { stress_kpa.abs() / 1000.0 }

// Returns the usage by buckling if it's above `floor`. It's found by bisection and rounded up, to a
// grid that has 1 on it, and a result of 2 means 2 or more.
fn buckling_usage_above(floor: F64, pile: Beam, shape: Shape) -> Usage? {
  claim if result is some(buckling) { buckling.ratio > floor }

  if not (0.0 < floor < 2.0) or not buckling_exceeds(floor, pile, shape) { return none }

  var low = 0.0, high = 2.0
  for _ in 0..11 {
    invariant 0.0 <= low <= 2.0 and floor < high <= 2.0

    middle = (low + high) / 2.0
    if middle <= floor or buckling_exceeds(middle, pile, shape) {
      low = middle
    } else {
      high = middle
    }
  }

  Usage { ratio: high, mode: :buckling }
}

fn buckling_exceeds(ratio: F64, pile: Beam, shape: Shape) -> Bool {
  pile.would_buckle(shape, 1.0 / (buckling_limit * ratio))
}

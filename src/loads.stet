// How the load rises: first the permanent loads together, and then the traffic on top of them.
import ./soil { meters }
import ./wall { LoadKind, Wall }

// A point on that path, in thousandths. A whole number prints exactly, so a load that was solved
// is never rounded up to one that wasn't.
pub type Intensity = Int where 0 <= it <= highest

pub const permanent_only = 1000
pub const as_given = 2000
pub const highest = permanent_only + 1_000_000_000  // a million times the traffic

// What the permanent loads and the traffic are multiplied by.
pub data Factors { permanent: F64, traffic: F64 }

// One load on the way up. Below `straight_to` the path takes a short cut, on which all of that load
// rises in proportion. A load that's only checked on the way to `intensity` is `short_by`
// thousandths before it, which needn't be a whole number.
pub data Stage { intensity: Intensity, straight_to: Intensity = 0, short_by: F64 = 0.0 }

pub fn Stage.factors(self) -> Factors {
  reached = F64(@intensity) - @short_by
  whole = max(reached, F64(@straight_to))
  part = if reached < whole { reached / whole } else { 1.0 }
  Factors {
    permanent: part * min(whole, F64(permanent_only)) / 1000.0,
    traffic: part * max(whole - F64(permanent_only), 0.0) / 1000.0,
  }
}

pub fn factors(intensity: Intensity) -> Factors { Stage { intensity }.factors() }

// In thousandths.
pub fn Stage.rise_from(self, lower: Stage) -> F64 {
  F64(@intensity - lower.intensity) + lower.short_by - @short_by
}

pub fn Stage.halfway_from(self, lower: Stage) -> Stage {
  Stage { ..self, short_by: @short_by + @rise_from(lower) / 2.0 }
}

pub data Point { x: F64, level: F64 }

// A force toward the canal, a force down, and a moment that tips the wall toward the canal.
pub type Resultant = [F64; 3]

// Loads ride on the cap, so their moment grows by `lean` for each radian that it tilts.
pub data Total { at_rest: Resultant, lean: F64 }

// The loads on the cap, about one point of it.
pub data Loads { permanent: Total, traffic: Total }

pub fn Loads.new(wall: Wall, about: Point) -> Loads {
  Loads { permanent: total_of(wall, :permanent, about), traffic: total_of(wall, :traffic, about) }
}

fn total_of(wall: Wall, kind: LoadKind, about: Point) -> Total {
  var toward_canal = 0.0, down = 0.0, moment = 0.0, lean = 0.0
  for load in wall.loads {
    if load.kind != kind { continue }
    out = load.x_m - about.x
    up = meters(load.level_m) - about.level
    toward_canal += load.toward_canal_kn
    down += load.down_kn
    moment += load.moment_knm + load.down_kn * out + load.toward_canal_kn * up
    lean += load.down_kn * up - load.toward_canal_kn * out
  }

  Total { at_rest: [toward_canal, down, moment], lean }
}

pub fn Loads.at(self, load: Factors, tilt: F64) -> Resultant {
  var total = [0.0, 0.0, tilt * @lean_at(load)]
  for axis in 0..3 {
    total[axis] += load.permanent * @permanent.at_rest[axis] + load.traffic * @traffic.at_rest[axis]
  }

  total
}

pub fn Loads.lean_at(self, load: Factors) -> F64 {
  load.permanent * @permanent.lean + load.traffic * @traffic.lean
}

// How large the loads are, even where the traffic cancels the permanent ones.
pub fn Loads.size_at(self, load: Factors) -> F64 {
  load.permanent * magnitude(@permanent.at_rest) + load.traffic * magnitude(@traffic.at_rest)
}

// Counts a moment as a force on an arm of one meter.
pub fn magnitude(forces: Resultant) -> F64 { forces[0].abs() + forces[1].abs() + forces[2].abs() }

// How the load rises: first the permanent loads together, and then the traffic on top of them.
import ./soil { meters }
import ./wall { LoadKind, Wall }

// A point on that path, in thousandths. A whole number prints exactly, so a load that was solved
// is never rounded up to one that wasn't.
pub type Intensity = Int where 0 <= it <= highest

pub const permanent_only = 1000
pub const as_given = 2000
pub const highest = permanent_only + 1_000_000_000  // a million times the traffic

pub fn permanent_factor(intensity: Intensity) -> F64 {
  F64(min(intensity, permanent_only)) / 1000.0
}

pub fn traffic_factor(intensity: Intensity) -> F64 {
  F64(max(intensity - permanent_only, 0)) / 1000.0
}

pub data Point { x: F64, level: F64 }

// A force toward the canal, a force down, and a moment that tips the wall toward the canal.
pub type Resultant = [F64; 3]

// The loads on the cap, about one point of it.
pub data Loads { permanent: Resultant, traffic: Resultant }

pub fn Loads.new(wall: Wall, about: Point) -> Loads {
  Loads { permanent: resultant(wall, :permanent, about), traffic: resultant(wall, :traffic, about) }
}

fn resultant(wall: Wall, kind: LoadKind, about: Point) -> Resultant {
  var toward_canal = 0.0, down = 0.0, moment = 0.0
  for load in wall.loads {
    if load.kind != kind { continue }
    toward_canal += load.toward_canal_kn
    down += load.down_kn
    moment += load.moment_knm
      + load.down_kn * (load.x_m - about.x)
      + load.toward_canal_kn * (meters(load.level_m) - about.level)
  }

  [toward_canal, down, moment]
}

pub fn Loads.at(self, intensity: Intensity) -> Resultant {
  var total = [0.0; 3]
  for axis in 0..3 {
    total[axis] =
      permanent_factor(intensity) * @permanent[axis] + traffic_factor(intensity) * @traffic[axis]
  }

  total
}

// How large the loads are, even where the traffic cancels the permanent ones.
pub fn Loads.size_at(self, intensity: Intensity) -> F64 {
  permanent_factor(intensity) * magnitude(@permanent)
    + traffic_factor(intensity) * magnitude(@traffic)
}

// Counts a moment as a force on an arm of one meter.
pub fn magnitude(forces: Resultant) -> F64 { forces[0].abs() + forces[1].abs() + forces[2].abs() }

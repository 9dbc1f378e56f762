// Walls and parts of walls that the tests share.
import random
import ./soil { Layer }
import ./spring { Curve }
import ./wall { Load, Pile, Timber, Wall }

pub const canal_file: [u8] = embed "../examples/canal.json"

// The example's wall.
pub fn canal() -> Wall { wall.parse(canal_file) }

pub const timber = Timber {
  modulus_mpa: 8000.0,
  bending_mpa: 16.0,
  compression_mpa: 10.0,
  tension_mpa: 8.0,
  shear_mpa: 2.0,
}

pub const no_resistance = Curve { stiffness_kn_m3: 1.0, limit_kpa: 0.0 }

// Under the tests' loads, this stays so far from its limit that it's a linear spring.
pub fn elastic(stiffness_kn_m3: F64) -> Curve { Curve { stiffness_kn_m3, limit_kpa: 1e5 } }

pub fn uniform_soil(lateral: Curve, shaft: Curve, tip: Curve) -> Layer {
  Layer { name: "soil", top_m: 0, bottom_m: -30, lateral, shaft, tip }
}

// An upright pile that's 10 m long, 200 mm thick and wholly buried.
pub fn pile_at(x_m: F64) -> Pile {
  Pile { name: "at {x_m}", x_m, head_m: 0, ground_m: 0, tip_m: -10, diameter_mm: 200.0 }
}

pub fn row_of_three() -> List<Pile> { [pile_at(-1.0), pile_at(0.0), pile_at(1.0)] }

pub fn expect_near(values: [F64], expected: [F64], within: F64 = 0.01) {
  expect values.size == expected.size
  for at, value in values { expect value.is_near(expected[at], within) }
}

pub fn is_within_percent(value: F64, expected: F64, percent: F64) -> Bool {
  value.is_near(expected, expected.abs() * percent / 100.0)
}

pub fn wall_on(layer: Layer, piles: [Pile], loads: [Load] = []) -> Wall {
  Wall { name: "wall", max_movement_mm: 1e4, timber, layers: [layer], piles, loads }
}

pub fn firm_soil() -> Layer {
  uniform_soil(elastic(20000.0), elastic(20000.0), elastic(1e6))
}

pub fn rock() -> Layer { uniform_soil(elastic(1e7), elastic(1e7), elastic(1e7)) }

pub fn permanent(x_m: F64, down_kn: F64, toward_canal_kn: F64 = 0.0) -> Load {
  Load { name: "weight", kind: :permanent, x_m, level_m: 0, down_kn, toward_canal_kn }
}

pub fn truck(x_m: F64, down_kn: F64, toward_canal_kn: F64 = 0.0) -> Load {
  Load { name: "truck", kind: :traffic, x_m, level_m: 0, down_kn, toward_canal_kn }
}

pub fn vehicle(name: Str, x_m: F64, down_kn: F64) -> Load { Load { ..truck(x_m, down_kn), name } }

pub fn between(edit rng: random.Rng, low: F64, high: F64) -> F64 {
  low + (high - low) * rng.float()
}

// The example's wall, with other traffic.
pub fn canal_under(traffic: List<Load>, max_movement_mm: F64 = 50.0) -> Wall {
  example = canal()
  weights = example.loads.filter(load => load.kind is :permanent)
  Wall { ..example, max_movement_mm, loads: weights + traffic }
}

pub fn skip() -> Load { vehicle("skip", -0.2, 60.0) }

// A crane overhangs the canal, and lifts the back of the floor off D1 and D2.
pub fn under_crane(joint_tension_kn: F64?) -> Wall {
  var described = canal_under([vehicle("crane", 0.6, 100.0)])
  for at in [6, 7] { described.piles[at].joint_tension_kn = joint_tension_kn }
  described
}

pub fn one_truck() -> Wall { canal_under([truck(-1.8, 60.0, 9.0)]) }

pub fn bus_and_skip() -> Wall {
  canal_under([Load { ..truck(-2.4, 100.0, 15.0), name: "bus" }, vehicle("skip", -1.5, 20.0)], 25.0)
}

// The example without its two front rows, so that its masonry stands 1.5 m beyond the piles.
pub fn front_rows_gone(max_movement_mm: F64) -> Wall {
  described = canal_under([truck(-2.6, 60.0)], max_movement_mm)
  Wall { ..described, name: "two rows gone", piles: described.piles[4..] }
}

// Walls that are drawn from a seed, and the ways in which the tests vary them.
import random
import ./samples { between, canal, permanent, truck }
import ./soil { Level }
import ./strip { Strip }
import ./wall { Load, Pile, Vehicles, Wall }

fn decimeters(count: Int) -> Level { soil.Meters.units(count * 100) }

// Three or four piles of every kind, in the example's peat and clay.
pub fn random_wall(seed: u32) -> Wall {
  var rng = random.new(seed), described = canal()
  described.piles.clear()
  for row in 0..3 + rng.below(2) {
    described.piles.push(Pile {
      name: "P{row}",
      x_m: between(edit rng, -0.3, 0.3) - F64(row),
      head_m: decimeters(-5 - rng.below(5)),
      ground_m: decimeters(-10 - rng.below(15)),
      tip_m: decimeters(-70 - rng.below(20)),
      diameter_mm: between(edit rng, 150.0, 260.0),
      tip_diameter_mm: if rng.chance(0.5) { 140.0 } else { none },
      slant_degrees: if rng.chance(0.5) { between(edit rng, -20.0, 20.0) } else { 0.0 },
      joint: if rng.chance(0.5) { :pinned } else { :fixed },
      lateral_factor: between(edit rng, 0.4, 1.0),
    })
  }

  described.loads = wall.LoadKind.all.map(kind => Load {
    name: "load",
    kind,
    x_m: between(edit rng, -1.6, -0.6),
    level_m: decimeters(rng.below(10)),
    down_kn: between(edit rng, 5.0, 20.0),
    toward_canal_kn: between(edit rng, -1.0, 3.0),
    moment_knm: between(edit rng, -3.0, 3.0),
  })

  described
}

// A tall wall on fixed piles that stand close together, so that it tilts easily.
pub fn narrow_wall(seed: u32) -> Wall {
  var described = random_wall(seed)
  for edit pile in described.piles {
    pile.x_m /= 50.0
    pile.joint = :fixed
  }

  for edit load in described.loads {
    load.x_m /= 50.0
    load.level_m += 2
    load.toward_canal_kn /= 5.0
    load.moment_knm /= 5.0
  }

  described
}

// A random wall with a thin twin beside each pile. Between them, such walls fail in every mode.
pub fn rotten_wall(seed: u32) -> Wall {
  var rng = random.new(~seed), described = random_wall(seed)
  if rng.chance(0.2) { described.timber.shear_mpa = 0.3 }
  if rng.chance(0.2) { described.loads[1].down_kn *= -1.0 }
  for pile in copy described.piles {
    diameter_mm = between(edit rng, 40.0, 130.0)
    described.piles.push(Pile { ..pile, name: "{pile.name}b", diameter_mm, tip_diameter_mm: none })
  }

  if rng.chance(0.7) {
    for edit pile in described.piles { pile.tip_m = -13 }
  }

  described
}

// A random wall whose traffic overhangs its front row, and lifts the floor off weak joints.
pub fn lifting_wall(seed: u32) -> Wall {
  var rng = random.new(~seed), described = random_wall(seed)
  described.loads[1].x_m = between(edit rng, 0.5, 1.5)
  for edit pile in described.piles {
    pile.joint_tension_kn = if rng.chance(0.3) { 0.01 } else { between(edit rng, 0.01, 5.0) }
  }

  described
}

// A wall that overhangs its front row, so that the traffic first relieves its rotten back row.
pub fn overhanging_wall(seed: u32) -> Wall {
  var rng = random.new(seed), described = canal()
  front = Pile { name: "A", x_m: 0.0, head_m: -1, ground_m: -1.5, tip_m: -13, diameter_mm: 300.0 }
  described.piles = [front]
  for name in ["B", "C", "D"] {
    described.piles.push(Pile {
      ..front,
      name,
      x_m: -1.0,
      ground_m: decimeters(-11 - rng.below(25)),
      diameter_mm: between(edit rng, 40.0, 75.0),
    })
  }

  described.loads = [
    permanent(between(edit rng, 0.15, 0.35), 120.0),
    truck(-1.0, between(edit rng, 30.0, 70.0)),
  ]
  described
}

// A random wall with a light weight that may stand beyond its piles, on either side.
pub fn wide_wall(seed: u32) -> Wall {
  var rng = random.new(~seed), described = random_wall(seed)
  described.max_movement_mm = between(edit rng, 3.0, 15.0)
  x_m = between(edit rng, -6.0, 3.0)
  described.loads.push(Load { ..permanent(x_m, 3.0), level_m: 1 })
  described
}

pub const vehicle_names: List<Text> = ["van", "skip", "crane"]

// Three vehicles that stand anywhere and push either way, so that one often relieves another. The
// van has two axles, which aren't next to each other in the file.
pub fn busy_wall(seed: u32) -> Wall {
  var rng = random.new(~seed), described = random_wall(seed)
  described.max_movement_mm = between(edit rng, 10.0, 60.0)
  described.piles += described.piles.map(pile => Pile { ..pile, name: "{pile.name}b" })
  described.loads.retain(load => load.kind is :permanent)
  for name in vehicle_names + ["van"] {
    described.loads.push(Load {
      name,
      kind: :traffic,
      x_m: between(edit rng, -3.0, 0.5),
      level_m: 0,
      down_kn: between(edit rng, 0.0, 20.0),
      toward_canal_kn: between(edit rng, -6.0, 6.0),
    })
  }

  described
}

// The choices from a busy wall's vehicles, in the order in which equally bad ones govern.
pub const vehicle_choices: List<Vehicles> = [
  ["van", "skip", "crane"],
  ["van", "skip"],
  ["van", "crane"],
  ["skip", "crane"],
  ["van"],
  ["skip"],
  ["crane"],
]

pub fn without_vehicles(described: Wall, gone: [Text]) -> Wall {
  Wall { ..described, loads: described.loads.filter(load => not gone.has(load.name)) }
}

// A file with just these vehicles' loads, under one name.
pub fn as_one_vehicle(described: Wall, chosen: Vehicles) -> Wall {
  var joined = without_vehicles(described, vehicle_names.filter(name => not chosen.has(name)))
  for edit load in joined.loads { load.name = "all" }
  joined
}

// A busy wall without its crane, whose van may park at two to four spots.
pub fn wall_with_strip(seed: u32) -> Wall {
  var rng = random.new(seed ^ 1)
  from_m = decimeters(-rng.below(35))
  strip = Strip {
    vehicle: "van",
    from_m,
    to_m: from_m + decimeters(1 + rng.below(30)),
    step_m: decimeters(10 + rng.below(10)),
  }

  Wall { ..without_vehicles(busy_wall(seed), ["crane"]), parking: strip }
}

pub fn choices_of_piles(described: Wall) -> List<List<Text>> {
  var choices: List<List<Text>> = [[]]
  for pile in described.piles {
    if not pile.sound { choices += choices.map(choice => choice + [pile.name]) }
  }

  choices
}

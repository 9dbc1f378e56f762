// A slice of a quay wall as the engineer describes it, and the checks on that description.
import json { Json }
import ./soil { Layer, Level, Meters }
import ./strip { Spot, Strip }

const max_vehicles = 6
const max_spots = 50

type Name = Text where not it.is_blank(), "can't be blank"
type Position = F64 where -1000.0 <= it <= 1000.0, "must be from -1,000 to 1,000"
type Diameter = F64 where 10.0 <= it <= 5000.0, "must be from 10 to 5,000"
type Slant = F64 where -60.0 <= it <= 60.0, "must be from -60 to 60"
type Fraction = F64 where 0.01 <= it <= 1.0, "must be from 0.01 to 1"
type Modulus = F64 where 100.0 <= it <= 1e6, "must be from 100 to 1,000,000"
type Positive = F64 where 0.01 <= it <= 1e4, "must be from 0.01 to 10,000"
type Force = F64 where -1e9 <= it <= 1e9, "must be from -1,000,000,000 to 1,000,000,000"

pub data Timber is Json {
  modulus_mpa: Modulus,
  bending_mpa: Positive,
  compression_mpa: Positive,
  tension_mpa: Positive,
  shear_mpa: Positive,
}

pub type Joint = pinned | fixed

pub data Pile is Json {
  name: Name,
  x_m: Position,  // of the head, and rises toward the canal
  head_m: Level,
  ground_m: Level,
  tip_m: Level,
  diameter_mm: Diameter,  // what remains of it, at the head
  tip_diameter_mm: Diameter? = none,
  slant_degrees: Slant = 0.0,  // positive if the tip is nearer the canal than the head
  joint: Joint = :pinned,
  joint_tension_kn: Positive? = none,  // without it, the joint holds any pull
  lateral_factor: Fraction = 1.0,      // weakens the soil in another pile's shadow or on a slope
  sound: Bool = false,
} where tip_m < head_m and tip_m < ground_m, "tip_m must be below head_m and ground_m"

pub fn Pile.buried_top(self) -> Level { min(@head_m, @ground_m) }

pub type LoadKind = permanent | traffic

pub data Load is Json {
  name: Name,
  kind: LoadKind,
  x_m: Position,
  level_m: Level,
  down_kn: Force = 0.0,
  toward_canal_kn: Force = 0.0,
  moment_knm: Force = 0.0,  // positive if it tips the wall toward the canal
}

fn Load.is_zero(self) -> Bool {
  @down_kn == 0.0 and @toward_canal_kn == 0.0 and @moment_knm == 0.0
}

pub data Wall is Json {
  name: Name,
  max_movement_mm: Positive,
  timber: Timber,
  layers: List<Layer>,
  piles: List<Pile>,
  loads: List<Load>,
  parking: Strip? = none,
}

pub fn Wall.decayed_count(self) -> Size { @piles.count(pile => not pile.sound) }

// Traffic loads that have the same name are one vehicle, and come and go together.
pub type Vehicles = List<Text>

// In the order of the file.
pub fn Wall.vehicles(self) -> Vehicles {
  claim every name: Text {
    result.has(name) == any load in @loads { load.kind is :traffic and load.name == name }
  }

  Set.of(@loads.filter(load => load.kind is :traffic).map(load => load.name)).keys()
}

// Any of the wall's vehicles may be there without the others, so long as there's one.
pub spec fn Wall.has_any(self, present: Vehicles) -> Bool {
  any load in @loads { load.kind is :traffic and present.has(load.name) }
}

// The wall as if its file held no other traffic.
pub fn Wall.under(self, present: Vehicles) -> Wall {
  Wall { ..self, loads: @loads.filter(load => load.acts_with(present)) }
}

pub fn Load.acts_with(self, present: Vehicles) -> Bool { @kind is :permanent or present.has(@name) }

pub proof fn filters_twice(loads: [Load], kept: Vehicles, present: Vehicles) {
  spec both = present.filter(name => kept.has(name))
  claim identical(
    loads.filter(load => load.acts_with(kept)).filter(load => load.acts_with(present)),
    loads.filter(load => load.acts_with(both)),
  )

  if not loads.is_empty() { filters_twice(loads[..loads.size - 1], kept, present) }
}

fn Load.is_part_of(self, vehicle: Str) -> Bool { @kind is :traffic and @name == vehicle }

// The wall as if its file had this vehicle fixed at this spot, and no strip.
pub fn Wall.parked_at(self, vehicle: Str, spot: Spot) -> Wall {
  claim if succeeds {
    identical(result, Wall { ..self, loads: result.loads, parking: none })
      and result.loads.size == @loads.size
      and every at, load in @loads {
        is_moved = load.kind is :traffic and load.name == vehicle
        identical(
          result.loads[at],
          if is_moved { Load { ..load, x_m: result.loads[at].x_m } } else { load },
        )
      }
  }

  front = @loads.filter(load => load.is_part_of(vehicle)).map(load => load.x_m).max()
    else fail Problem.unknown_vehicle(vehicle)

  var parked = Wall { ..self, parking: none }
  for edit load in parked.loads {
    if not load.is_part_of(vehicle) { continue }

    // Rounding to a nanometer gives the very number that the engineer would have entered.
    x_m = (soil.meters(spot) + (load.x_m - front)).round_to(9)
    load.x_m = Position.of(x_m) else fail Problem.parked_out_of_range(spot)
  }

  parked
}

// How far the canal bed is above where the file has it.
pub type BedShift = Meters where -20 <= it <= 20, "must be from -20 to 20"

// Every `ground_m` is this much higher than in the file, and nothing else differs.
spec fn has_bed_moved(moved: Wall, file: Wall, bed: BedShift) -> Bool {
  identical(moved, Wall { ..file, piles: moved.piles })
    and moved.piles.size == file.piles.size
    and every at, pile in moved.piles {
      pile.ground_m == file.piles[at].ground_m + bed
        and identical(pile, Pile { ..file.piles[at], ground_m: pile.ground_m })
    }
}

fn Wall.with_bed_moved(self, bed: BedShift) -> Wall {
  claim if succeeds { has_bed_moved(result, self, bed) }
  claim succeeds == every pile in @piles { pile.tip_m < pile.ground_m + bed <= 1000 }

  Wall { ..self, piles: @piles.map(pile => pile.with_bed_moved(bed)) }
}

fn Pile.with_bed_moved(self, bed: BedShift) -> Pile {
  moved = @ground_m + bed
  if moved <= @tip_m { fail Problem.bed_at_tip(@name) }
  ground_m = Level.of(moved) else fail Problem.bed_out_of_range(@name)
  Pile { ..self, ground_m }
}

pub type Problem =
  | no_piles
  | no_traffic
  | too_many_vehicles(count: Int)
  | repeated_name(pile: Text)
  | gap(pile: Text, level: Level)
  | overlap(pile: Text, level: Level, layers: List<Text>)
  | unknown_vehicle(name: Text)
  | parked_out_of_range(spot: Spot)
  | too_many_spots(count: Int)
  | too_many_spare_piles(decayed: Int)
  | bed_at_tip(pile: Text)
  | bed_out_of_range(pile: Text)
  | with_moved_bed(Problem)  // a gap or an overlap, which the file alone may not have

pub fn Problem.message(self) -> Text {
  match self {
    :no_piles => "there are no piles"
    :no_traffic => "there is no traffic load to raise"
    :too_many_vehicles(count) =>
      "there are {count} vehicles, and at most {max_vehicles} can be assessed"
    :repeated_name(pile) => "two piles are named {pile}"
    :gap(pile, level) => "pile {pile}: no layer covers the soil just below {level} m"
    :overlap(pile, level, layers) =>
      "pile {pile}: layers overlap just below {level} m: {layers.join(", ")}"
    :unknown_vehicle(name) => "parking: no vehicle is named {name}"
    :parked_out_of_range(spot) => "parking: at {spot} m, a load's x_m would be below -1,000"
    :too_many_spots(count) =>
      "parking: there are {count} spots, and at most {max_spots} can be assessed"
    :too_many_spare_piles(decayed) =>
      "parking: spare_piles must be from 0 to {decayed}, the number of decayed piles"
    :bed_at_tip(pile) => "pile {pile}: the moved bed would be at or below its tip"
    :bed_out_of_range(pile) => "pile {pile}: the moved bed would take its ground_m above 1,000"
    :with_moved_bed(problem) => "with the bed moved, {problem.message()}"
  }
}

// Every pile is in exactly one layer, from its head or the ground, whichever is lower, to its tip.
pub spec fn is_covered(wall: Wall) -> Bool {
  every pile in wall.piles {
    soil.covers_once(wall.layers, min(pile.head_m, pile.ground_m), pile.tip_m)
  }
}

// The results name piles, so a name that's used twice would seem to fail twice.
pub spec fn have_distinct_names(piles: [Pile]) -> Bool {
  every later in 0..piles.size {
    every earlier in 0..later { piles[earlier].name != piles[later].name }
  }
}

// The bed is moved before the layers are checked, since raising it buries more of each pile.
pub fn parse(source: [u8], bed: BedShift = 0) -> Wall {
  claim if succeeds { is_covered(result) and have_distinct_names(result.piles) }
  claim if succeeds {
    any json.decode_strict<Wall>(_) returned file { has_bed_moved(result, file, bed) }
  }

  wall = json.decode_strict<Wall>(source, accepts_non_finite: false).with_bed_moved(bed)
  if wall.piles.is_empty() { fail Problem.no_piles }
  if not wall.loads.any(load => load.kind is :traffic and not load.is_zero()) {
    fail Problem.no_traffic
  }

  vehicle_count = wall.vehicles().size
  if vehicle_count > max_vehicles { fail Problem.too_many_vehicles(vehicle_count) }

  check_names(wall.piles)
  check_cover(wall) catch problem {
    fail if bed == 0 { problem } else { Problem.with_moved_bed(problem) }
  }

  if wall.parking is some(strip) { check_strip(wall, strip) }
  wall
}

fn check_strip(wall: Wall, strip: Strip) {
  if strip.spot_count() > max_spots { fail Problem.too_many_spots(strip.spot_count()) }

  decayed = wall.decayed_count()
  if strip.spare_piles.units > decayed { fail Problem.too_many_spare_piles(decayed) }

  for spot in strip.spots() { _ = wall.parked_at(strip.vehicle, spot) }
}

fn check_names(piles: [Pile]) {
  claim succeeds == have_distinct_names(piles)

  var names = Set<Text>()
  for at, pile in piles {
    invariant every name: Text {
      names.has(name) == any earlier in 0..at { piles[earlier].name == name }
    }

    if names.has(pile.name) { fail Problem.repeated_name(pile.name) }
    names.add(pile.name)
  }
}

fn check_cover(wall: Wall) {
  claim succeeds == is_covered(wall)

  for pile in wall.piles {
    level = soil.find_gap_or_overlap(wall.layers, pile.buried_top(), pile.tip_m) else continue
    found = wall.layers.filter(layer => layer.lies_under(level))
    if found.is_empty() { fail Problem.gap(pile.name, level) }
    fail Problem.overlap(pile.name, level, found.map(layer => layer.name))
  }
}

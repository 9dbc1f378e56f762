// An assessment in the engineer's terms: piles by name, and numbers in the units of the report.
import json { Json }
import ./assessment { Assessment }
import ./beam { across, along, turning }
import ./climb { Obstacle }
import ./collapse
import ./equilibrium { Equilibrium, Share }
import ./group { Group }
import ./joints { Joints }
import ./loads { Factors, factors }
import ./losses
import ./movement
import ./parking { Row, Stretch, Survey }
import ./strength { Mode }
import ./strip { Spot, Strip }
import ./wall { BedShift, Vehicles }

// The middle of the pile heads, where the cap's movement is given.
pub data Center { x_m: F64, level_m: F64 }

pub data CapMovement {
  toward_canal_mm: F64,
  down_mm: F64,
  tilt_mrad: F64,
  largest_mm: F64,
  is_under_weight: Bool = false,
}

// The first three are what the cap exerts on the head.
pub data Forces {
  axial_kn: F64,
  shear_kn: F64,
  head_moment_knm: F64,
  peak_moment_knm: F64,
  peak_level_m: F64,
  usage: F64,
  nearest_failure: Mode,
}

// A pile that has failed has no forces.
pub data PileState { name: Text, forces: Forces?, has_joint_limit: Bool = false }

pub data State { load: Factors, cap: CapMovement, piles: List<PileState> }
pub data PileFailure { pile: Text, mode: Mode }
pub type Cause = no_balance | pile_fails(PileFailure) | moves_too_far
pub data Limit { load: Factors, cause: Cause }
pub data Failure { pile: Text, mode: Mode, load: Factors, before: State? }

// A choice of piles that the wall can't lose, the vehicles that govern without them, and what goes
// wrong.
pub data FatalLoss { piles: List<Text>, vehicles: Vehicles, spot_m: Spot? = none, limit: Limit }

// If `is_exact` is false the trials ran out, and the wall may be able to lose more.
pub data Losses { decayed: Int, can_lose: Int, is_exact: Bool, fatal: FatalLoss? }

// What the file would give with the vehicle fixed at this spot.
pub data SpotResult {
  spot_m: Spot,
  allowable: Bool,
  highest_load: Factors?,
  can_lose: Int?,
  is_exact: Bool?,
}

pub data Parking {
  vehicle: Text,
  spots: List<SpotResult>,
  may_park: Stretch?,
  spare_piles: Int = 0,
}

pub data Summary {
  wall: Text,
  bed_m: BedShift = 0,  // how far the bed was moved
  allowable: Bool,
  vehicles: Vehicles,                  // those that govern
  spot_m: Spot? = none,                // if the vehicle that moves is among them
  has_several_vehicles: Bool = false,  // in the file
  unchecked_joints: List<Text>,        // that are pulled in some accepted case
  max_movement_mm: F64,
  center: Center,
  given: State?,
  highest_allowable: State?,
  limit: Limit?,
  failures: List<Failure>,
  no_balance_at: Factors?,
  losses: Losses?,
  parking: Parking? = none,
}

pub Summary is Json {
  writes_null = true
  skip has_several_vehicles
}

pub PileState is Json {
  writes_null = true
  skip has_joint_limit
}

pub Parking is Json {
  writes_null = true
  skip spare_piles
}

pub CapMovement is Json { skip is_under_weight }
pub Failure is Json { writes_null = true }
pub FatalLoss is Json { writes_null = true }
pub Losses is Json { writes_null = true }
pub SpotResult is Json { writes_null = true }
pub Cause is Json { tag = :member("kind") }

// Each pile has a row under its own name, with its own forces, or with none if it has no share.
spec fn shows_state(shown: State, piles: Group, state: Equilibrium) -> Bool {
  identical(shown.load, state.load())
    and shown.piles.size == piles.wall.piles.size
    and every at, row in shown.piles {
      row.name == piles.wall.piles[at].name and shows_share(row.forces, at, state.shares)
    }
}

spec fn shows_share(shown: Forces?, pile: Int, shares: [Share]) -> Bool {
  forces = shown else return every share in shares { share.pile != pile }
  any share in shares {
    share.pile == pile
      and identical(forces.axial_kn, share.head_force()[along])
      and identical(forces.shear_kn, share.head_force()[across])
      and identical(forces.head_moment_knm, share.head_force()[turning])
  }
}

spec fn shows(shown: State?, piles: Group, found: Equilibrium?) -> Bool {
  state = found else return shown is none
  shown is some(rows) and shows_state(rows, piles, state)
}

spec fn shows_failure(shown: Failure, piles: Group, failure: collapse.Failure) -> Bool {
  piles.wall.piles.get(failure.pile)?.name == shown.pile
    and shown.mode == failure.mode
    and identical(shown.load, factors(failure.intensity))
    and shows(shown.before, piles, failure.before)
}

spec fn shows_joints(shown: Summary, piles: Group, pulled: Joints) -> Bool {
  every at, pile in piles.wall.piles {
    if pulled.has(at) { shown.unchecked_joints.has(pile.name) }
  }
}

pub fn summarize(piles: Group, found: Assessment) -> Summary {
  claim result.allowable == found.is_allowable and result.vehicles == found.vehicles
  claim shows(result.given, piles, found.given)
  claim shows(result.highest_allowable, piles, found.limit.reached)
  claim result.failures.size == found.collapse.failures.size
    and every at, failure in found.collapse.failures {
      shows_failure(result.failures[at], piles, failure)
    }

  claim if found.losses is some(counted) { shows_joints(result, piles, counted.pulled) }
  claim result.losses?.can_lose == found.losses?.count
  claim if found.losses?.end is some(:out_of_trials) { result.losses?.is_exact == false }

  Summary {
    wall: piles.wall.name,
    allowable: found.is_allowable,
    vehicles: found.vehicles,
    has_several_vehicles: piles.wall.vehicles().size > 1,
    unchecked_joints: names_of(piles, found.losses?.pulled else Set()),
    max_movement_mm: piles.wall.max_movement_mm,
    center: Center { x_m: piles.center.x, level_m: piles.center.level },
    given: found.given.map(state => state_of(piles, state)),
    highest_allowable: found.limit.reached.map(state => state_of(piles, state)),
    limit: found.limit.obstacle.map(obstacle => limit_of(piles, obstacle)),
    failures: found.collapse.failures.map(failure => failure_of(piles, failure)),
    no_balance_at: found.collapse.no_balance_at.map(intensity => factors(intensity)),
    losses: found.losses.map(counted => losses_of(piles, counted)),
  }
}

pub fn summarize_strip(piles: Group, strip: Strip, found: Survey) -> Summary {
  claim result.allowable == found.worst.is_allowable

  spec worst = summarize(piles, found.worst)
  claim identical(result, Summary {
    ..worst,
    spot_m: result.spot_m,
    unchecked_joints: result.unchecked_joints,
    losses: result.losses,
    parking: result.parking,
  })

  claim result.losses?.can_lose == worst.losses?.can_lose
    and result.losses?.is_exact == worst.losses?.is_exact
  claim every row in found.rows {
    if row.found.losses is some(counted) { shows_joints(result, piles, counted.pulled) }
  }

  claim result.spot_m
    == if result.vehicles.has(strip.vehicle) { found.governing_spot } else { none }
  claim result.parking is some(advice)
    and advice.may_park == found.may_park
    and advice.spots.size == found.rows.size
    and every at, row in found.rows {
      advice.spots[at].spot_m == row.spot
        and advice.spots[at].allowable == (row.found.height >= loads.as_given)
        and advice.spots[at].can_lose == row.found.losses?.count
    }

  var shown = summarize(piles, found.worst)
  if shown.vehicles.has(strip.vehicle) { shown.spot_m = found.governing_spot }
  if edit shown.losses is some(counted)
      and edit counted.fatal is some(fatal)
      and fatal.vehicles.has(strip.vehicle) {
    fatal.spot_m = found.weakest_spot
  }

  pulled = joints.union_of(found.rows.map(row => row.found.losses?.pulled else Set()))
  shown.unchecked_joints = names_of(piles, pulled)
  shown.parking = Parking {
    vehicle: strip.vehicle,
    spots: found.rows.map(spot_result_of),
    may_park: found.may_park,
    spare_piles: strip.spare_piles.units,
  }

  shown
}

// In the order of the file.
fn names_of(piles: Group, pulled: Joints) -> List<Text> {
  piles.all_piles().filter(pile => pulled.has(pile)).map(pile => piles.wall.piles[pile].name)
}

fn spot_result_of(row: Row) -> SpotResult {
  found = row.found
  SpotResult {
    spot_m: row.spot,
    allowable: found.height >= loads.as_given,
    highest_load: if found.height > 0 { factors(found.height) } else { none },
    can_lose: found.losses?.count,
    is_exact: found.losses.map(counted => counted.end is not :out_of_trials),
  }
}

fn limit_of(piles: Group, obstacle: Obstacle) -> Limit {
  cause: Cause = match obstacle.reason {
    :no_balance => :no_balance
    :pile_fails(pile, mode) => :pile_fails(PileFailure { pile: piles.wall.piles[pile].name, mode })
    :moves_too_far => :moves_too_far
  }

  Limit { load: factors(obstacle.intensity), cause }
}

fn failure_of(piles: Group, failure: collapse.Failure) -> Failure {
  claim shows_failure(result, piles, failure)

  Failure {
    pile: piles.wall.piles[failure.pile].name,
    mode: failure.mode,
    load: factors(failure.intensity),
    before: failure.before.map(state => state_of(piles, state)),
  }
}

fn losses_of(piles: Group, counted: losses.Losses) -> Losses {
  fatal: FatalLoss? = if counted.end is :fatal(lost, overload) {
    FatalLoss {
      piles: lost.map(pile => piles.wall.piles[pile].name),
      vehicles: overload.vehicles,
      limit: limit_of(piles, overload.obstacle),
    }
  } else {
    none
  }

  Losses {
    decayed: losses.decayed_count(piles),
    can_lose: counted.count,
    is_exact: counted.end is not :out_of_trials,
    fatal,
  }
}

fn state_of(piles: Group, state: Equilibrium) -> State {
  claim shows_state(result, piles, state)

  var rows = piles.wall.piles.map(pile => PileState {
    name: pile.name,
    forces: none,
    has_joint_limit: pile.joint_tension_kn is not none,
  })

  for share in state.shares { rows[share.pile].forces = forces_of(piles, share) }

  cap = CapMovement {
    toward_canal_mm: state.cap[0] * 1000.0,
    down_mm: state.cap[1] * 1000.0,
    tilt_mrad: state.cap[2] * 1000.0,
    largest_mm: movement.largest_mm(piles, state.cap),
    is_under_weight: movement.is_largest_under_weight(piles, state.cap),
  }

  State { load: state.load(), cap, piles: rows }
}

fn forces_of(piles: Group, share: Share) -> Forces {
  sections = piles.members[share.pile].beam.sections(share.shape)
  peak = sections.max_by(section => section.moment.abs()) else panic("a pile has sections")
  used = climb.usage(piles, share)
  Forces {
    axial_kn: share.head_force()[along],
    shear_kn: share.head_force()[across],
    head_moment_knm: share.head_force()[turning],
    peak_moment_knm: peak.moment.abs(),
    peak_level_m: peak.node.level,
    usage: used.ratio,
    nearest_failure: used.mode,
  }
}

// An assessment in the engineer's terms: piles by name, and numbers in the units of the report.
import json { Json }
import ./assessment { Assessment }
import ./beam { across, along, turning }
import ./climb { Obstacle }
import ./collapse
import ./equilibrium { Equilibrium, Share }
import ./group { Group }
import ./joints { Joints }
import ./loads { Factors, factors }
import ./losses
import ./movement
import ./parking { Row, Stretch, Survey }
import ./strength { Mode }
import ./strip { Spot, Strip }
import ./wall { BedShift, Vehicles }

// The middle of the pile heads, where the cap's movement is given.
pub data Center { x_m: F64, level_m: F64 }

pub data CapMovement {
  toward_canal_mm: F64,
  down_mm: F64,
  tilt_mrad: F64,
  largest_mm: F64,
  is_under_weight: Bool = false,
}

// The first three are what the cap exerts on the head.
pub data Forces {
  axial_kn: F64,
  shear_kn: F64,
  head_moment_knm: F64,
  peak_moment_knm: F64,
  peak_level_m: F64,
  usage: F64,
  nearest_failure: Mode,
}

// A pile that has failed has no forces.
pub data PileState { name: Text, forces: Forces? }

pub data State {
  load: Factors,
  cap: CapMovement,
  piles: List<PileState>,
  unchecked_pulls: List<Text> = [],  // the piles whose unchecked joints are pulled in this state
}

pub data PileFailure { pile: Text, mode: Mode }
pub type Cause = no_balance | pile_fails(PileFailure) | moves_too_far
pub data Limit { load: Factors, cause: Cause }
pub data Failure { pile: Text, mode: Mode, load: Factors, before: State? }

// A choice of piles that the wall can't lose, the vehicles that govern without them, and what goes
// wrong.
pub data FatalLoss { piles: List<Text>, vehicles: Vehicles, spot_m: Spot?, limit: Limit }

// If `is_exact` is false the trials ran out, and the wall may be able to lose more.
pub data Losses { decayed: Int, can_lose: Int, is_exact: Bool, fatal: FatalLoss? }

// What the file would give with the vehicle fixed at this spot.
pub data SpotResult {
  spot_m: Spot,
  allowable: Bool,
  highest_load: Factors?,
  can_lose: Int?,
  is_exact: Bool?,
}

pub data Parking {
  vehicle: Text,
  spots: List<SpotResult>,
  may_park: Stretch?,
  spare_piles: Int = 0,
}

pub data Summary {
  wall: Text,
  bed_m: BedShift,  // how far the bed was moved
  allowable: Bool,
  vehicles: Vehicles,                  // those that govern
  spot_m: Spot?,                       // if the vehicle that moves is among them
  has_several_vehicles: Bool = false,  // in the file
  unchecked_joints: List<Text>,        // that are pulled in some accepted case
  max_movement_mm: F64,
  center: Center,
  given: State?,
  highest_allowable: State?,
  limit: Limit?,
  failures: List<Failure>,
  no_balance_at: Factors?,
  losses: Losses?,
  parking: Parking?,
}

pub Summary is Json {
  writes_null = true
  skip has_several_vehicles
}

pub Parking is Json {
  writes_null = true
  skip spare_piles
}

pub CapMovement is Json { skip is_under_weight }
pub State is Json { skip unchecked_pulls }
pub PileState is Json { writes_null = true }
pub Failure is Json { writes_null = true }
pub FatalLoss is Json { writes_null = true }
pub Losses is Json { writes_null = true }
pub SpotResult is Json { writes_null = true }
pub Cause is Json { tag = :member("kind") }

// What was found for the wall as its file has it, or with a vehicle at each spot of its strip.
pub type Findings = fixed(Assessment) | parked(Strip, Survey)

// Each pile has a row under its own name, with its own forces, or with none if it has no share.
spec fn shows_state(shown: State, piles: Group, state: Equilibrium) -> Bool {
  identical(shown.load, state.load())
    and shown.piles.size == piles.wall.piles.size
    and every at, row in shown.piles {
      row.name == piles.wall.piles[at].name and shows_share(row.forces, at, state.shares)
    }
}

spec fn shows_share(shown: Forces?, pile: Int, shares: [Share]) -> Bool {
  forces = shown else return every share in shares { share.pile != pile }
  any share in shares {
    share.pile == pile
      and identical(forces.axial_kn, share.head_force()[along])
      and identical(forces.shear_kn, share.head_force()[across])
      and identical(forces.head_moment_knm, share.head_force()[turning])
  }
}

spec fn shows(shown: State?, piles: Group, found: Equilibrium?) -> Bool {
  state = found else return shown is none
  shown is some(rows) and shows_state(rows, piles, state)
}

spec fn shows_failure(shown: Failure, piles: Group, failure: collapse.Failure) -> Bool {
  piles.wall.piles.get(failure.pile)?.name == shown.pile
    and shown.mode == failure.mode
    and identical(shown.load, factors(failure.intensity))
    and shows(shown.before, piles, failure.before)
}

spec fn shows_joints(shown: Summary, piles: Group, pulled: Joints) -> Bool {
  every at, pile in piles.wall.piles {
    if pulled.has(at) { shown.unchecked_joints.has(pile.name) }
  }
}

spec fn shows_survey(shown: Summary, piles: Group, strip: Strip, survey: Survey) -> Bool {
  advice = shown.parking else return false
  shown.spot_m == (if shown.vehicles.has(strip.vehicle) { survey.governing_spot } else { none })
    and advice.may_park == survey.may_park
    and advice.spots.size == survey.rows.size
    and every at, row in survey.rows {
      advice.spots[at].spot_m == row.spot
        and advice.spots[at].allowable == (row.found.height >= loads.as_given)
        and advice.spots[at].can_lose == row.found.losses?.count
        and if row.found.losses is some(counted) { shows_joints(shown, piles, counted.pulled) }
    }
}

pub fn summarize(piles: Group, bed_m: BedShift, findings: Findings) -> Summary {
  spec worst = match findings {
    :fixed(assessed) => assessed
    :parked(_, survey) => survey.worst
  }

  claim result.allowable == worst.is_allowable and result.vehicles == worst.vehicles
  claim shows(result.given, piles, worst.given)
  claim shows(result.highest_allowable, piles, worst.limit.reached)
  claim result.failures.size == worst.collapse.failures.size
    and every at, failure in worst.collapse.failures {
      shows_failure(result.failures[at], piles, failure)
    }

  claim result.losses?.can_lose == worst.losses?.count
  claim if worst.losses?.end is some(:out_of_trials) { result.losses?.is_exact == false }
  claim if findings is :fixed(assessed) and assessed.losses is some(counted) {
    shows_joints(result, piles, counted.pulled)
  }

  claim if findings is :parked(strip, survey) { shows_survey(result, piles, strip, survey) }

  found = findings.worst()
  Summary {
    wall: piles.wall.name,
    bed_m,
    allowable: found.is_allowable,
    vehicles: found.vehicles,
    spot_m: findings.governing_spot(),
    has_several_vehicles: piles.wall.vehicles().size > 1,
    unchecked_joints: names_of(piles, findings.pulled()),
    max_movement_mm: piles.wall.max_movement_mm,
    center: Center { x_m: piles.center.x, level_m: piles.center.level },
    given: found.given.map(state => state_of(piles, state)),
    highest_allowable: found.limit.reached.map(state => state_of(piles, state)),
    limit: found.limit.obstacle.map(obstacle => limit_of(piles, obstacle)),
    failures: found.collapse.failures.map(failure => failure_of(piles, failure)),
    no_balance_at: found.collapse.no_balance_at.map(intensity => factors(intensity)),
    losses: found.losses.map(counted => losses_of(piles, counted, findings)),
    parking: if findings is :parked(strip, survey) { parking_of(strip, survey) } else { none },
  }
}

// Apart from its spots, its joints and its advice, a strip shows just what its worst case would.
pub proof fn strip_shows_its_worst(piles: Group, bed_m: BedShift, strip: Strip, survey: Survey) {
  claim if summarize(piles, bed_m, :parked(strip, survey)) returns shown
      and summarize(piles, bed_m, :fixed(survey.worst)) returns worst {
    identical(shown, Summary {
      ..worst,
      spot_m: shown.spot_m,
      unchecked_joints: shown.unchecked_joints,
      losses: shown.losses,
      parking: shown.parking,
    })
      and shown.losses?.can_lose == worst.losses?.can_lose
      and shown.losses?.is_exact == worst.losses?.is_exact
  }
}

fn Findings.worst(self) -> read Assessment {
  match self {
    :fixed(assessed) => assessed
    :parked(_, survey) => survey.worst
  }
}

// A spot is shown only beside vehicles that include the one that moves.
fn Findings.governing_spot(self) -> Spot? {
  :parked(strip, survey) = self else return none
  if survey.worst.vehicles.has(strip.vehicle) { survey.governing_spot } else { none }
}

fn Findings.weakest_spot(self, vehicles: Vehicles) -> Spot? {
  :parked(strip, survey) = self else return none
  if vehicles.has(strip.vehicle) { survey.weakest_spot } else { none }
}

// The unchecked joints that the wall rests on if it's allowable, or that its allowable spots do.
fn Findings.pulled(self) -> Joints {
  match self {
    :fixed(assessed) => assessed.losses?.pulled else Set()
    :parked(_, survey) =>
      joints.union_of(survey.rows.map(row => row.found.losses?.pulled else Set()))
  }
}

// In the order of the file.
fn names_of(piles: Group, pulled: Joints) -> List<Text> {
  piles.all_piles().filter(pile => pulled.has(pile)).map(pile => piles.wall.piles[pile].name)
}

fn parking_of(strip: Strip, survey: Survey) -> Parking {
  Parking {
    vehicle: strip.vehicle,
    spots: survey.rows.map(spot_result_of),
    may_park: survey.may_park,
    spare_piles: strip.spare_piles.units,
  }
}

fn spot_result_of(row: Row) -> SpotResult {
  found = row.found
  SpotResult {
    spot_m: row.spot,
    allowable: found.height >= loads.as_given,
    highest_load: if found.height > 0 { factors(found.height) } else { none },
    can_lose: found.losses?.count,
    is_exact: found.losses.map(counted => counted.end is not :out_of_trials),
  }
}

fn limit_of(piles: Group, obstacle: Obstacle) -> Limit {
  cause: Cause = match obstacle.reason {
    :no_balance => :no_balance
    :pile_fails(pile, mode) => :pile_fails(PileFailure { pile: piles.wall.piles[pile].name, mode })
    :moves_too_far => :moves_too_far
  }

  Limit { load: factors(obstacle.intensity), cause }
}

fn failure_of(piles: Group, failure: collapse.Failure) -> Failure {
  claim shows_failure(result, piles, failure)

  Failure {
    pile: piles.wall.piles[failure.pile].name,
    mode: failure.mode,
    load: factors(failure.intensity),
    before: failure.before.map(state => state_of(piles, state)),
  }
}

fn losses_of(piles: Group, counted: losses.Losses, findings: Findings) -> Losses {
  fatal: FatalLoss? = if counted.end is :fatal(lost, overload) {
    FatalLoss {
      piles: lost.map(pile => piles.wall.piles[pile].name),
      vehicles: overload.vehicles,
      spot_m: findings.weakest_spot(overload.vehicles),
      limit: limit_of(piles, overload.obstacle),
    }
  } else {
    none
  }

  Losses {
    decayed: piles.wall.decayed_count(),
    can_lose: counted.count,
    is_exact: counted.end is not :out_of_trials,
    fatal,
  }
}

fn state_of(piles: Group, state: Equilibrium) -> State {
  claim shows_state(result, piles, state)

  var rows = piles.wall.piles.map(pile => PileState { name: pile.name, forces: none })
  for share in state.shares { rows[share.pile].forces = forces_of(piles, share) }

  cap = CapMovement {
    toward_canal_mm: state.cap[0] * 1000.0,
    down_mm: state.cap[1] * 1000.0,
    tilt_mrad: state.cap[2] * 1000.0,
    largest_mm: movement.largest_mm(piles, state.cap),
    is_under_weight: movement.is_largest_under_weight(piles, state.cap),
  }

  unchecked_pulls = names_of(piles, joints.unchecked_pulls(piles, state))
  State { load: state.load(), cap, piles: rows, unchecked_pulls }
}

fn forces_of(piles: Group, share: Share) -> Forces {
  sections = piles.members[share.pile].beam.sections(share.shape)
  peak = sections.max_by(section => section.moment.abs()) else panic("a pile has sections")
  used = climb.usage(piles, share)
  Forces {
    axial_kn: share.head_force()[along],
    shear_kn: share.head_force()[across],
    head_moment_knm: share.head_force()[turning],
    peak_moment_knm: peak.moment.abs(),
    peak_level_m: peak.node.level,
    usage: used.ratio,
    nearest_failure: used.mode,
  }
}

// The results for whole walls, compared with statics and with the results for simpler files.
import ./drawn_walls {
  as_one_vehicle, busy_wall, choices_of_piles, lifting_wall, narrow_wall, random_wall,
  vehicle_choices, vehicle_names, wall_with_strip, without_vehicles,
}
import ./rating
import ./report
import ./soil { Level }
import ./wall { Wall }

pub fn summary_of(described: Wall, max_trials: Size = losses.default_trials) -> Summary {
  piles = Group(described)
  strip =
    described.parking else return summarize(piles, 0, :fixed(assessment.assess(piles, max_trials)))
  summarize(piles, 0, :parked(strip, parking.survey(described, strip, max_trials)))
}

// A force's moment about the origin, once the point where it acts has tilted with the cap. The
// cap's sliding is left out, since that moves all of the forces alike.
fn tilted_moment(x: F64, level: Level, out: F64, down: F64, cap: CapMovement) -> F64 {
  tilt = cap.tilt_mrad / 1000.0
  down * (x + tilt * soil.meters(level)) + out * (soil.meters(level) - tilt * x)
}

// Adds up forces, and moments about the origin, from the file's numbers and the report's alone.
fn expect_balance(described: Wall, state: State) {
  var out = 0.0, down = 0.0, moment = 0.0
  for load in described.loads {
    factor = if load.kind is :traffic { state.load.traffic } else { state.load.permanent }
    out += factor * load.toward_canal_kn
    down += factor * load.down_kn
    moment += factor * load.moment_knm
      + factor * tilted_moment(
        load.x_m, load.level_m, load.toward_canal_kn, load.down_kn, state.cap,
      )
  }

  for at, pile in described.piles {
    carried = state.piles[at].forces else continue
    slant = pile.slant_degrees.to_radians()
    pile_out = carried.axial_kn * slant.sin() + carried.shear_kn * slant.cos()
    pile_down = carried.axial_kn * slant.cos() - carried.shear_kn * slant.sin()
    out -= pile_out
    down -= pile_down
    moment -= carried.head_moment_knm
      + tilted_moment(pile.x_m, pile.head_m, pile_out, pile_down, state.cap)
  }

  expect out.abs() + down.abs() + moment.abs() < 0.01
}

test "every reported state balances, and holds no pile that has failed" (seed: u32) {
  described = each(random_wall(seed), narrow_wall(seed), lifting_wall(seed))
  found = summary_of(described)
  for state in [found.given, found.highest_allowable] {
    if state is some(reported) { expect_balance(described, reported) }
  }

  var failed = List<Text>()
  for failure in found.failures {
    expect not failed.has(failure.pile)
    if failure.before is some(state) {
      expect_balance(described, state)
      expect state.piles.all(pile => (pile.forces is none) == failed.has(pile.name))
    }

    failed.push(failure.pile)
  }

  // The wall's three climbs tell one story.
  highest = found.highest_allowable?.load.traffic else 0.0
  expect found.allowable == (highest >= 1.0)
  if found.failures.first() is some(first) { expect highest < first.load.traffic or highest == 0.0 }
}

test "a wall and its mirror image fail alike" (seed: u32) {
  described = random_wall(seed)
  var mirrored = copy described
  for edit pile in mirrored.piles {
    pile.x_m = -pile.x_m
    pile.slant_degrees = -pile.slant_degrees
  }

  for edit load in mirrored.loads {
    load.x_m = -load.x_m
    load.toward_canal_kn = -load.toward_canal_kn
    load.moment_knm = -load.moment_knm
  }

  original = summary_of(described)
  mirror = summary_of(mirrored)
  expect original.limit == mirror.limit and original.no_balance_at == mirror.no_balance_at
  expect original.failures.map(failure => failure.pile)
    == mirror.failures.map(failure => failure.pile)
}

fn Summary.highest_load(self) -> F64 {
  @highest_allowable.map(state => state.load.permanent + state.load.traffic) else 0.0
}

fn expect_no_worse(fewer: Summary, more: Summary) {
  expect fewer.highest_load() >= more.highest_load()
  if more.allowable { expect fewer.allowable }
  if more.losses is some(counted) {
    expect fewer.losses is some(others) and others.can_lose >= counted.can_lose
  }
}

test "taking a vehicle out of the file never makes a wall worse" (seed: u32, max_trials: u8) {
  set_time_limit(120s)
  described = busy_wall(seed)
  found = summary_of(described, max_trials)
  for name in vehicle_names {
    expect_no_worse(summary_of(without_vehicles(described, [name]), max_trials), found)
  }
}

test "the results are those of the worst file with one choice of the vehicles" (seed: u32) {
  set_time_limit(120s)
  described = busy_wall(seed)
  found = summary_of(described, 0)
  files = vehicle_choices.map(chosen => (chosen, summary_of(as_one_vehicle(described, chosen), 0)))
  (vehicles, worst) = files.min_by(file => file.1.highest_load()) else panic("there are choices")

  // An allowable wall rests on the unchecked joints of every choice, and not just the worst.
  pulled = files.flat_map(file => file.1.unchecked_joints)
  unchecked_joints: List<Text> =
    described.piles.filter(pile => worst.allowable and pulled.has(pile.name)).map(pile => pile.name)
  expect found == Summary { ..worst, vehicles, has_several_vehicles: true, unchecked_joints }
}

fn Wall.strip(self) -> Strip { @parking else panic("the wall has a strip") }

// Each spot from the canal back, with the file that has the van moved there by hand.
fn files_by_spot(described: Wall) -> List<(Spot, Wall)> {
  strip = described.strip()
  var spots: List<Spot> = [], next = strip.from_m
  while next < strip.to_m {
    spots.push(next)
    next += strip.step_m
  }

  axles = described.loads.filter(load => load.name == "van")
  (spots + [strip.to_m]).reversed().map(spot => {
    var file = Wall { ..described, parking: none }
    for edit load in file.loads {
      if load.name == "van" {
        load.x_m += soil.meters(spot) - max(axles[0].x_m, axles[1].x_m)
      }
    }

    (spot, file)
  })
}

test "each spot's row is what the file gives with the van fixed there, and the wall is no better" {
  set_time_limit(120s)
  described = wall_with_strip(u32(each(0..12)))
  found = summary_of(described, 30)
  rows = files_by_spot(described).reversed().map(((spot_m, file)) => {
    fixed = summary_of(file, 30)
    expect_no_worse(fixed, found)
    SpotResult {
      spot_m,
      allowable: fixed.allowable,
      highest_load: fixed.highest_allowable?.load,
      can_lose: fixed.losses?.can_lose,
      is_exact: fixed.losses?.is_exact,
    }
  })

  expect found.parking?.spots == rows
}

data TrafficCase { vehicles: Vehicles, spot_m: Spot?, file: Wall }

// Every choice of vehicles at every spot, in the order in which equally bad ones govern.
fn traffic_cases(described: Wall) -> List<TrafficCase> {
  vehicle_choices.filter(chosen => not chosen.has("crane")).flat_map(vehicles => {
    files_by_spot(described).map(((spot, file)) => TrafficCase {
      vehicles,
      spot_m: if vehicles.has("van") { spot } else { none },
      file: as_one_vehicle(file, vehicles),
    })
  })
}

test "a strip's results are those of the worst file with one choice of vehicles at one spot" {
  set_time_limit(120s)
  described = wall_with_strip(u32(each(0..12)))
  found = summary_of(described, 0)
  results = traffic_cases(described).map(case => {
    Summary { ..summary_of(case.file, 0), vehicles: case.vehicles, spot_m: case.spot_m }
  })

  worst = results.min_by(each_result => each_result.highest_load()) else panic("there are cases")
  expect found.vehicles == worst.vehicles and found.spot_m == worst.spot_m
  expect found.allowable == worst.allowable and found.limit == worst.limit
  expect found.failures.map(failure => (failure.pile, failure.mode, failure.load))
    == worst.failures.map(failure => (failure.pile, failure.mode, failure.load))
  if worst.given is some(state) {
    expect found.given is some(shown) and shown.cap.largest_mm.is_near(state.cap.largest_mm, 1e-4)
  }
}

// One search, in which each trial is a choice of piles under every case. No pile here is sound.
fn model_losses(described: Wall, max_trials: Size) -> Losses {
  decayed = described.piles.size
  cases = traffic_cases(described)
  choices = choices_of_piles(described)[1..].map(names => {
    Group(described).all_piles().filter(at => names.has(described.piles[at].name))
  })

  for tried, lost in choices.sorted_by(choice => (choice.size, choice)) {
    var counted = Losses {
      decayed,
      can_lose: lost.size - 1,
      is_exact: tried < max_trials,
      fatal: none,
    }

    if not counted.is_exact { return counted }
    met = cases.filter_map(case => {
      rating.rate(Group(case.file), lost, loads.as_given).limit.obstacle
        .map(obstacle => (case, obstacle))
    })

    (worst, obstacle) = met.min_by(pair => pair.1.intensity) else continue
    counted.fatal = FatalLoss {
      piles: lost.map(at => described.piles[at].name),
      vehicles: worst.vehicles,
      spot_m: worst.spot_m,
      limit: limit_of(Group(described), obstacle),
    }

    return counted
  }

  panic("no wall can lose all of its piles")
}

test "a strip's losses are those of one search under every choice of vehicles at every spot" {
  set_time_limit(120s)
  described = wall_with_strip(u32(each(0..12)))
  max_trials = each(7, 40)
  found = summary_of(described, max_trials)
  if found.allowable { expect found.losses == model_losses(described, max_trials) }
}

test "the advised stretch, entered as the strip, is allowable and has the piles to spare" {
  set_time_limit(120s)
  var described = wall_with_strip(u32(each(0..6)))
  strip = Strip { ..described.strip(), spare_piles: each(1, 2) }
  described.parking = strip
  stretch = summary_of(described, 25).parking?.may_park else return
  described.parking = Strip { ..strip, from_m: stretch.from_m, to_m: stretch.to_m }
  advised = summary_of(wall.parse(json.encode(described)), 25)
  expect advised.allowable
    and advised.losses is some(counted)
    and counted.can_lose >= strip.spare_piles.units
}

test "taking a vehicle out of a file with a strip never makes the wall worse" {
  set_time_limit(120s)
  described = wall_with_strip(u32(each(0..6)))
  found = summary_of(described, 25)
  expect_no_worse(summary_of(without_vehicles(described, ["skip"]), 25), found)
  expect_no_worse(
    summary_of(Wall { ..without_vehicles(described, ["van"]), parking: none }, 25),
    found,
  )
}

// The piles whose Axial would print as negative in this file, in any case with up to `count` lost.
fn pulled_in(file: Wall, count: Int) -> List<Text> {
  piles = Group(file)
  var names = List<Text>()
  for gone in choices_of_piles(file).filter(choice => choice.size <= count) {
    standing = piles.all_piles().filter(at => not gone.has(file.piles[at].name))
    for until in [loads.permanent_only, loads.as_given] {
      state = climb.raise_load(piles, standing, until, F64.infinity()).reached
        else panic("the case was accepted")
      for share in state.shares {
        if share.head_force()[along] <= -0.05 { names.push(file.piles[share.pile].name) }
      }
    }
  }

  names
}

test "just the unchecked joints that are pulled in an accepted case are named" {
  set_time_limit(120s)
  seed = u32(each(0..20))
  var described = wall_with_strip(seed)
  described.piles[Int(seed) % described.piles.size].joint_tension_kn = 1e4
  if seed % 3 == 0 { described.loads[0].x_m += 1.0 }
  found = summary_of(described, 12)
  advice = found.parking else panic("the wall has a strip")
  var pulled = List<Text>()
  for (spot_m, file) in files_by_spot(described) {
    count = advice.spots.first_where(row => row.spot_m == spot_m)?.can_lose else continue
    for chosen in vehicle_choices.filter(choice => not choice.has("crane")) {
      pulled += pulled_in(as_one_vehicle(file, chosen), count)
    }
  }

  names = described.piles
    .filter(pile => pile.joint_tension_kn is none and pulled.has(pile.name))
    .map(pile => pile.name)
  lines = report.render(found)
    .lines()
    .filter_map(line => line.strip_prefix("These results rest on unchecked joints in tension: "))
  expect lines.join("") == if names.is_empty() { "" } else { "{names.join(", ")}." }
}

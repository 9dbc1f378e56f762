// The numbers that are reported, for whole walls, against statics and against a second model.
import random
import ./frame_model { FrameResult }
import ./rating
import ./report
import ./samples { between, canal, permanent, truck }
import ./soil { Level }
import ./wall { Load, Pile, Wall }

fn summary_of(described: Wall, max_trials: Size = losses.default_trials) -> Summary {
  piles = Group(described)
  strip =
    described.parking else return summarize(piles, 0, :fixed(assessment.assess(piles, max_trials)))
  summarize(piles, 0, :parked(strip, parking.survey(described, strip, max_trials)))
}

fn decimeters(count: Int) -> Level { soil.Meters.units(count * 100) }

// Three or four piles of every kind, in the example's peat and clay.
fn random_wall(seed: u32) -> Wall {
  var rng = random.new(seed), described = canal()
  described.piles.clear()
  for row in 0..3 + rng.below(2) {
    described.piles.push(Pile {
      name: "P{row}",
      x_m: between(edit rng, -0.3, 0.3) - F64(row),
      head_m: decimeters(-5 - rng.below(5)),
      ground_m: decimeters(-10 - rng.below(15)),
      tip_m: decimeters(-70 - rng.below(20)),
      diameter_mm: between(edit rng, 150.0, 260.0),
      tip_diameter_mm: if rng.chance(0.5) { 140.0 } else { none },
      slant_degrees: if rng.chance(0.5) { between(edit rng, -20.0, 20.0) } else { 0.0 },
      joint: if rng.chance(0.5) { :pinned } else { :fixed },
      lateral_factor: between(edit rng, 0.4, 1.0),
    })
  }

  described.loads = wall.LoadKind.all.map(kind => Load {
    name: "load",
    kind,
    x_m: between(edit rng, -1.6, -0.6),
    level_m: decimeters(rng.below(10)),
    down_kn: between(edit rng, 5.0, 20.0),
    toward_canal_kn: between(edit rng, -1.0, 3.0),
    moment_knm: between(edit rng, -3.0, 3.0),
  })

  described
}

// A tall wall on fixed piles that stand close together, so that it tilts easily.
fn narrow_wall(seed: u32) -> Wall {
  var described = random_wall(seed)
  for edit pile in described.piles {
    pile.x_m /= 50.0
    pile.joint = :fixed
  }

  for edit load in described.loads {
    load.x_m /= 50.0
    load.level_m += 2
    load.toward_canal_kn /= 5.0
    load.moment_knm /= 5.0
  }

  described
}

fn expect_close(value: F64, expected: F64, percent: F64, slack: F64) {
  expect value.is_near(expected, expected.abs() * percent / 100.0 + slack)
}

fn expect_same_state(state: State, model: FrameResult) {
  expect_close(state.cap.toward_canal_mm, model.toward_canal_mm, 1.0, 0.01)
  expect_close(state.cap.down_mm, model.down_mm, 1.0, 0.01)
  expect_close(state.cap.tilt_mrad, model.tilt_mrad, 1.0, 0.01)
  expect_close(state.cap.largest_mm, model.largest_mm, 1.0, 0.01)
  standing = state.piles.filter_map(pile => pile.forces)
  expect standing.size == model.piles.size
  for at, carried in standing {
    expected = model.piles[at]
    expect_close(carried.axial_kn, expected.compression, 1.0, 0.01)
    expect_close(carried.shear_kn, expected.shear, 1.0, 0.01)
    expect_close(carried.head_moment_knm, expected.head_moment, 1.0, 0.01)
    expect_close(carried.peak_moment_knm, expected.peak_moment, 2.0, 0.01)
    expect_close(carried.usage, expected.usage(), 2.0, 0.001)
    expect expected.usages.get(carried.nearest_failure.name) is some(usage)
      and usage >= 0.98 * expected.usage()
  }
}

fn expect_same_as_model(described: Wall) {
  found = summary_of(described)
  state = found.given else panic("the wall stands under these loads")
  model = frame_model.solve(described, found.center.x_m, found.center.level_m)
  expect_same_state(state, model else panic("the model stands too"))
}

test "the example matches the frame model" { expect_same_as_model(canal()) }

test "random walls match the frame model" { expect_same_as_model(random_wall(u32(each(0..30)))) }

test "narrow walls match the frame model" { expect_same_as_model(narrow_wall(u32(each(0..30)))) }

// A force's moment about the origin, once the point where it acts has tilted with the cap. The
// cap's sliding is left out, since that moves all of the forces alike.
fn tilted_moment(x: F64, level: Level, out: F64, down: F64, cap: CapMovement) -> F64 {
  tilt = cap.tilt_mrad / 1000.0
  down * (x + tilt * soil.meters(level)) + out * (soil.meters(level) - tilt * x)
}

// Adds up forces, and moments about the origin, from the file's numbers and the report's alone.
fn expect_balance(described: Wall, state: State) {
  var out = 0.0, down = 0.0, moment = 0.0
  for load in described.loads {
    factor = if load.kind is :traffic { state.load.traffic } else { state.load.permanent }
    out += factor * load.toward_canal_kn
    down += factor * load.down_kn
    moment += factor * load.moment_knm
      + factor * tilted_moment(
        load.x_m, load.level_m, load.toward_canal_kn, load.down_kn, state.cap,
      )
  }

  for at, pile in described.piles {
    carried = state.piles[at].forces else continue
    slant = pile.slant_degrees.to_radians()
    pile_out = carried.axial_kn * slant.sin() + carried.shear_kn * slant.cos()
    pile_down = carried.axial_kn * slant.cos() - carried.shear_kn * slant.sin()
    out -= pile_out
    down -= pile_down
    moment -= carried.head_moment_knm
      + tilted_moment(pile.x_m, pile.head_m, pile_out, pile_down, state.cap)
  }

  expect out.abs() + down.abs() + moment.abs() < 0.01
}

test "every reported state balances, and holds no pile that has failed" (seed: u32) {
  described = each(random_wall(seed), narrow_wall(seed), lifting_wall(seed))
  found = summary_of(described)
  for state in [found.given, found.highest_allowable] {
    if state is some(reported) { expect_balance(described, reported) }
  }

  var failed = List<Text>()
  for failure in found.failures {
    expect not failed.has(failure.pile)
    if failure.before is some(state) {
      expect_balance(described, state)
      expect state.piles.all(pile => (pile.forces is none) == failed.has(pile.name))
    }

    failed.push(failure.pile)
  }

  // The wall's three climbs tell one story.
  highest = found.highest_allowable?.load.traffic else 0.0
  expect found.allowable == (highest >= 1.0)
  if found.failures.first() is some(first) { expect highest < first.load.traffic or highest == 0.0 }
}

test "a wall and its mirror image fail alike" (seed: u32) {
  described = random_wall(seed)
  var mirrored = copy described
  for edit pile in mirrored.piles {
    pile.x_m = -pile.x_m
    pile.slant_degrees = -pile.slant_degrees
  }

  for edit load in mirrored.loads {
    load.x_m = -load.x_m
    load.toward_canal_kn = -load.toward_canal_kn
    load.moment_knm = -load.moment_knm
  }

  original = summary_of(described)
  mirror = summary_of(mirrored)
  expect original.limit == mirror.limit and original.no_balance_at == mirror.no_balance_at
  expect original.failures.map(failure => failure.pile)
    == mirror.failures.map(failure => failure.pile)
}

// A random wall with a thin twin beside each pile. Between them, such walls fail in every mode.
fn rotten_wall(seed: u32) -> Wall {
  var rng = random.new(~seed), described = random_wall(seed)
  if rng.chance(0.2) { described.timber.shear_mpa = 0.3 }
  if rng.chance(0.2) { described.loads[1].down_kn *= -1.0 }
  for pile in copy described.piles {
    diameter_mm = between(edit rng, 40.0, 130.0)
    described.piles.push(Pile { ..pile, name: "{pile.name}b", diameter_mm, tip_diameter_mm: none })
  }

  if rng.chance(0.7) {
    for edit pile in described.piles { pile.tip_m = -13 }
  }

  described
}

// Solves the frame model without the piles that are gone, under `scale` times this load.
fn model_without(described: Wall, gone: [Text], at: Factors, scale: F64 = 1.0) -> FrameResult? {
  var changed = copy described
  changed.piles.retain(pile => not gone.has(pile.name))
  for edit load in changed.loads {
    factor = scale * if load.kind is :traffic { at.traffic } else { at.permanent }
    load.down_kn *= factor
    load.toward_canal_kn *= factor
    load.moment_knm *= factor
  }

  center = Group(described).center
  frame_model.solve(changed, center.x, center.level)
}

fn is_sound(model: FrameResult?, max_movement_mm: F64) -> Bool {
  model is some(solved)
    and solved.largest_mm <= max_movement_mm
    and solved.piles.all(pile => pile.usage() <= 1.0)
}

const given_load = Factors { permanent: 1.0, traffic: 1.0 }

// The load one step above the last balance before this failure, on the way to the one listed.
fn next_load(held: Factors, listed: Factors) -> Factors {
  part = 0.001 / (listed.permanent - held.permanent + listed.traffic - held.traffic)
  Factors {
    permanent: held.permanent + part * (listed.permanent - held.permanent),
    traffic: held.traffic + part * (listed.traffic - held.traffic),
  }
}

// A random wall whose traffic overhangs its front row, and lifts the floor off weak joints.
fn lifting_wall(seed: u32) -> Wall {
  var rng = random.new(~seed), described = random_wall(seed)
  described.loads[1].x_m = between(edit rng, 0.5, 1.5)
  for edit pile in described.piles {
    pile.joint_tension_kn = if rng.chance(0.3) { 0.01 } else { between(edit rng, 0.01, 5.0) }
  }

  described
}

test "each pile fails in the frame model too, in the same mode and within 2% of the load" {
  set_time_limit(120s)
  var modes = List<Mode>()
  rotten = [0, 1, 2, 4, 6, 18].map(seed => rotten_wall(u32(seed)))
  for described in rotten + [0, 1, 2].map(seed => lifting_wall(u32(seed))) {
    var gone = List<Text>()
    for failure in summary_of(described).failures {
      held = failure.before else panic("the wall holds some load")
      expect is_sound(model_without(described, gone, held.load, 0.98), F64.infinity())

      above = model_without(described, gone, next_load(held.load, failure.load), 1.02)
        else panic("it balances")
      standing = described.piles.filter(pile => not gone.has(pile.name))
      at = standing.find_where(pile => pile.name == failure.pile) else panic("the pile stands")
      expect above.piles[at].usages.get(failure.mode.name) is some(usage) and usage > 1.0
      gone.push(failure.pile)
      modes.push(failure.mode)
    }
  }

  expect Mode.all.all(mode => modes.has(mode))
}

// A wall that overhangs its front row, so that the traffic first relieves its rotten back row.
fn overhanging_wall(seed: u32) -> Wall {
  var rng = random.new(seed), described = canal()
  front = Pile { name: "A", x_m: 0.0, head_m: -1, ground_m: -1.5, tip_m: -13, diameter_mm: 300.0 }
  described.piles = [front]
  for name in ["B", "C", "D"] {
    described.piles.push(Pile {
      ..front,
      name,
      x_m: -1.0,
      ground_m: decimeters(-11 - rng.below(25)),
      diameter_mm: between(edit rng, 40.0, 75.0),
    })
  }

  described.loads = [
    permanent(between(edit rng, 0.15, 0.35), 120.0),
    truck(-1.0, between(edit rng, 30.0, 70.0)),
  ]
  described
}

test "a pile is listed at a load that it can't carry, and so is the wall's end" {
  set_time_limit(120s)
  described = overhanging_wall(u32(each(0..12)))
  found = summary_of(described)
  var gone = List<Text>()
  for failure in found.failures {
    if model_without(described, gone, failure.load, 1.02) is some(model) {
      standing = described.piles.filter(pile => not gone.has(pile.name))
      at = standing.find_where(pile => pile.name == failure.pile) else panic("the pile stands")
      expect model.piles[at].usage() > 1.0
    }

    gone.push(failure.pile)
  }

  end = found.no_balance_at else panic("the wall falls")
  expect not is_sound(model_without(described, gone, end, 1.02), F64.infinity())
}

test "a wall that has lost piles under the given load matches the frame model" {
  var described = canal()
  for at in [0, 3] { described.piles[at].diameter_mm = 20.0 }
  state = summary_of(described).given else panic("the other piles hold")
  expect state.piles.filter(pile => pile.forces is none).map(pile => pile.name) == ["A1", "B2"]
  model = model_without(described, ["A1", "B2"], given_load) else panic("the model stands too")
  expect_same_state(state, model)
}

test "the frame model finds the same highest allowable load, to 2%" {
  described = Wall { ..rotten_wall(u32(each(0..6))), max_movement_mm: each(10.0, 50.0) }
  highest = summary_of(described).highest_allowable else panic("the wall holds some load")
  expect is_sound(model_without(described, [], highest.load, 0.98), described.max_movement_mm)
  expect not is_sound(model_without(described, [], highest.load, 1.02), described.max_movement_mm)
}

// A random wall with a light weight that may stand beyond its piles, on either side.
fn wide_wall(seed: u32) -> Wall {
  var rng = random.new(~seed), described = random_wall(seed)
  described.max_movement_mm = between(edit rng, 3.0, 15.0)
  x_m = between(edit rng, -6.0, 3.0)
  described.loads.push(Load { ..permanent(x_m, 3.0), level_m: 1 })
  described
}

test "no weight beyond the piles moves too far in the frame model, under an allowable load" (
  seed: u32,
) {
  described = wide_wall(seed)
  highest = summary_of(described, 0).highest_allowable else return
  model = model_without(described, [], highest.load) else panic("the model stands too")
  expect model.largest_mm <= 1.01 * described.max_movement_mm
  expect_close(highest.cap.largest_mm, model.largest_mm, 1.0, 0.01)
}

fn choices_of_piles(described: Wall) -> List<List<Text>> {
  var choices: List<List<Text>> = [[]]
  for pile in described.piles {
    if not pile.sound { choices += choices.map(choice => choice + [pile.name]) }
  }

  choices
}

test "the frame model can lose any choice of as many piles, and not the choice that's named" {
  set_time_limit(120s)
  described = each(canal(), rotten_wall(2), rotten_wall(4), rotten_wall(11))
  counted = summary_of(described).losses else panic("the wall is allowable")
  for gone in choices_of_piles(described).filter(choice => choice.size <= counted.can_lose) {
    expect is_sound(model_without(described, gone, given_load), described.max_movement_mm)
  }

  fatal = counted.fatal else panic("the wall can't lose every decayed pile")
  expect fatal.piles.size == counted.can_lose + 1
  expect not is_sound(model_without(described, fatal.piles, given_load), described.max_movement_mm)
}

const vehicle_names: List<Text> = ["van", "skip", "crane"]

// Three vehicles that stand anywhere and push either way, so that one often relieves another. The
// van has two axles, which aren't next to each other in the file.
fn busy_wall(seed: u32) -> Wall {
  var rng = random.new(~seed), described = random_wall(seed)
  described.max_movement_mm = between(edit rng, 10.0, 60.0)
  described.piles += described.piles.map(pile => Pile { ..pile, name: "{pile.name}b" })
  described.loads.retain(load => load.kind is :permanent)
  for name in vehicle_names + ["van"] {
    described.loads.push(Load {
      name,
      kind: :traffic,
      x_m: between(edit rng, -3.0, 0.5),
      level_m: 0,
      down_kn: between(edit rng, 0.0, 20.0),
      toward_canal_kn: between(edit rng, -6.0, 6.0),
    })
  }

  described
}

fn without_vehicles(described: Wall, gone: [Text]) -> Wall {
  Wall { ..described, loads: described.loads.filter(load => not gone.has(load.name)) }
}

fn Summary.highest_load(self) -> F64 {
  @highest_allowable.map(state => state.load.permanent + state.load.traffic) else 0.0
}

fn expect_no_worse(fewer: Summary, more: Summary) {
  expect fewer.highest_load() >= more.highest_load()
  if more.allowable { expect fewer.allowable }
  if more.losses is some(counted) {
    expect fewer.losses is some(others) and others.can_lose >= counted.can_lose
  }
}

test "taking a vehicle out of the file never makes a wall worse" (seed: u32, max_trials: u8) {
  set_time_limit(120s)
  described = busy_wall(seed)
  found = summary_of(described, max_trials)
  for name in vehicle_names {
    expect_no_worse(summary_of(without_vehicles(described, [name]), max_trials), found)
  }
}

// The choices from a busy wall's vehicles, in the order in which equally bad ones govern.
const vehicle_choices: List<Vehicles> = [
  ["van", "skip", "crane"],
  ["van", "skip"],
  ["van", "crane"],
  ["skip", "crane"],
  ["van"],
  ["skip"],
  ["crane"],
]

// A file with just these vehicles' loads, under one name.
fn as_one_vehicle(described: Wall, chosen: Vehicles) -> Wall {
  var joined = without_vehicles(described, vehicle_names.filter(name => not chosen.has(name)))
  for edit load in joined.loads { load.name = "all" }
  joined
}

test "the results are those of the worst file with one choice of the vehicles" (seed: u32) {
  set_time_limit(120s)
  described = busy_wall(seed)
  found = summary_of(described, 0)
  files = vehicle_choices.map(chosen => (chosen, summary_of(as_one_vehicle(described, chosen), 0)))
  (vehicles, worst) = files.min_by(file => file.1.highest_load()) else panic("there are choices")

  // An allowable wall rests on the unchecked joints of every choice, and not just the worst.
  pulled = files.flat_map(file => file.1.unchecked_joints)
  unchecked_joints: List<Text> =
    described.piles.filter(pile => worst.allowable and pulled.has(pile.name)).map(pile => pile.name)
  expect found == Summary { ..worst, vehicles, has_several_vehicles: true, unchecked_joints }
}

// The limit on movement also holds at the heads of the piles that are gone.
fn model_carries(described: Wall, gone: [Text]) -> Bool {
  model = model_without(described, gone, given_load) else return false
  center = Group(described).center
  is_sound(model, described.max_movement_mm) and described.piles.all(pile => {
    out_mm = model.toward_canal_mm + model.tilt_mrad * (soil.meters(pile.head_m) - center.level)
    down_mm = model.down_mm + model.tilt_mrad * (pile.x_m - center.x)
    out_mm.hypot(down_mm) <= described.max_movement_mm
  })
}

test "the frame model can lose as many piles under any vehicles, and not under those named" {
  set_time_limit(120s)
  described = busy_wall(each(0, 2, 4))
  counted = summary_of(described).losses else panic("the wall is allowable")
  for gone in choices_of_piles(described).filter(choice => choice.size <= counted.can_lose) {
    for chosen in vehicle_choices {
      expect model_carries(as_one_vehicle(described, chosen), gone)
    }
  }

  fatal = counted.fatal else panic("the wall can't lose every decayed pile")
  expect not model_carries(as_one_vehicle(described, fatal.vehicles), fatal.piles)
}

test "no load up to the highest allowable one pulls a joint too hard in the frame model" (
  seed: u32,
) {
  described = lifting_wall(seed)
  highest = summary_of(described, 0).highest_allowable else return
  for tenths in 0..=10 {
    load = Factors { ..highest.load, traffic: highest.load.traffic * F64(tenths) / 10.0 }
    model = model_without(described, [], load, 1.0) else panic("the model stands too")
    for at, pile in described.piles {
      limit = pile.joint_tension_kn else panic("each joint has a limit")
      expect -model.piles[at].compression <= 1.01 * limit + 0.01
    }
  }
}

// A busy wall without its crane, whose van may park at two to four spots.
fn wall_with_strip(seed: u32) -> Wall {
  var rng = random.new(seed ^ 1)
  from_m = decimeters(-rng.below(35))
  strip = Strip {
    vehicle: "van",
    from_m,
    to_m: from_m + decimeters(1 + rng.below(30)),
    step_m: decimeters(10 + rng.below(10)),
  }

  Wall { ..without_vehicles(busy_wall(seed), ["crane"]), parking: strip }
}

fn Wall.strip(self) -> Strip { @parking else panic("the wall has a strip") }

// Each spot from the canal back, with the file that has the van moved there by hand.
fn files_by_spot(described: Wall) -> List<(Spot, Wall)> {
  strip = described.strip()
  var spots: List<Spot> = [], next = strip.from_m
  while next < strip.to_m {
    spots.push(next)
    next += strip.step_m
  }

  axles = described.loads.filter(load => load.name == "van")
  (spots + [strip.to_m]).reversed().map(spot => {
    var file = Wall { ..described, parking: none }
    for edit load in file.loads {
      if load.name == "van" {
        load.x_m += soil.meters(spot) - max(axles[0].x_m, axles[1].x_m)
      }
    }

    (spot, file)
  })
}

test "each spot's row is what the file gives with the van fixed there, and the wall is no better" {
  set_time_limit(120s)
  described = wall_with_strip(u32(each(0..12)))
  found = summary_of(described, 30)
  rows = files_by_spot(described).reversed().map(((spot_m, file)) => {
    fixed = summary_of(file, 30)
    expect_no_worse(fixed, found)
    SpotResult {
      spot_m,
      allowable: fixed.allowable,
      highest_load: fixed.highest_allowable?.load,
      can_lose: fixed.losses?.can_lose,
      is_exact: fixed.losses?.is_exact,
    }
  })

  expect found.parking?.spots == rows
}

data TrafficCase { vehicles: Vehicles, spot_m: Spot?, file: Wall }

// Every choice of vehicles at every spot, in the order in which equally bad ones govern.
fn traffic_cases(described: Wall) -> List<TrafficCase> {
  vehicle_choices.filter(chosen => not chosen.has("crane")).flat_map(vehicles => {
    files_by_spot(described).map(((spot, file)) => TrafficCase {
      vehicles,
      spot_m: if vehicles.has("van") { spot } else { none },
      file: as_one_vehicle(file, vehicles),
    })
  })
}

test "a strip's results are those of the worst file with one choice of vehicles at one spot" {
  set_time_limit(120s)
  described = wall_with_strip(u32(each(0..12)))
  found = summary_of(described, 0)
  results = traffic_cases(described).map(case => {
    Summary { ..summary_of(case.file, 0), vehicles: case.vehicles, spot_m: case.spot_m }
  })

  worst = results.min_by(each_result => each_result.highest_load()) else panic("there are cases")
  expect found.vehicles == worst.vehicles and found.spot_m == worst.spot_m
  expect found.allowable == worst.allowable and found.limit == worst.limit
  expect found.failures.map(failure => (failure.pile, failure.mode, failure.load))
    == worst.failures.map(failure => (failure.pile, failure.mode, failure.load))
  if worst.given is some(state) {
    expect found.given is some(shown) and shown.cap.largest_mm.is_near(state.cap.largest_mm, 1e-4)
  }
}

// One search, in which each trial is a choice of piles under every case. No pile here is sound.
fn model_losses(described: Wall, max_trials: Size) -> Losses {
  decayed = described.piles.size
  cases = traffic_cases(described)
  choices = choices_of_piles(described)[1..].map(names => {
    Group(described).all_piles().filter(at => names.has(described.piles[at].name))
  })

  for tried, lost in choices.sorted_by(choice => (choice.size, choice)) {
    var counted = Losses {
      decayed,
      can_lose: lost.size - 1,
      is_exact: tried < max_trials,
      fatal: none,
    }

    if not counted.is_exact { return counted }
    met = cases.filter_map(case => {
      rating.rate(Group(case.file), lost, loads.as_given).limit.obstacle
        .map(obstacle => (case, obstacle))
    })

    (worst, obstacle) = met.min_by(pair => pair.1.intensity) else continue
    counted.fatal = FatalLoss {
      piles: lost.map(at => described.piles[at].name),
      vehicles: worst.vehicles,
      spot_m: worst.spot_m,
      limit: limit_of(Group(described), obstacle),
    }

    return counted
  }

  panic("no wall can lose all of its piles")
}

test "a strip's losses are those of one search under every choice of vehicles at every spot" {
  set_time_limit(120s)
  described = wall_with_strip(u32(each(0..12)))
  max_trials = each(7, 40)
  found = summary_of(described, max_trials)
  if found.allowable { expect found.losses == model_losses(described, max_trials) }
}

test "the advised stretch, entered as the strip, is allowable and has the piles to spare" {
  set_time_limit(120s)
  var described = wall_with_strip(u32(each(0..6)))
  strip = Strip { ..described.strip(), spare_piles: each(1, 2) }
  described.parking = strip
  stretch = summary_of(described, 25).parking?.may_park else return
  described.parking = Strip { ..strip, from_m: stretch.from_m, to_m: stretch.to_m }
  advised = summary_of(wall.parse(json.encode(described)), 25)
  expect advised.allowable
    and advised.losses is some(counted)
    and counted.can_lose >= strip.spare_piles.units
}

test "taking a vehicle out of a file with a strip never makes the wall worse" {
  set_time_limit(120s)
  described = wall_with_strip(u32(each(0..6)))
  found = summary_of(described, 25)
  expect_no_worse(summary_of(without_vehicles(described, ["skip"]), 25), found)
  expect_no_worse(
    summary_of(Wall { ..without_vehicles(described, ["van"]), parking: none }, 25),
    found,
  )
}

// The piles whose Axial would print as negative in this file, in any case with up to `count` lost.
fn pulled_in(file: Wall, count: Int) -> List<Text> {
  piles = Group(file)
  var names = List<Text>()
  for gone in choices_of_piles(file).filter(choice => choice.size <= count) {
    standing = piles.all_piles().filter(at => not gone.has(file.piles[at].name))
    for until in [loads.permanent_only, loads.as_given] {
      state = climb.raise_load(piles, standing, until, F64.infinity()).reached
        else panic("the case was accepted")
      for share in state.shares {
        if share.head_force()[along] <= -0.05 { names.push(file.piles[share.pile].name) }
      }
    }
  }

  names
}

test "just the unchecked joints that are pulled in an accepted case are named" {
  set_time_limit(120s)
  seed = u32(each(0..20))
  var described = wall_with_strip(seed)
  described.piles[Int(seed) % described.piles.size].joint_tension_kn = 1e4
  if seed % 3 == 0 { described.loads[0].x_m += 1.0 }
  found = summary_of(described, 12)
  advice = found.parking else panic("the wall has a strip")
  var pulled = List<Text>()
  for (spot_m, file) in files_by_spot(described) {
    count = advice.spots.first_where(row => row.spot_m == spot_m)?.can_lose else continue
    for chosen in vehicle_choices.filter(choice => not choice.has("crane")) {
      pulled += pulled_in(as_one_vehicle(file, chosen), count)
    }
  }

  names = described.piles
    .filter(pile => pile.joint_tension_kn is none and pulled.has(pile.name))
    .map(pile => pile.name)
  lines = report.render(found)
    .lines()
    .filter_map(line => line.strip_prefix("These results rest on unchecked joints in tension: "))
  expect lines.join("") == if names.is_empty() { "" } else { "{names.join(", ")}." }
}

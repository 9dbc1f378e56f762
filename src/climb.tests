import random
import ./mesh
import ./soil
import ./samples {
  between, elastic, firm_soil, is_within_percent, no_resistance, permanent, pile_at, rock, truck,
  uniform_soil, wall_on,
}
import ./spring { Curve }
import ./wall { Joint, Load, Pile, Timber, Wall }

fn climb_on(wall: Wall, until: Intensity = loads.highest) -> Climb {
  piles = Group(wall)
  raise_load(piles, piles.all_piles(), until, wall.max_movement_mm)
}

// Statics gives the second pile three quarters of the load, and it's crushed at 314.16 kN.
fn off_center_pair(permanent_kn: F64, traffic_kn: F64) -> Wall {
  weight = permanent(0.5, permanent_kn)
  wall_on(firm_soil(), [pile_at(-1.0), pile_at(1.0)], [weight, truck(0.5, traffic_kn)])
}

test "the first failure is found to a thousandth of the traffic" {
  climb = climb_on(off_center_pair(200.0, 100.0))
  expect climb.obstacle == Obstacle { intensity: 3189, reason: :pile_fails(1, :crushing) }
  expect height(climb.reached) == 3188
}

test "a pile may fail before all of the permanent load is on, or under the first thousandth" {
  expect climb_on(off_center_pair(1000.0, 100.0)).obstacle?.intensity == 419
  climb = climb_on(off_center_pair(5e5, 100.0))
  expect climb.obstacle?.intensity == 1 and climb.reached is none
}

test "a climb that meets nothing ends at the load that was asked for" {
  until = each(1, 1234, loads.as_given, loads.highest)
  climb = climb_on(off_center_pair(0.0, 1e-4), until)
  expect climb.obstacle is none and height(climb.reached) == until
}

test "traffic that lifts the wall doesn't hide a failure under the permanent load" {
  expect climb_on(off_center_pair(420.0, -420.0)).obstacle?.intensity == 998
  expect climb_on(off_center_pair(400.0, -400.0), loads.as_given).obstacle is none
}

test "the limit on movement stops the climb where it's reached" {
  wall = Wall { ..off_center_pair(0.0, 100.0), max_movement_mm: 2.0 }
  climb = climb_on(wall)
  state = climb.reached else panic("a light load is fine")
  expect climb.obstacle?.reason == :moves_too_far
  expect 1.998 < movement.largest_mm(Group(wall), state.cap) <= 2.0
}

test "a wall that sways over has no balance, though each pile alone would stand" {
  stilts = [-1.0, 1.0].map(x => Pile { ..pile_at(x), ground_m: -8, tip_m: -10 })
  obstacle = climb_on(wall_on(rock(), stilts, [truck(0.0, 10.0)])).obstacle else panic("it sways")

  // Two of Euler's cantilevers, clamped 0.188 m below the ground, carry 46.25 kN.
  expect obstacle.reason is :no_balance and (obstacle.intensity - 5625).abs() <= 5
}

test "a wall topples when its load times its height outgrows the piles' resistance to a tilt" {
  load = Load { ..truck(0.0, 100.0), level_m: each(3, 5, 20) }
  layer = uniform_soil(elastic(20000.0), no_resistance, elastic(1e6))
  wall = wall_on(layer, [Pile { ..pile_at(0.0), joint: :fixed }], [load])
  obstacle = climb_on(wall).obstacle else panic("it topples")
  expect obstacle.reason is :no_balance

  // This is a long beam-column on an elastic foundation, whose head is free to sway.
  weight_kn = 100.0 * loads.factors(obstacle.intensity).traffic
  rigidity = 8e6 * mesh.second_moment(0.2)
  beta_squared = (4000.0 / (4.0 * rigidity)).sqrt()
  rate = (beta_squared - weight_kn / (4.0 * rigidity)).sqrt()
  resistance = rigidity * (2.0 * rate * rate - beta_squared) / rate
  expect is_within_percent(weight_kn * soil.meters(load.level_m), resistance, 0.5)
}

test "a cap on one hinge has no balance, even if its load hangs below the hinge" {
  load = Load { ..truck(each(0.0, 0.1), 100.0), level_m: -2 }
  wall =
    wall_on(firm_soil(), [pile_at(0.0)], [Load { ..permanent(load.x_m, 100.0), level_m: -2 }, load])
  expect climb_on(wall).obstacle == Obstacle { intensity: 1, reason: :no_balance }
}

test "a stride that Newton's method can't take is split, and the climb goes on" {
  // The traffic unloads springs that have all but yielded, so a whole stride overshoots.
  shaft = Curve { stiffness_kn_m3: 1e6, limit_kpa: 20.0 }
  layer = uniform_soil(elastic(20000.0), shaft, no_resistance)
  piles = Group(Wall { ..off_center_pair(165.0, -300.0), layers: [layer] })
  loaded = raise_load(piles, [0, 1], loads.permanent_only, 100.0).reached
  expect height(loaded) == 1000 and balance.solve(piles, [0, 1], 1250, loaded) is none
  expect raise_load(piles, [0, 1], loads.as_given, 100.0).obstacle is none
}

test "a balance with an unstable pile is no balance, whatever its usage" {
  piles = Group(off_center_pair(0.0, 100.0))
  var state = balance.solve(piles, [0, 1], loads.as_given) else panic("it should balance")
  expect find_obstacle(piles, state, 100.0) is none
  state.shares[each(0, 1)].reduced.is_stable = false
  expect find_obstacle(piles, state, 100.0) == :no_balance
}

test "a climb that goes on from an earlier one meets the same obstacle" {
  piles = Group(off_center_pair(200.0, 100.0))
  start = raise_load(piles, [0, 1], each(1, 1234, loads.as_given, 3188), 100.0).reached
  expect raise_load(piles, [0, 1], loads.highest, 100.0, start).obstacle
    == Obstacle { intensity: 3189, reason: :pile_fails(1, :crushing) }
}

// Statics has the back pile pushed down by 20 kN, less 5 kN for each time the traffic.
test "a pile detaches at the load that pulls its joint too hard, to a thousandth" {
  (joint_tension_kn, intensity) = each((0.0125, 5003), (10.0025, 7001))
  weight = permanent(0.0, 40.0)
  back = Pile { ..pile_at(-1.0), joint_tension_kn }
  wall = wall_on(firm_soil(), [back, pile_at(1.0)], [weight, truck(2.0, 10.0)])
  expect climb_on(wall).obstacle == Obstacle { intensity, reason: :pile_fails(0, :detaching) }
}

test "a joint that's only pushed changes nothing, however weak it is" {
  var wall = off_center_pair(200.0, 100.0)
  for edit pile in wall.piles { pile.joint_tension_kn = 0.01 }
  expect climb_on(wall) == climb_on(off_center_pair(200.0, 100.0))
}

test "a joint, pinned or fixed, holds just its limit and no more" {
  joint: Joint = each(:pinned, :fixed)
  var wall =
    wall_on(firm_soil(), [-1.0, 1.0].map(x => Pile { ..pile_at(x), joint }), [truck(0.0, -8.0)])
  share = (climb_on(wall, loads.as_given).reached else panic("it holds")).shares[0]
  pull_kn = -share.head_force()[along]
  wall.piles[0].joint_tension_kn = pull_kn
  expect usage(Group(wall), share) == Usage { ratio: 1.0, mode: :detaching }
  wall.piles[0].joint_tension_kn = F64.from_bits(pull_kn.bits() - 1)
  expect usage(Group(wall), share).is_failure()
}

fn curve(stiffness_kn_m3: F64, limit_kpa: F64) -> Curve { Curve { stiffness_kn_m3, limit_kpa } }

// Piles of every kind, about a meter apart.
fn random_piles(edit rng: random.Rng, count: Size) -> List<Pile> {
  List.filled_by(count, row => Pile {
    ..pile_at(between(edit rng, -0.2, 0.2) - F64(row)),
    ground_m: soil.Meters.units(-rng.below(1500)),
    diameter_mm: between(edit rng, 160.0, 280.0),
    slant_degrees: if rng.chance(0.25) { between(edit rng, -10.0, 20.0) } else { 0.0 },
    joint: if rng.chance(0.4) { :fixed } else { :pinned },
  })
}

// A light wall under much earth pressure, on piles with little or no shaft friction. Its back piles
// tend to lift off their tips, until the truck sets them down.
fn end_bearing_wall(seed: u32, truck_kn: F64) -> Wall {
  var rng = random.new(seed)
  friction_kpa = if rng.chance(0.6) { 0.0 } else { 10.0.pow(between(edit rng, -3.0, 1.0)) }
  layer = uniform_soil(curve(5000.0, 270.0), curve(30000.0, friction_kpa), curve(1.5e6, 8000.0))
  piles = random_piles(edit rng, 2 + rng.below(3))
  weight = Load {
    ..permanent(between(edit rng, -0.8, -0.2), between(edit rng, 15.0, 60.0)),
    level_m: 1,
    toward_canal_kn: between(edit rng, 4.0, 14.0),
  }

  x_m = between(edit rng, 1.0 - F64(piles.size), -0.5)
  Wall { ..wall_on(layer, piles, [weight, truck(x_m, truck_kn)]), max_movement_mm: 50.0 }
}

// The same on pinned piles, with the weight over the front row. The cap rocks on that row, with
// next to nothing to resist it, until the truck sets it down.
fn rocking_wall(seed: u32, truck_kn: F64) -> Wall {
  var rng = random.new(~seed), wall = end_bearing_wall(seed, truck_kn)
  for edit pile in wall.piles { pile.joint = :pinned }
  wall.loads[0].x_m = wall.piles[0].x_m + between(edit rng, -0.05, 0.05)
  wall.loads[0].level_m = 0
  wall
}

fn expect_no_false_refusal(wall_under: fn(F64) -> Wall) {
  var carried_kn = -1.0, refused_kn = F64.infinity()
  for truck_kn in [30.0, 100.0, 190.0, 700.0] {
    climb = climb_on(wall_under(truck_kn))
    if height(climb.reached) < loads.permanent_only { return }
    carried_kn = max(carried_kn, truck_kn * loads.factors(height(climb.reached)).traffic)
    if climb.obstacle is some(obstacle) and obstacle.reason is :no_balance {
      refused_kn = min(refused_kn, truck_kn * loads.factors(obstacle.intensity).traffic)
    }
  }

  expect carried_kn < refused_kn
}

test "no wall is refused a balance that another weight of its truck shows it has" (seed: u32) {
  expect_no_false_refusal(truck_kn => end_bearing_wall(seed, truck_kn))
}

test "no wall that rocks on one row is refused a balance that another truck shows it has" (
  seed: u32,
) {
  expect_no_false_refusal(truck_kn => rocking_wall(seed, truck_kn))
}

test "a cap that rocks a long way within one thousandth keeps its balance" {
  seed: u32 = each(37, 267, 402, 789)
  expect_no_false_refusal(truck_kn => rocking_wall(seed, truck_kn))
}

// Friction piles in clay, whose timber and joints are too strong to fail. As one pile after another
// begins to sink, the cap's tilt may relieve what the truck had been loading.
fn yielding_wall(seed: u32) -> Wall {
  var rng = random.new(seed)
  shaft = curve(if rng.chance(0.5) { 2e4 } else { 1e5 }, between(edit rng, 8.0, 25.0))
  layer = uniform_soil(curve(2000.0, between(edit rng, 40.0, 200.0)), shaft, curve(15000.0, 300.0))
  piles = random_piles(edit rng, 3 + rng.below(2))
  back_m = 1.0 - F64(piles.size)
  weight = permanent(back_m / 2.0, 30.0, between(edit rng, 0.0, 6.0))
  truck_kn = between(edit rng, 100.0, 800.0)
  traffic = truck(between(edit rng, back_m, 0.0), truck_kn, between(edit rng, 0.0, 0.12) * truck_kn)
  with_limit(wall_on(layer, piles, [weight, traffic]), :timber, 100.0)
}

// Something that the file puts a limit on. Timber's is a multiple of the samples' strengths.
type Gauge = timber | movement | joint(Size)

fn with_limit(take wall: Wall, gauge: Gauge, limit: F64) -> Wall {
  match gauge {
    :timber => wall.timber = Timber {
      ..samples.timber,
      bending_mpa: limit * samples.timber.bending_mpa,
      compression_mpa: limit * samples.timber.compression_mpa,
      tension_mpa: limit * samples.timber.tension_mpa,
      shear_mpa: limit * samples.timber.shear_mpa,
    }
    :movement => wall.max_movement_mm = limit
    :joint(pile) => wall.piles[pile].joint_tension_kn = limit
  }

  wall
}

// The limit that each of these states would just reach.
fn readings(wall: Wall, gauge: Gauge, states: [Equilibrium]) -> List<F64> {
  // With timber this weak, no other mode of failure comes near.
  piles = Group(with_limit(wall, :timber, 0.01))
  states.map(state => match gauge {
    :timber =>
      0.01 * (state.shares.map(share => usage(piles, share).ratio).max() else panic("it has piles"))
    :movement => movement.largest_mm(piles, state.cap)
    :joint(pile) => -state.shares[pile].head_force()[along]
  })
}

// Solves forty loads on the way up, and then sets each limit so that a peak among them is over it.
fn expect_no_missed_overload(wall: Wall) {
  piles = Group(wall)
  highest = height(climb_on(wall).reached)
  var states = List<Equilibrium>()
  for part in 1..=40 {
    intensity = loads.permanent_only + (highest - loads.permanent_only) * part / 40
    found = balance.solve(piles, piles.all_piles(), intensity, states.last(), method: :short_steps)
    expect found is not none
    if found is some(state) { states.push(state) }
  }

  gauges: List<Gauge> = [:timber, :movement]
  for gauge in gauges + piles.all_piles().map(pile => Gauge.joint(pile)) {
    values = readings(wall, gauge, states)
    for at in 1..values.size - 1 {
      if values[at] < max(values[at - 1], max(values[at + 1], 0.02)) { continue }
      limited = with_limit(wall, gauge, values[at] / 1.0101)
      expect height(climb_on(limited).reached) < states[at].stage.intensity
    }
  }
}

test "no load on the way up to an allowable one is more than 1% over a limit" (seed: u32) {
  expect_no_missed_overload(yielding_wall(seed))
}

// Only about one wall in four has such a peak, and a quick run draws just a few.
test "no load on the way up is more than 1% over a limit, on fifty walls that yield" {
  expect_no_missed_overload(yielding_wall(u32(each(0..50))))
}

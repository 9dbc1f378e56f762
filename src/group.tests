import ./beam { across, turning }
import ./samples {
  elastic, firm_soil, is_within_percent, no_resistance, pile_at, truck, uniform_soil, wall_on,
}
import ./spring { Curve }
import ./wall { Load }

fn solve(wall: Wall, intensity: Intensity = loads.as_given) -> Equilibrium? {
  group = Group(wall)
  group.balance(group.all_piles(), intensity, none)
}

fn head_forces(wall: Wall, axis: Int, intensity: Intensity = loads.as_given) -> List<F64> {
  state = solve(wall, intensity) else panic("it should balance")
  state.shares.map(share => share.head_force()[axis])
}

fn expect_near(values: [F64], expected: [F64], within: F64 = 0.01) {
  expect values.size == expected.size
  for at, value in values { expect value.is_near(expected[at], within) }
}

fn row_of_three() -> List<Pile> { [pile_at(-1.0), pile_at(0.0), pile_at(1.0)] }

test "equal piles share an eccentric load as V/n + Mx/sum(x^2)" {
  expect_near(head_forces(wall_on(firm_soil(), row_of_three(), [truck(0.5, 6.0)]), along), [
    0.5, 2.0, 3.5,
  ])
}

test "a push above the heads, and a moment, press down the pile nearest the canal" {
  push = Load { ..truck(0.0, 9.0, 0.3), level_m: 2, moment_knm: 1.4 }
  wall = wall_on(firm_soil(), row_of_three(), [push])
  expect_near(head_forces(wall, along), [2.0, 3.0, 4.0])
  expect_near(head_forces(wall, across), [0.1, 0.1, 0.1])
}

test "the permanent load goes on first, and then only the traffic rises" {
  weight = Load { ..truck(0.0, 6.0), kind: :permanent }
  wall = wall_on(firm_soil(), row_of_three(), [weight, truck(0.0, 3.0)])
  expect_near(head_forces(wall, along, 500), [1.0, 1.0, 1.0])
  expect_near(head_forces(wall, along, 1000), [2.0, 2.0, 2.0])
  expect_near(head_forces(wall, along, 3500), [4.5, 4.5, 4.5])
}

test "in very soft soil, slanted piles carry a push as a truss does" {
  layer = uniform_soil(elastic(10.0), elastic(20000.0), no_resistance)
  slanted = Pile { ..pile_at(0.0), slant_degrees: 30.0 }
  wall = wall_on(layer, [slanted, pile_at(0.0), pile_at(-2.0)], [truck(-1.0, 8.0, 1.0)])
  expect_near(head_forces(wall, along), [2.0, 4.0 - 3.0.sqrt(), 4.0])
}

test "as the soil under one pile yields, the others take more of the load" {
  shaft = Curve { stiffness_kn_m3: 5000.0, limit_kpa: 20.0 }
  piles = [pile_at(-1.0), Pile { ..pile_at(0.0), tip_m: -5 }, pile_at(1.0)]
  wall = wall_on(uniform_soil(elastic(20000.0), shaft, no_resistance), piles, [truck(0.0, 300.0)])
  light = head_forces(wall, along, 1001)
  heavy = head_forces(wall, along)
  expect is_within_percent(light[1], 0.3 * 0.2391, 0.1)  // From each pile's tanh(length * decay).
  expect is_within_percent(heavy[1], 60.0, 1.0)          // It has a fifth of the shafts' area.
}

test "there is no balance beyond what the soil can carry" {
  shaft = Curve { stiffness_kn_m3: 5000.0, limit_kpa: 20.0 }
  layer = uniform_soil(elastic(20000.0), shaft, no_resistance)
  expect solve(wall_on(layer, row_of_three(), [truck(0.0, 370.0)])) is not none
  expect solve(wall_on(layer, row_of_three(), [truck(0.0, 378.0)])) is none
}

test "a cap on one hinge or on nothing has no balance, even with the load right above it" {
  x = each(0.0, 0.1, 7.3)
  wall = wall_on(firm_soil(), [pile_at(x), pile_at(x), pile_at(x), pile_at(-1.0)], [truck(x, 1.0)])
  expect Group(wall).balance([0, 1, 2], loads.as_given, none) is none
  expect Group(wall).balance([], each(0, loads.as_given), none) is none
}

test "one fixed pile holds a cap by its moment" {
  wall = wall_on(firm_soil(), [Pile { ..pile_at(0.0), joint: :fixed }], [truck(0.5, 2.0)])
  expect_near(head_forces(wall, turning), [1.0])
}

test "the check rejects forces that are a little off, or that aren't numbers" {
  wall = wall_on(firm_soil(), row_of_three(), [truck(0.5, 6.0)])
  var state = solve(wall) else panic("it should balance")
  expect Group(wall).is_converged(state)
  error = each(0.001, F64.nan(), F64.infinity())
  axis = each(0..4)
  if axis < 3 {
    state.shares[1].reduced.force[axis] += error
  } else {
    state.shares[1].reduced.imbalance += error
  }

  expect not Group(wall).is_converged(state)
}

test "each head moves as a point of the rigid cap, even from a start in which it didn't" {
  slanted = Pile { ..pile_at(1.0), head_m: 0.6, slant_degrees: 30.0, joint: :fixed }
  piles = Group(wall_on(firm_soil(), [pile_at(-1.0), slanted], [truck(0.5, 60.0, 5.0)]))
  var start = piles.balance([0, 1], loads.as_given, none) else panic("it should balance")
  expected = start.cap
  start.cap[each(0..3)] += 1e-4
  state = piles.balance([0, 1], loads.as_given, start) else panic("it should balance")
  expect_near(state.cap, expected, 1e-8)

  // This head is 1 m nearer the canal than the middle of the two, and 0.3 m higher. It swings
  // on an arc, which is taken to the square of the tilt.
  tilt = state.cap[2]
  out = state.cap[0] + 0.3 * tilt - tilt * tilt / 2.0
  down = state.cap[1] + tilt + 0.3 * tilt * tilt / 2.0
  cos = 0.75.sqrt()
  head = state.shares[1].shape.last_items(3)
  expect_near(head, [tilt, 0.5 * out + cos * down, cos * out - 0.5 * down], 1e-15)
}

fn rock() -> soil.Layer { uniform_soil(elastic(1e7), elastic(1e7), elastic(1e7)) }

test "a straight pile is stable up to Euler's load, and not above it" {
  thin = Pile { ..pile_at(0.0), ground_m: -8, tip_m: -9, diameter_mm: 60.0 }
  (down_kn, is_stable) = each((1385.0, true), (1415.0, false))
  wall = wall_on(rock(), [pile_at(-1.0), thin, pile_at(1.0)], [truck(0.0, down_kn)])
  state = solve(wall) else panic("it should balance")
  euler_load = 1.575
  force = state.shares[1].head_force()[along]
  expect is_within_percent(force, euler_load, 2.0) and (force < euler_load) == is_stable
  expect state.shares.map(share => share.reduced.is_stable) == [true, is_stable, true]
}

test "piles don't hold the cap if they give way in any one direction" {
  wall = wall_on(firm_soil(), [Pile { ..pile_at(0.0), joint: :fixed }], [truck(0.5, 2.0)])
  var state = solve(wall) else panic("it should balance")
  expect Group(wall).holds_cap(state)
  axis = each(0..3)
  state.shares[0].reduced.stiffness[axis][axis] *= each(-1.0, 0.0, F64.nan())
  expect not Group(wall).holds_cap(state)
}

test "a forecast has the rates at which a balance changes with the load" {
  shaft = Curve { stiffness_kn_m3: 5000.0, limit_kpa: 20.0 }
  layer = uniform_soil(Curve { ..shaft, limit_kpa: 100.0 }, shaft, no_resistance)
  slanted = Pile { ..pile_at(1.0), ground_m: -2, slant_degrees: 10.0, joint: :fixed }
  load = Load { ..truck(0.2, 150.0, 20.0), level_m: 2 }
  piles = Group(wall_on(layer, [pile_at(-1.0), pile_at(0.0), slanted], [load]))
  before = piles.balance([0, 1, 2], 1900, none) else panic("it should balance")
  after = piles.balance([0, 1, 2], 1901, before) else panic("it should balance")

  // This goes a hundred times as far as that thousandth.
  forecast = piles.forecast(before, loads.factors(2000))
  for axis in 0..3 {
    change = 100.0 * (after.cap[axis] - before.cap[axis])
    expect is_within_percent(forecast.cap[axis] - before.cap[axis], change, 1.0)
  }

  for at, pile in forecast.piles {
    compression = before.shares[at].head_force()[along]
    change = 100.0 * (after.shares[at].head_force()[along] - compression)
    expect is_within_percent(pile.head_force[along] - compression, change, 1.0)
    in_timber = piles.members[at].beam.reduce(pile.shape).force[along]
    expect is_within_percent(in_timber - compression, change, 1.0)
  }
}

test "a balance stays as it is under a rise in load that's within the tolerance" {
  weight = Load { ..truck(0.5, 60.0), kind: :permanent }
  piles = Group(wall_on(firm_soil(), row_of_three(), [weight, truck(0.0, 1e-4)]))
  before = piles.balance([0, 1, 2], loads.permanent_only, none) else panic("it should balance")
  expect piles.balance([0, 1, 2], 1001, before)
    == Equilibrium { ..before, stage: Stage { intensity: 1001 } }
}

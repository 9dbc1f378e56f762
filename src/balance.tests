import ./beam { across, along, turning }
import ./loads { Intensity }
import ./samples {
  canal, elastic, expect_near, firm_soil, is_within_percent, no_resistance, permanent, pile_at,
  row_of_three, truck, uniform_soil, wall_on,
}
import ./spring { Curve }
import ./wall { Load, Pile, Wall }

// Looks for a balance by one method, from `near` or else from rest.
pub fn solve(
  piles: Group,
  standing: [Size],
  intensity: Intensity,
  near: Equilibrium? = none,
  method: Method = :whole_steps,
) -> Equilibrium? {
  from = near else equilibrium.at_rest(piles, standing)
  find(piles, standing, from, Stage { intensity }, [method])?.state
}

pub fn solve_wall(wall: Wall, intensity: Intensity = loads.as_given) -> Equilibrium? {
  piles = Group(wall)
  solve(piles, piles.all_piles(), intensity)
}

fn head_forces(wall: Wall, axis: Int, intensity: Intensity = loads.as_given) -> List<F64> {
  state = solve_wall(wall, intensity) else panic("it should balance")
  state.shares.map(share => share.head_force()[axis])
}

test "equal piles share an eccentric load as V/n + Mx/sum(x^2)" {
  expect_near(head_forces(wall_on(firm_soil(), row_of_three(), [truck(0.5, 6.0)]), along), [
    0.5, 2.0, 3.5,
  ])
}

test "a push above the heads, and a moment, press down the pile nearest the canal" {
  push = Load { ..truck(0.0, 9.0, 0.3), level_m: 2, moment_knm: 1.4 }
  wall = wall_on(firm_soil(), row_of_three(), [push])
  expect_near(head_forces(wall, along), [2.0, 3.0, 4.0])
  expect_near(head_forces(wall, across), [0.1, 0.1, 0.1])
}

test "the permanent load goes on first, and then only the traffic rises" {
  weight = permanent(0.0, 6.0)
  wall = wall_on(firm_soil(), row_of_three(), [weight, truck(0.0, 3.0)])
  expect_near(head_forces(wall, along, 500), [1.0, 1.0, 1.0])
  expect_near(head_forces(wall, along, 1000), [2.0, 2.0, 2.0])
  expect_near(head_forces(wall, along, 3500), [4.5, 4.5, 4.5])
}

test "in very soft soil, slanted piles carry a push as a truss does" {
  layer = uniform_soil(elastic(10.0), elastic(20000.0), no_resistance)
  slanted = Pile { ..pile_at(0.0), slant_degrees: 30.0 }
  wall = wall_on(layer, [slanted, pile_at(0.0), pile_at(-2.0)], [truck(-1.0, 8.0, 1.0)])
  expect_near(head_forces(wall, along), [2.0, 4.0 - 3.0.sqrt(), 4.0])
}

test "as the soil under one pile yields, the others take more of the load" {
  shaft = Curve { stiffness_kn_m3: 5000.0, limit_kpa: 20.0 }
  piles = [pile_at(-1.0), Pile { ..pile_at(0.0), tip_m: -5 }, pile_at(1.0)]
  wall = wall_on(uniform_soil(elastic(20000.0), shaft, no_resistance), piles, [truck(0.0, 300.0)])
  light = head_forces(wall, along, 1001)
  heavy = head_forces(wall, along)
  expect is_within_percent(light[1], 0.3 * 0.2391, 0.1)  // From each pile's tanh(length * decay).
  expect is_within_percent(heavy[1], 60.0, 1.0)          // It has a fifth of the shafts' area.
}

test "there is no balance beyond what the soil can carry" {
  shaft = Curve { stiffness_kn_m3: 5000.0, limit_kpa: 20.0 }
  layer = uniform_soil(elastic(20000.0), shaft, no_resistance)
  expect solve_wall(wall_on(layer, row_of_three(), [truck(0.0, 370.0)])) is not none
  expect solve_wall(wall_on(layer, row_of_three(), [truck(0.0, 378.0)])) is none
}

test "a cap on one hinge or on nothing has no balance, even with the load right above it" {
  x = each(0.0, 0.1, 7.3)
  wall = wall_on(firm_soil(), [pile_at(x), pile_at(x), pile_at(x), pile_at(-1.0)], [truck(x, 1.0)])
  expect solve(Group(wall), [0, 1, 2], loads.as_given) is none
  expect solve(Group(wall), [], each(0, loads.as_given)) is none
}

test "one fixed pile holds a cap by its moment" {
  wall = wall_on(firm_soil(), [Pile { ..pile_at(0.0), joint: :fixed }], [truck(0.5, 2.0)])
  expect_near(head_forces(wall, turning), [1.0])
}

test "a balance stays as it is under a rise in load that's within the tolerance" {
  weight = permanent(0.5, 60.0)
  piles = Group(wall_on(firm_soil(), row_of_three(), [weight, truck(0.0, 1e-4)]))
  before = solve(piles, [0, 1, 2], loads.permanent_only) else panic("it should balance")
  expect solve(piles, [0, 1, 2], 1001, before)
    == Equilibrium { ..before, stage: Stage { intensity: 1001 } }
}

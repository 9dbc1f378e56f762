import math { pi }
import ./balance
import ./equilibrium { Equilibrium }
import ./group { Group }
import ./loads
import ./samples {
  elastic, firm_soil, is_within_percent, no_resistance, pile_at, rock, timber, truck, uniform_soil,
  wall_on,
}
import ./soil { Layer }
import ./wall { Pile }

// A section of 200 mm has an area of pi / 100 m2, and a section modulus of pi / 4000 m3.
fn section_usage(compression: F64, shear: F64, moment: F64) -> Usage {
  node = mesh.Node { level: 0.0, diameter: 0.2 }
  timber_usage(Section { node, compression, shear, moment }, timber)
}

fn Usage.is_about(self, ratio: F64, mode: Mode) -> Bool {
  is_within_percent(@ratio, ratio, 0.5) and @mode == mode
}

// The usage of the middle one of three piles, where the outer two are stout.
fn middle_usage(layer: Layer, middle: Pile, down_kn: F64) -> (Usage, F64) {
  group = Group(wall_on(layer, [pile_at(-1.0), middle, pile_at(1.0)], [truck(0.0, down_kn)]))
  state = balance.solve(group, [0, 1, 2], loads.as_given) else panic("it should balance")
  share = state.shares[1]
  (usage(group.members[1].beam, share.shape, timber), share.head_force()[along])
}

test "each of the timber's strengths limits its own kind of force" {
  expect section_usage(100.0 * pi, 0.0, 0.0).is_about(1.0, :crushing)
  expect section_usage(-80.0 * pi, 0.0, 0.0).is_about(1.0, :tearing)
  expect section_usage(0.0, each(15.0, -15.0) * pi, 0.0).is_about(1.0, :shearing)
  expect section_usage(0.0, 0.0, each(4.0, -4.0) * pi).is_about(1.0, :bending)
}

test "axial force and bending add up" {
  expect section_usage(70.0 * pi, 0.0, 2.0 * pi).is_about(1.2, :crushing)
  expect section_usage(-24.0 * pi, 0.0, 2.0 * pi).is_about(0.8, :bending)
}

test "a pile fails above a usage of 1, or if that isn't a number" {
  expect not Usage { ratio: 1.0, mode: :bending }.is_failure()
  expect Usage { ratio: each(1.0001, F64.nan()), mode: :bending }.is_failure()
}

test "a pile fails when its tip has moved a tenth of its diameter" {
  layer = uniform_soil(elastic(20000.0), elastic(10.0), no_resistance)
  force = 0.02 * 10.0 * pi * 0.2 * 10.0
  expect middle_usage(layer, pile_at(0.0), 3.0 * force).0.is_about(1.0, :sinking)
  expect middle_usage(layer, pile_at(0.0), -1.5 * force).0.is_about(0.5, :pulling_out)
}

test "a thin pile in deep water buckles at Euler's load, and is seen to be past it" {
  thin = Pile {
    ..pile_at(0.0),
    ground_m: -8,
    tip_m: -9,
    diameter_mm: 60.0,
    joint: each(:pinned, :fixed),
  }

  (found, force) = middle_usage(rock(), thin, each(1000.0, 2000.0))

  // The pile acts as if it were clamped at a depth of (4 EI / k)^(1/4), which is 7.6 cm.
  length = 8.076 * if thin.joint is :pinned { 0.6992 } else { 0.5 }
  euler_load = pi * pi * 8e6 * mesh.second_moment(0.06) / (length * length)
  expect found.is_about(force / (0.9 * euler_load), :buckling)
}

test "a pile that has bowed out under its buckling load has failed, though it's in balance" {
  thin = Pile { ..pile_at(0.0), ground_m: -8, tip_m: -9, diameter_mm: 60.0 }
  group = Group(wall_on(rock(), [pile_at(-1.0), thin, pile_at(1.0)], [truck(0.0, 2000.0, 200.0)]))
  var state: Equilibrium? = none
  for intensity in 1010..=2000 by 10 { state = balance.solve(group, [0, 1, 2], intensity, state) }

  share = (state else panic("it should balance")).shares[1]
  expect is_within_percent(share.head_force()[along], 1.575, 1.0)  // Euler's load
  expect usage(group.members[1].beam, share.shape, timber).is_about(1.0 / 0.9, :buckling)
}

test "a stout buried pile is crushed before it buckles" {
  (found, force) = middle_usage(firm_soil(), pile_at(0.0), 600.0)
  expect force.is_near(200.0, 0.01) and found.is_about(2.0 / pi, :crushing)
}

test "a section whose forces aren't numbers fails the whole pile" {
  pile = Group(wall_on(firm_soil(), [pile_at(0.0)])).members[0].beam
  var shape = pile.at_rest()
  expect not usage(pile, shape, timber).is_failure()
  shape[shape.size / 2] = F64.nan()
  expect usage(pile, shape, timber).is_failure()
}

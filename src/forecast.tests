import ./balance
import ./samples { is_within_percent, no_resistance, pile_at, truck, uniform_soil, wall_on }
import ./spring { Curve }
import ./wall { Load, Pile }

test "a forecast has the rates at which a balance changes with the load" {
  shaft = Curve { stiffness_kn_m3: 5000.0, limit_kpa: 20.0 }
  layer = uniform_soil(Curve { ..shaft, limit_kpa: 100.0 }, shaft, no_resistance)
  slanted = Pile { ..pile_at(1.0), ground_m: -2, slant_degrees: 10.0, joint: :fixed }
  load = Load { ..truck(0.2, 150.0, 20.0), level_m: 2 }
  piles = Group(wall_on(layer, [pile_at(-1.0), pile_at(0.0), slanted], [load]))
  before = balance.solve(piles, [0, 1, 2], 1900) else panic("it should balance")
  after = balance.solve(piles, [0, 1, 2], 1901, before) else panic("it should balance")

  // This goes a hundred times as far as that thousandth.
  expected = Forecast(piles, before, loads.factors(2000))
  for axis in 0..3 {
    change = 100.0 * (after.cap[axis] - before.cap[axis])
    expect is_within_percent(expected.cap[axis] - before.cap[axis], change, 1.0)
  }

  for at, pile in expected.piles {
    compression = before.shares[at].head_force()[along]
    change = 100.0 * (after.shares[at].head_force()[along] - compression)
    expect is_within_percent(pile.head_force[along] - compression, change, 1.0)
    in_timber = piles.members[at].beam.reduce(pile.shape).force[along]
    expect is_within_percent(in_timber - compression, change, 1.0)
  }
}

const clay = Curve { stiffness_kn_m3: 4000.0, limit_kpa: 80.0 }

test "a spring starts at its full stiffness" {
  expect clay.at(0.0) == Response { stress: 0.0, slope: 4000.0 }
}

test "where an elastic spring would reach the limit, the stress is half of it" {
  expect clay.at(0.02) == Response { stress: 40.0, slope: 1000.0 }
  expect clay.at(-0.02) == Response { stress: -40.0, slope: 1000.0 }
}

test "more movement gives more stress and less stiffness, up to the limit" (millimeters: u16) {
  near = clay.at(F64(millimeters) / 1000.0)
  far = clay.at((F64(millimeters) + 1.0) / 1000.0)
  expect near.stress < far.stress < 80.0
  expect near.slope > far.slope > 0.0
  expect near.slope > (far.stress - near.stress) * 1000.0 > far.slope
}

test "soil with a limit of zero resists nothing" {
  slurry = Curve { stiffness_kn_m3: 4000.0, limit_kpa: 0.0 }
  expect slurry.at(each(0.0, 0.5)) == Response { stress: 0.0, slope: 0.0 }
}

fn spots_of(from_m: Spot, to_m: Spot, step_m: Step = 0.25) -> List<Spot> {
  Strip { vehicle: "truck", from_m, to_m, step_m }.spots()
}

test "a strip's spots are its ends and each whole step between them" {
  expect spots_of(-2.6, 0, 0.75) == [-2.6, -1.85, -1.1, -0.35, 0]
  expect spots_of(-0.3, 0, 0.1) == [-0.3, -0.2, -0.1, 0]
  expect spots_of(0, 0.251) == [0, 0.25, 0.251]
}

test "a strip may be shorter than a step, or just one spot" {
  expect spots_of(-1000, 1000, Meters.units(Int.max_value())) == [-1000, 1000]
  expect spots_of(-0.3, -0.3) == [-0.3]
}

fn layer(top_m: Level, bottom_m: Level, tip_limit_kpa: F64 = 100.0) -> Layer {
  curve = Curve { stiffness_kn_m3: 1000.0, limit_kpa: 50.0 }
  tip = Curve { stiffness_kn_m3: 1000.0, limit_kpa: tip_limit_kpa }
  Layer { name: "soil", top_m, bottom_m, lateral: curve, shaft: curve, tip }
}

test "layers that meet cover a pile, in any order" {
  expect find_gap_or_overlap([layer(-2, -5), layer(-5, -12)], -2, -12) is none
  expect find_gap_or_overlap([layer(-5, -14), layer(0, -5)], -2, -12) is none
}

test "a gap of a millimeter is found, at the top, in the middle or at the tip" {
  expect find_gap_or_overlap([layer(-2.001, -12)], -2, -12) == -2
  expect find_gap_or_overlap([layer(-2, -5), layer(-5.001, -12)], -2, -12) == -5
  expect find_gap_or_overlap([layer(-2, -11.999)], -2, -12) == -11.999
  expect find_gap_or_overlap([], -2, -12) == -2
}

test "an overlap is found, even if one layer is inside another" {
  expect find_gap_or_overlap([layer(-2, -5), layer(-4.999, -12)], -2, -12) == -4.999
  expect find_gap_or_overlap([layer(-2, -12), layer(-6, -7)], -2, -12) == -6
  expect find_gap_or_overlap([layer(-2, -12), layer(-2, -12)], -2, -12) == -2
}

test "soil that the pile doesn't pass through may have gaps and overlaps" {
  layers = [layer(3, 1), layer(0, -12), layer(-12, -20), layer(-15, -30)]
  expect find_gap_or_overlap(layers, -2, -12) is none
}

test "a tip on a boundary bears on the weaker layer" {
  layers = [layer(0, -5, 300.0), layer(-5, -9, 8000.0), layer(-9, -12, 500.0)]
  expect tip_curve(layers, -5)?.limit_kpa == 300.0
  expect tip_curve(layers, -5.001)?.limit_kpa == 8000.0
  expect tip_curve(layers, -9)?.limit_kpa == 500.0
  expect tip_curve(layers, -13) is none
}

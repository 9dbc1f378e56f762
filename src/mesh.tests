import ./samples { elastic, pile_at, timber, uniform_soil }

// The total area of the springs that have this stiffness.
fn Mesh.area_with(self, stiffness_kn_m3: F64) -> F64 {
  var total = 0.0
  for element in @elements {
    for each in element.springs {
      if each.curve.stiffness_kn_m3 == stiffness_kn_m3 { total += each.area }
    }
  }

  total
}

fn layer(top_m: soil.Level, bottom_m: soil.Level, stiffness: F64) -> Layer {
  curve = elastic(stiffness)
  Layer { ..uniform_soil(curve, elastic(stiffness + 1.0), curve), top_m, bottom_m }
}

test "each layer acts on just the part of the pile that's in it, and none above the ground" {
  layers = [layer(-4.001, -20, 3000.0), layer(0, -4, 1000.0), layer(-4, -4.001, 2000.0)]
  mesh = Mesh(Pile { ..pile_at(0.0), ground_m: -1.5 }, timber, layers)
  expect mesh.area_with(1000.0).is_near(0.2 * 2.5, 1e-12)
  expect mesh.area_with(2000.0).is_near(0.2 * 0.001, 1e-12)
  expect mesh.area_with(3000.0).is_near(0.2 * 5.999, 1e-12)
  expect mesh.area_with(3001.0).is_near(pi * 0.2 * 5.999, 1e-12)
}

test "a slanted pile is longer, and its lateral factor leaves the shaft alone" {
  pile = Pile { ..pile_at(0.0), slant_degrees: -60.0, lateral_factor: 0.25 }
  mesh = Mesh(pile, timber, [layer(0, -20, 1000.0)])
  expect (mesh.spacing * F64(mesh.elements.size)).is_near(20.0, 1e-9)
  expect mesh.area_with(1000.0).is_near(0.25 * 0.2 * 20.0, 1e-9)
  expect mesh.area_with(1001.0).is_near(pi * 0.2 * 20.0, 1e-9)
}

test "a tapered pile narrows from its head to its tip" {
  mesh = Mesh(Pile { ..pile_at(0.0), tip_diameter_mm: 100.0 }, timber, [layer(0, -20, 1000.0)])
  expect mesh.nodes.first() == Node { level: -10.0, diameter: 0.1 }
  expect mesh.nodes.last() == Node { level: 0.0, diameter: 0.2 }
  expect mesh.area_with(1000.0).is_near(0.15 * 10.0, 1e-12)
}

test "stiffer soil gets shorter elements, if the pile reaches it" {
  soft = Mesh(pile_at(0.0), timber, [layer(0, -10, 1000.0), layer(-10, -20, 16000.0)])
  stiff = Mesh(pile_at(0.0), timber, [layer(0, -9, 1000.0), layer(-9, -20, 16000.0)])
  expect soft.elements.size == 23 and stiff.elements.size == 46
}

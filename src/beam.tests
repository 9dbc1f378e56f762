// Single piles, compared with formulas from textbooks.
import math { pi }
import ./samples {
  elastic, firm_soil, is_within_percent, no_resistance, pile_at, uniform_soil, wall_on,
}
import ./soil { Layer }
import ./spring { Curve }

const bending_rigidity = 8e6 * pi * 0.0016 / 64.0
const axial_rigidity = 8e6 * pi * 0.01

fn beam_in(layer: Layer, pile: Pile = pile_at(0.0)) -> Beam { Beam(pile, wall_on(layer, [pile])) }

// Moves the head in twenty steps, and lets the pile settle after each.
fn Beam.pushed(self, head: Triple) -> Shape {
  var shape = @at_rest()
  for _ in 0..20 {
    shape = moved_by(shape, @reduce(shape).correction(head), 1.0 / 20.0)
    for _ in 0..8 { shape = moved_by(shape, @reduce(shape).correction([0.0; 3])) }
  }

  expect @reduce(shape).imbalance < 1e-6
  shape
}

fn Beam.head_after(self, head: Triple) -> Section {
  @sections(@pushed(head)).last() else panic("there's a head")
}

// Hetenyi's parameter, for a pile of 200 mm in soil of 20,000 kN/m3.
fn beta() -> F64 { (4000.0 / (4.0 * bending_rigidity)).sqrt().sqrt() }

test "a long pinned pile matches Hetenyi's beam on an elastic foundation" {
  beam = beam_in(firm_soil())
  sections = beam.sections(beam.pushed([0.0, 0.0, 1e-5]))
  head = sections[sections.size - 1]
  expect is_within_percent(head.shear, 1e-5 * 4000.0 / (2.0 * beta()), 0.1)
  expect head.moment.abs() < 1e-9
  peak = sections.map(section => section.moment.abs()).max() else panic("there are sections")
  expect is_within_percent(peak, 0.3224 * head.shear / beta(), 1.5)
}

test "a fixed head is twice as stiff, and takes a moment" {
  head = beam_in(firm_soil(), Pile { ..pile_at(0.0), joint: :fixed }).head_after([0.0, 0.0, 1e-5])
  expect is_within_percent(head.shear, 1e-5 * 4000.0 / beta(), 0.1)
  expect is_within_percent(head.moment, -head.shear / (2.0 * beta()), 0.1)
}

test "a pile that stands in water bends as a cantilever above the ground" {
  beam = beam_in(firm_soil(), Pile { ..pile_at(0.0), ground_m: -2 })
  flexibility = ((1.0 + 2.0 * beta()).powi(3) + 0.5) / (3.0 * bending_rigidity * beta().powi(3))
  expect is_within_percent(beam.head_after([0.0, 0.0, 1e-5]).shear, 1e-5 / flexibility, 0.1)
}

test "a pile sinks as a bar on elastic springs does" {
  decay = (20000.0 * pi * 0.2 / axial_rigidity).sqrt()
  tip_ratio = 1e6 * pi * 0.01 / (axial_rigidity * decay)
  shaft_ratio = (decay * 10.0).tanh()
  stiffness = axial_rigidity * decay * (tip_ratio + shaft_ratio) / (1.0 + tip_ratio * shaft_ratio)
  beam = beam_in(firm_soil())
  expect is_within_percent(beam.head_after([0.0, 1e-5, 0.0]).compression, 1e-5 * stiffness, 0.1)
  expect is_within_percent(beam.reduce(beam.at_rest()).stiffness[along][along], stiffness, 0.1)
}

test "the shaft and the tip carry their limits, and the tip can't pull" {
  shaft = Curve { stiffness_kn_m3: 20000.0, limit_kpa: 10.0 }
  tip = Curve { stiffness_kn_m3: 1e6, limit_kpa: 500.0 }
  beam = beam_in(uniform_soil(elastic(20000.0), shaft, tip))
  friction = 10.0 * pi * 0.2 * 10.0
  bearing = 500.0 * pi * 0.01
  expect is_within_percent(beam.head_after([0.0, 1.0, 0.0]).compression, friction + bearing, 0.1)
  expect is_within_percent(beam.head_after([0.0, -1.0, 0.0]).compression, -friction, 0.1)
  expect is_within_percent(beam.pull_limit(), friction, 0.001)
}

test "a short pile plows through the soil at the load that statics gives" {
  lateral = Curve { stiffness_kn_m3: 1e5, limit_kpa: 1.0 }
  beam =
    beam_in(uniform_soil(lateral, no_resistance, no_resistance), Pile { ..pile_at(0.0), tip_m: -2 })
  limit = (2.0.sqrt() - 1.0) * 1.0 * 0.2 * 2.0
  expect is_within_percent(beam.head_after([0.0, 0.0, 0.005]).shear, limit, 2.0)
}

test "compression makes a pile softer sideways, as the formula for a beam-column says" {
  beam = beam_in(uniform_soil(elastic(20000.0), no_resistance, elastic(1e6)))
  head = beam.head_after([0.0, 0.04, 1e-5])
  load_term = head.compression / (4.0 * bending_rigidity)
  rate = (beta().powi(2) - load_term).sqrt()
  stiffness = bending_rigidity * beta().powi(2) * (2.0 * beta().powi(2) - 4.0 * load_term) / rate
  expect head.compression > 500.0
  expect is_within_percent(head.shear, 1e-5 * stiffness, 0.5)
}

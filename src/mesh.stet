// Cuts a pile into beam elements of equal length, and attaches the soil to them as springs.
//
// Lengths are in meters and forces in kilonewtons. Nodes are numbered from the tip up to the head.
// Each has three unknowns: its rotation, its movement down the pile, and its movement across it.
import math { pi }
import ./soil { Layer, meters }
import ./spring { Curve }
import ./wall { Pile, Timber }

pub const node_size = 3
pub const element_size = 6

// One number for each unknown of an element's lower node, and then of its upper one.
pub type Vector = [F64; element_size]

// A spring's movement is the sum of the element's unknowns, each times its weight.
pub data Spring { curve: Curve, area: F64, weights: Vector }

pub data Node { level: F64, diameter: F64 }
pub data Element { axial_rigidity: F64, bending_rigidity: F64, springs: List<Spring> }
pub data Mesh { spacing: F64, nodes: List<Node>, elements: List<Element>, tip: Curve }

pub fn section_area(diameter: F64) -> F64 { pi * diameter.powi(2) / 4.0 }
pub fn second_moment(diameter: F64) -> F64 { pi * diameter.powi(4) / 64.0 }

// The layers have to cover the pile.
pub fn Mesh.new(pile: Pile, timber: Timber, layers: [Layer]) -> Mesh {
  modulus = timber.modulus_mpa * 1000.0
  length = (meters(pile.head_m) - meters(pile.tip_m)) / pile.slant_degrees.to_radians().cos()
  crossed = layers.filter(layer => layer.top_m > pile.tip_m and layer.bottom_m < pile.buried_top())
  count = element_count(pile, length, modulus, crossed)
  spacing = length / F64(count)
  nodes = List.filled_by(count + 1, index => node_at(pile, F64(index) / F64(count)))
  elements = List.filled_by(count, index => {
    diameter = (nodes[index].diameter + nodes[index + 1].diameter) / 2.0
    Element {
      axial_rigidity: modulus * section_area(diameter),
      bending_rigidity: modulus * second_moment(diameter),
      springs: springs_between(nodes[index], nodes[index + 1], spacing, pile, crossed),
    }
  })

  tip = soil.tip_curve(layers, pile.tip_m) else panic("a layer covers the tip")
  Mesh { spacing, nodes, elements, tip }
}

// `height` is 0 at the tip and 1 at the head.
fn node_at(pile: Pile, height: F64) -> Node {
  tip_diameter_mm = pile.tip_diameter_mm else pile.diameter_mm
  Node {
    level: between(meters(pile.tip_m), meters(pile.head_m), height),
    diameter: between(tip_diameter_mm, pile.diameter_mm, height) / 1000.0,
  }
}

fn between(start: F64, end: F64, fraction: F64) -> F64 { start + (end - start) * fraction }

// A beam on springs bends over a length of (EI / k)^(1/4). With three elements to that length, the
// largest moment at a node is within 1.5% of the peak between the nodes.
fn element_count(pile: Pile, length: F64, modulus: F64, crossed: [Layer]) -> Int {
  thinnest = min(node_at(pile, 0.0).diameter, node_at(pile, 1.0).diameter)
  var count = 12.0
  for layer in crossed {
    support = layer.lateral.stiffness_kn_m3 * thinnest
    bending_length = (modulus * second_moment(thinnest) / support).sqrt().sqrt()
    count = max(count, 3.0 * length / bending_length)
  }

  count.ceil().to_int() else panic("the inputs' ranges bound the count")
}

// Where two-point Gauss quadrature samples the interval from 0 to 1.
const gauss_points = [0.21132486540518713, 0.7886751345948129]

// Each layer that an element passes through gets its own springs. Nodes needn't lie on boundaries
// then, so a thin layer can't make a sliver of an element, which would spoil the arithmetic.
fn springs_between(
  lower: Node,
  upper: Node,
  spacing: F64,
  pile: Pile,
  layers: [Layer],
) -> List<Spring> {
  rise = upper.level - lower.level
  var springs = List<Spring>()
  for layer in layers {
    start = (max(meters(layer.bottom_m), lower.level) - lower.level) / rise
    end = (min(meters(min(layer.top_m, pile.buried_top())), upper.level) - lower.level) / rise
    if end <= start { continue }

    for point in gauss_points {
      at = between(start, end, point)
      face = between(lower.diameter, upper.diameter, at) * spacing * (end - start) / 2.0
      springs.push(Spring {
        curve: layer.lateral,
        area: face * pile.lateral_factor,
        weights: lateral_weights(at, spacing),
      })

      springs.push(Spring { curve: layer.shaft, area: face * pi, weights: axial_weights(at) })
    }
  }

  springs
}

fn axial_weights(at: F64) -> Vector { [0.0, 1.0 - at, 0.0, 0.0, at, 0.0] }

// The cubic Hermite shape functions.
fn lateral_weights(at: F64, spacing: F64) -> Vector {
  rest = 1.0 - at
  upper = at * at * (3.0 - 2.0 * at)
  [spacing * at * rest * rest, 0.0, 1.0 - upper, -spacing * at * at * rest, 0.0, upper]
}

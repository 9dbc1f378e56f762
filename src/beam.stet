// A pile as a beam on springs: the forces in it, and its stiffness, for a given deflected shape.
//
// The axial strain includes the shortening that comes from bowing (von Karman's strain), so
// compression weakens a pile sideways, and can buckle it.
import math { dot }
import ./band { Equations }
import ./mesh { Element, Mesh, Node, Vector, element_size, node_size }
import ./wall { Joint, Pile, Wall }

type Matrix = [Vector; element_size]

// A node's unknowns, or the forces that go with them. These are their positions.
pub type Triple = [F64; node_size]
pub const turning = 0
pub const along = 1
pub const across = 2

// The unknowns of all of a pile's nodes.
pub type Shape = List<F64>

pub type Beam { mesh: Mesh, joint: Joint, bending: Matrix, bowing: Matrix }

pub fn Beam.new(pile: Pile, wall: Wall) -> Beam {
  mesh = Mesh(pile, wall.timber, wall.layers)
  h = mesh.spacing
  Beam { mesh, joint: pile.joint, bending: bending_matrix(h), bowing: bowing_matrix(h) }
}

// The bending stiffness of an element of length h, for an EI of 1.
fn bending_matrix(h: F64) -> Matrix {
  lateral_matrix(12.0 / h.powi(3), 6.0 / h.powi(2), 4.0 / h, 2.0 / h)
}

// The sideways stiffness that a tension of 1 gives an element of length h.
fn bowing_matrix(h: F64) -> Matrix { lateral_matrix(1.2 / h, 0.1, h * 2.0 / 15.0, -h / 30.0) }

fn lateral_matrix(sway: F64, coupling: F64, near: F64, far: F64) -> Matrix {
  [
    [near, 0.0, coupling, far, 0.0, -coupling],
    [0.0; element_size],
    [coupling, 0.0, sway, coupling, 0.0, -sway],
    [far, 0.0, coupling, near, 0.0, -coupling],
    [0.0; element_size],
    [-coupling, 0.0, -sway, -coupling, 0.0, sway],
  ]
}

pub fn Beam.at_rest(self) -> Shape { List.filled(@mesh.nodes.size * node_size, 0.0) }

// The shape is one of this pile, whose head has moved by just `head`. A pinned head turns freely.
pub spec fn Beam.has_head_at(self, shape: Shape, head: Triple) -> Bool {
  first = shape.size - node_size
  shape.size == (@mesh.elements.size + 1) * node_size
    and identical(shape[first + along], head[along])
    and identical(shape[first + across], head[across])
    and (@joint is :pinned or identical(shape[first + turning], head[turning]))
}

pub fn Beam.place_head(self, edit shape: Shape, head: Triple) {
  require shape.size == (@mesh.elements.size + 1) * node_size

  claim @has_head_at(shape, head)

  first = shape.size - node_size
  shape[first + along] = head[along]
  shape[first + across] = head[across]
  if @joint is :fixed { shape[first + turning] = head[turning] }
}

// How many unknowns the cap doesn't hold. They come first, and include a pinned head's rotation.
fn Beam.free_count(self) -> Int { @mesh.elements.size * node_size + Int(@joint is :pinned) }

// The forces that hold an element in a shape, and how they change with that shape. The stiffness
// is symmetric, so only its upper half is filled in.
data Response { forces: Vector, stiffness: Matrix }

fn Response.add(edit self, weights: Vector, force: F64, stiffness: F64) {
  for row in 0..element_size {
    @forces[row] += force * weights[row]
    for column in row..element_size {
      @stiffness[row][column] += stiffness * weights[row] * weights[column]
    }
  }
}

fn element_part(shape: Shape, index: Int) -> [F64] {
  shape[index * node_size..index * node_size + element_size]
}

// How fast a straight element lengthens with each unknown.
const straight: Vector = [0.0, 1.0, 0.0, 0.0, -1.0, 0.0]

// `weights` is how fast an element lengthens with each unknown, now that it's bowed.
data Stretch { weights: Vector, tension: F64, stiffness: F64 }

fn Beam.stretch(self, element: Element, moved: [F64]) -> Stretch {
  var weights = straight, elongation = 0.0
  for row in 0..element_size {
    bow = dot(@bowing[row], moved)
    weights[row] += bow
    elongation += (straight[row] + bow / 2.0) * moved[row]
  }

  stiffness = element.axial_rigidity / @mesh.spacing
  Stretch { weights, tension: stiffness * elongation, stiffness }
}

// All of an element's response but its stretch.
fn Beam.bending_and_soil(self, element: Element, moved: [F64], tension: F64) -> Response {
  var response = Response {
    forces: [0.0; element_size],
    stiffness: [[0.0; element_size]; element_size],
  }

  for row in 0..element_size {
    response.forces[row] = element.bending_rigidity * dot(@bending[row], moved)
    for column in row..element_size {
      response.stiffness[row][column] =
        element.bending_rigidity * @bending[row][column] + tension * @bowing[row][column]
    }
  }

  for spring in element.springs {
    soil = spring.curve.at(dot(spring.weights, moved))
    response.add(spring.weights, spring.area * soil.stress, spring.area * soil.slope)
  }

  response
}

fn Beam.element_response(self, element: Element, moved: [F64]) -> Response {
  stretch = @stretch(element, moved)
  var response = @bending_and_soil(element, moved, stretch.tension)
  response.add(stretch.weights, stretch.tension, stretch.stiffness)
  response
}

// Returns the force under the tip and its stiffness. Soil can't pull on a tip.
fn Beam.tip_response(self, shape: Shape) -> (F64, F64) {
  if shape[along] < 0.0 { return (0.0, 0.0) }

  area = mesh.section_area(@mesh.nodes[0].diameter)
  soil = @mesh.tip.at(shape[along])
  (area * soil.stress, area * soil.slope)
}

// Newton's equations for a correction to the shape. Their loads are the unbalanced forces.
fn Beam.equations(self, shape: Shape, respond: fn(Element, [F64]) -> Response) -> Equations {
  var equations = Equations.new(shape.size)
  for index, element in @mesh.elements {
    response = respond(element, element_part(shape, index))
    equations.add_block(index * node_size, response.stiffness)
    for row, force in response.forces { equations.loads[index * node_size + row] -= force }
  }

  (tip_force, tip_stiffness) = @tip_response(shape)
  equations.add_block(along, [[tip_stiffness]])
  equations.loads[along] -= tip_force
  equations
}

// Whether the pile, held in place by the cap, would buckle if its axial forces were this many times
// as large. The soil keeps the stiffness that it has in this shape.
pub fn Beam.would_buckle(self, shape: Shape, amplification: F64) -> Bool {
  var equations = @equations(shape, (element, moved) => {
    stretch = @stretch(element, moved)
    var response = @bending_and_soil(element, moved, amplification * stretch.tension)

    // Taken as bowed, a pile that had already buckled would seem stable, like an arch.
    response.add(straight, 0.0, stretch.stiffness)
    response
  })

  equations.eliminate(@free_count())
  not equations.has_positive_pivots(@free_count())
}

// A pile as the cap sees it, near one shape.
pub type Reduced {
  pub imbalance: F64,           // the total of the unbalanced forces along the pile
  pub force: Triple,            // what the cap exerts on the head
  pub corrected_force: Triple,  // the same, once the imbalance has been corrected
  pub stiffness: [Triple; node_size],
  pub is_stable: Bool,  // whether it would return to this shape, with its head held still
  unbalanced: List<F64>,
  equations: Equations,
  first_held: Int,
}

pub fn Beam.reduce(self, shape: Shape) -> Reduced {
  var equations = @equations(shape, (element, moved) => @element_response(element, moved))
  unbalanced = copy equations.loads[..@free_count()]
  var imbalance = 0.0
  for load in unbalanced { imbalance += load.abs() }

  head = shape.size - node_size
  first_held = @free_count() - head
  force = head_force(equations, first_held)
  equations.eliminate(@free_count())
  corrected_force = head_force(equations, first_held)
  var stiffness = [[0.0; node_size]; node_size]
  for row in first_held..node_size {
    for column in first_held..node_size {
      stiffness[row][column] = equations.entry(head + row, head + column)
    }
  }

  is_stable = equations.has_positive_pivots(@free_count())
  Reduced {
    imbalance,
    force,
    corrected_force,
    stiffness,
    is_stable,
    unbalanced,
    equations,
    first_held,
  }
}

fn head_force(equations: Equations, first_held: Int) -> Triple {
  loads = equations.loads.last_items(node_size)
  var force = [0.0; node_size]
  for row in first_held..node_size { force[row] = -loads[row] }
  force
}

// Newton's correction to the shape, if the cap moves the head by `head_step`.
pub fn Reduced.correction(self, head_step: Triple) -> Shape {
  @equations.substitute(head_step[@first_held..])
}

// The work that the unbalanced forces along the pile do in this movement.
pub fn Reduced.work(self, step: Shape) -> F64 { dot(@unbalanced, step[..@unbalanced.size]) }

pub fn moved_by(shape: Shape, step: Shape, fraction: F64 = 1.0) -> Shape {
  List.filled_by(shape.size, at => shape[at] + fraction * step[at])
}

// The shaft's friction at its limit. No pull on the head can be harder than that.
pub fn Beam.pull_limit(self) -> F64 {
  var total = 0.0
  for element in @mesh.elements {
    for spring in element.springs {
      axial_weight = spring.weights[along] + spring.weights[node_size + along]
      total += axial_weight * spring.area * spring.curve.limit_kpa
    }
  }

  total
}

// Goes on by `step` as if the pile were linear. The step's own bowing would stretch it, and so
// hide some of its compression, so each node is lowered to make up for that.
pub fn Beam.extrapolate(self, shape: Shape, step: Shape) -> Shape {
  var moved = moved_by(shape, step), stretched = 0.0
  for index in 0..@mesh.elements.size {
    part = element_part(step, index)
    for row in 0..element_size { stretched += dot(@bowing[row], part) * part[row] / 2.0 }
    moved[(index + 1) * node_size + along] += stretched
  }

  moved
}

// The forces in the pile at a node. The shear is at right angles to the pile's original axis.
pub data Section { node: Node, compression: F64, shear: F64, moment: F64 }

// Returns a section for each node, from the tip to the head.
pub fn Beam.sections(self, shape: Shape) -> List<Section> {
  (tip_force, _) = @tip_response(shape)
  var sections: List<Section> = [
    Section { node: @mesh.nodes[0], compression: tip_force, shear: 0.0, moment: 0.0 },
  ]
  for index, element in @mesh.elements {
    forces = @element_response(element, element_part(shape, index)).forces
    sections.push(Section {
      node: @mesh.nodes[index + 1],
      compression: forces[node_size + along],
      shear: forces[node_size + across],
      moment: forces[node_size + turning],
    })
  }

  sections
}

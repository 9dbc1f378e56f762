// The rigid cap on its piles: where their heads are, and how they follow its movement.
import math { dot }
import ./beam { Beam, Triple }
import ./loads { Loads, Point, Resultant }
import ./soil { meters }
import ./wall { Pile, Vehicles, Wall }

// A pile in its place. Row i of `axes` is how its head's unknown i follows the cap's movement from
// rest. The head swings on an arc, so the last column grows by `swing` for each radian of tilt.
pub data Member { beam: Beam, axes: [Triple; 3], swing: Triple }

fn Member.new(pile: Pile, wall: Wall, center: Point) -> Member {
  out = pile.x_m - center.x
  up = meters(pile.head_m) - center.level
  sin = pile.slant_degrees.to_radians().sin()
  cos = pile.slant_degrees.to_radians().cos()
  axes = [[0.0, 0.0, 1.0], [sin, cos, sin * up + cos * out], [cos, -sin, cos * up - sin * out]]
  Member { beam: Beam(pile, wall), axes, swing: [0.0, axes[2][2], -axes[1][2]] }
}

pub fn Member.axes_at(self, tilt: F64) -> [Triple; 3] {
  var axes = @axes
  for row in 0..3 { axes[row][2] += tilt * @swing[row] }
  axes
}

// How far the head moves when the cap, which has this tilt, moves by `step`.
pub fn Member.head_step(self, tilt: F64, step: Triple) -> Triple {
  axes = @axes_at(tilt + step[2] / 2.0)
  [dot(axes[0], step), dot(axes[1], step), dot(axes[2], step)]
}

pub fn Member.head_movement(self, cap: Triple) -> Triple { @head_step(0.0, cap) }

// The part of the cap's load that a force on this pile's head accounts for.
pub fn Member.resultant(self, force: Triple, tilt: F64) -> Resultant {
  axes = @axes_at(tilt)
  var total = [0.0; 3]
  for row in 0..3 {
    for axis in 0..3 { total[axis] += force[row] * axes[row][axis] }
  }

  total
}

// How this pile resists the cap's movement, given how it resists its head's.
pub fn Member.cap_stiffness(self, head: [Triple; 3], tilt: F64) -> [Triple; 3] {
  axes = @axes_at(tilt)
  var stiffness = [[0.0; 3]; 3]
  for axis in 0..3 {
    moved = [axes[0][axis], axes[1][axis], axes[2][axis]]
    force = [dot(head[0], moved), dot(head[1], moved), dot(head[2], moved)]
    stiffness[axis] = @resultant(force, tilt)
  }

  stiffness
}

pub type Group {
  pub readonly wall: Wall,
  pub readonly center: Point,  // of the pile heads. The cap's loads and movement are taken here.
  pub readonly members: List<Member>,
  pub readonly loads: Loads,
}

pub fn Group.new(take wall: Wall) -> Group {
  var x = 0.0, level = 0.0
  for pile in wall.piles {
    x += pile.x_m
    level += meters(pile.head_m)
  }

  center = Point { x: x / F64(wall.piles.size), level: level / F64(wall.piles.size) }
  members = wall.piles.map(pile => Member(pile, wall, center))
  Group { center, members, loads: Loads(wall, center), wall }
}

// The same piles, with no other traffic than these vehicles.
pub fn Group.under(self, present: Vehicles) -> Group {
  wall = @wall.under(present)
  Group { ..self, loads: Loads(wall, @center), wall }
}

// A choice from the vehicles that were kept is also a choice from all of them.
pub proof fn choice_of_a_choice(piles: Group, kept: Vehicles) {
  claim every present: Vehicles {
    both = present.filter(name => kept.has(name))
    identical(piles.under(kept).under(present), piles.under(both))
      and if piles.under(kept).wall.has_any(present) { piles.wall.has_any(both) }
  } by {
    wall.filters_twice(piles.wall.loads, kept, present)
  }
}

// Positions in the wall's list of piles.
pub type Piles = List<Size>

pub fn Group.all_piles(self) -> Piles { List.filled_by(@wall.piles.size, pile => pile) }

// The rigid cap on its piles, and the iteration that balances it.
import math { dot }
import ./band { Equations }
import ./beam { Beam, Reduced, Shape, Triple }
import ./loads { Factors, Intensity, Loads, Point, Resultant }
import ./soil { meters }
import ./wall { Pile, Vehicles, Wall }

const max_iterations = 25
const tolerance = 1e-6  // of the load

// A pile in its place. Row i of `axes` is how its head's unknown i follows the cap's movement from
// rest. The head swings on an arc, so the last column grows by `swing` for each radian of tilt.
pub data Member { beam: Beam, axes: [Triple; 3], swing: Triple }

fn Member.new(pile: Pile, wall: Wall, center: Point) -> Member {
  out = pile.x_m - center.x
  up = meters(pile.head_m) - center.level
  sin = pile.slant_degrees.to_radians().sin()
  cos = pile.slant_degrees.to_radians().cos()
  axes = [[0.0, 0.0, 1.0], [sin, cos, sin * up + cos * out], [cos, -sin, cos * up - sin * out]]
  Member { beam: Beam(pile, wall), axes, swing: [0.0, axes[2][2], -axes[1][2]] }
}

fn Member.axes_at(self, tilt: F64) -> [Triple; 3] {
  var axes = @axes
  for row in 0..3 { axes[row][2] += tilt * @swing[row] }
  axes
}

// How far the head moves when the cap, which has this tilt, moves by `step`.
fn Member.head_step(self, tilt: F64, step: Triple) -> Triple {
  axes = @axes_at(tilt + step[2] / 2.0)
  [dot(axes[0], step), dot(axes[1], step), dot(axes[2], step)]
}

pub fn Member.head_movement(self, cap: Triple) -> Triple { @head_step(0.0, cap) }

// The part of the cap's load that a force on this pile's head accounts for.
fn Member.resultant(self, force: Triple, tilt: F64) -> Resultant {
  axes = @axes_at(tilt)
  var total = [0.0; 3]
  for row in 0..3 {
    for axis in 0..3 { total[axis] += force[row] * axes[row][axis] }
  }

  total
}

pub type Group {
  pub readonly wall: Wall,
  pub readonly center: Point,  // of the pile heads. The cap's loads and movement are taken here.
  pub readonly members: List<Member>,
  loads: Loads,
}

pub fn Group.new(take wall: Wall) -> Group {
  var x = 0.0, level = 0.0
  for pile in wall.piles {
    x += pile.x_m
    level += meters(pile.head_m)
  }

  center = Point { x: x / F64(wall.piles.size), level: level / F64(wall.piles.size) }
  members = wall.piles.map(pile => Member(pile, wall, center))
  Group { center, members, loads: Loads(wall, center), wall }
}

// The same piles, with no other traffic than these vehicles.
pub fn Group.under(self, present: Vehicles) -> Group {
  wall = @wall.under(present)
  Group { ..self, loads: Loads(wall, @center), wall }
}

// A choice from the vehicles that were kept is also a choice from all of them.
pub proof fn choice_of_a_choice(piles: Group, kept: Vehicles) {
  claim every present: Vehicles {
    both = present.filter(name => kept.has(name))
    identical(piles.under(kept).under(present), piles.under(both))
      and if piles.under(kept).wall.has_any(present) { piles.wall.has_any(both) }
  } by {
    wall.filters_twice(piles.wall.loads, kept, present)
  }
}

// Positions in the wall's list of piles.
pub type Piles = List<Size>

pub fn Group.all_piles(self) -> Piles { List.filled_by(@wall.piles.size, pile => pile) }

pub fn Group.piles_without(self, gone: [Size]) -> Piles {
  claim every state: Equilibrium {
    if state.rests_on(result) { @stands_without(gone, state) }
  }

  @all_piles().filter(pile => not gone.has(pile))
}

// What one pile carries. All that comes after `shape` is worked out from it, by `Beam.reduce`.
pub data Share {
  pile: Size,
  shape: Shape,
  head_force: Triple,
  imbalance: F64,
  stiffness: [Triple; 3],
  is_stable: Bool,
}

// `cap` is the cap's movement toward the canal, its settlement, and its tilt toward the canal.
pub data Equilibrium {
  intensity: Intensity,
  straight_to: Intensity,
  cap: Triple,
  shares: List<Share>,
}

pub fn Equilibrium.load(self) -> Factors { loads.factors(@intensity, @straight_to) }

// It carries just the load that this intensity stands for, and isn't on a short cut to another.
pub spec fn Equilibrium.is_at(self, intensity: Int) -> Bool {
  @intensity == intensity and @straight_to <= intensity
}

fn Equilibrium.tilt(self) -> F64 { @cap[2] }

// Only a pile that has a share carries anything.
pub spec fn Equilibrium.rests_on(self, standing: [Size]) -> Bool {
  @shares.size == standing.size and every at, share in @shares { share.pile == standing[at] }
}

// The piles that are gone carry nothing, and each of the wall's others stands exactly once.
pub spec fn Group.stands_without(self, gone: [Size], state: Equilibrium) -> Bool {
  shares = state.shares
  (every share in shares { share.pile < @wall.piles.size and not gone.has(share.pile) })
    and (every pile in 0..@wall.piles.size {
      gone.has(pile) or any share in shares { share.pile == pile }
    })
    and every later in 0..shares.size {
      every earlier in 0..later { shares[earlier].pile != shares[later].pile }
    }
}

// The forces that are left over, on the cap and along all the piles, are negligible. This is false
// if any of them isn't a number.
pub fn Group.is_converged(self, state: Equilibrium) -> Bool {
  var unbalanced = @loads.at(state.load(), state.tilt()), imbalance = 0.0
  for share in state.shares {
    imbalance += share.imbalance
    for axis, force in @members[share.pile].resultant(share.head_force, state.tilt()) {
      unbalanced[axis] -= force
    }
  }

  loads.magnitude(unbalanced) + imbalance <= tolerance * @loads.size_at(state.load())
}

// The piles push the cap back, whichever way it's nudged, and harder than the loads tip it on.
// Loads that steady it don't count, or a cap could hang from one hinge like a pendulum.
pub fn Group.holds_cap(self, state: Equilibrium) -> Bool {
  var equations = @cap_equations(state, max(@tipping(state), 0.0))
  diagonal = [equations.entry(0, 0), equations.entry(1, 1), equations.entry(2, 2)]
  equations.eliminate(3)

  // The pivot of a mechanism, such as a cap on one hinge, is rounding noise of either sign.
  every axis in 0..3 { equations.entry(axis, axis) > 1e-10 * diagonal[axis].abs() }
}

// The whole wall's stiffness is positive definite just when both of these hold.
pub spec fn Group.is_stable(self, state: Equilibrium) -> Bool {
  @holds_cap(state) and every share in state.shares { share.is_stable }
}

// The pile's head is where the cap puts it, and the rest of the share is what its shape gives.
pub spec fn Group.follows_cap(self, share: Share, cap: Triple) -> Bool {
  member = @members.get(share.pile) else return false
  reduced = member.beam.reduce(share.shape)
  member.beam.has_head_at(share.shape, member.head_movement(cap))
    and identical(share.head_force, reduced.force)
    and identical(share.imbalance, reduced.imbalance)
    and identical(share.stiffness, reduced.stiffness)
    and share.is_stable == reduced.is_stable
}

// The cap's movement, the piles' shapes and their forces belong together, and balance the load.
pub spec fn Group.is_solution(self, state: Equilibrium) -> Bool {
  (every share in state.shares { @follows_cap(share, state.cap) }) and @is_converged(state)
}

// Looks for a balance on the standing piles, by Newton's method. It starts from `near`, which rests
// on the same piles, or else from rest. A pile in it may be unstable, so that it's seen to buckle.
pub fn Group.balance(
  self,
  standing: [Size],
  intensity: Intensity,
  near: Equilibrium?,
  straight_to: Intensity = 0,
) -> Equilibrium? {
  claim if result is some(state) {
    @is_solution(state)
      and @holds_cap(state)
      and state.intensity == intensity
      and state.straight_to == straight_to
      and state.rests_on(standing)
  }

  var cap = near?.cap else [0.0; 3]
  var shapes = if near is some(start) {
    start.shares.map(share => share.shape)
  } else {
    standing.map(pile => @members[pile].beam.at_rest())
  }

  for _ in 0..max_iterations {
    var shares = List<Share>(), reduced = List<Reduced>()
    for at, pile in standing {
      (share, near_shape) = @attach(pile, edit shapes[at], cap)
      shares.push(share)
      reduced.push(near_shape)
    }

    found = Equilibrium { intensity, straight_to, cap, shares }
    if not @holds_cap(found) { return none }
    if @is_converged(found) { return found }

    step = @cap_step(found, reduced)
    for axis in 0..3 { cap[axis] += step[axis] }
    for at, pile in standing {
      reduced[at].correct(edit shapes[at], @members[pile].head_step(found.tilt(), step))
    }
  }

  none
}

// Puts a pile's head on the cap, and works out what it carries there. A step of Newton's method
// moves the two together, but only to within rounding.
fn Group.attach(self, pile: Size, edit shape: Shape, cap: Triple) -> (Share, Reduced) {
  claim result.0.pile == pile and @follows_cap(result.0, cap)

  member = @members[pile]
  member.beam.place_head(edit shape, member.head_movement(cap))
  reduced = member.beam.reduce(shape)
  share = Share {
    pile,
    shape,
    head_force: reduced.force,
    imbalance: reduced.imbalance,
    stiffness: reduced.stiffness,
    is_stable: reduced.is_stable,
  }

  (share, reduced)
}

// How fast the unbalanced moment grows with the tilt, if the forces on the cap stay as they are.
fn Group.tipping(self, state: Equilibrium) -> F64 {
  var tipping = @loads.lean_at(state.load())
  for share in state.shares { tipping -= dot(share.head_force, @members[share.pile].swing) }
  tipping
}

// The piles' stiffness against the cap's movement, less the tipping.
fn Group.cap_equations(self, state: Equilibrium, tipping: F64) -> Equations {
  var equations = Equations.new(3)
  for share in state.shares {
    equations.add_block(0, @members[share.pile].cap_stiffness(share.stiffness, state.tilt()))
  }

  equations.add_block(2, [[-tipping]])
  equations
}

// Returns the correction to the cap's movement.
fn Group.cap_step(self, state: Equilibrium, reduced: [Reduced]) -> Triple {
  var equations = @cap_equations(state, @tipping(state))
  equations.loads = copy @loads.at(state.load(), state.tilt())[..]
  for at, share in state.shares {
    for axis, force in @members[share.pile].resultant(reduced[at].corrected_force, state.tilt()) {
      equations.loads[axis] -= force
    }
  }

  equations.eliminate(3)
  step = equations.substitute([])
  [step[0], step[1], step[2]]
}

fn Member.cap_stiffness(self, head: [Triple; 3], tilt: F64) -> [Triple; 3] {
  axes = @axes_at(tilt)
  var stiffness = [[0.0; 3]; 3]
  for axis in 0..3 {
    moved = [axes[0][axis], axes[1][axis], axes[2][axis]]
    force = [dot(head[0], moved), dot(head[1], moved), dot(head[2], moved)]
    stiffness[axis] = @resultant(force, tilt)
  }

  stiffness
}

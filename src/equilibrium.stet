// How the cap and its piles stand under one load, and the checks that make that a solution.
import math { dot }
import ./band { Equations }
import ./beam { Reduced, Shape, Triple }
import ./group { Group, Piles }
import ./loads { Factors, Resultant, Stage }

const tolerance = 1e-6  // of the load

// What one pile carries. `reduced` is worked out from `shape`, by `Beam.reduce`.
pub data Share { pile: Size, shape: Shape, reduced: Reduced }

pub fn Share.head_force(self) -> Triple { @reduced.force }

// The pile's head is where the cap puts it, and the rest of the share is what its shape gives.
pub spec fn Share.follows_cap(self, piles: Group, cap: Triple) -> Bool {
  member = piles.members.get(@pile) else return false
  reduced = member.beam.reduce(@shape)
  member.beam.has_head_at(@shape, member.head_movement(cap))
    and identical(@reduced, reduced)
    and identical(@head_force(), reduced.force)
}

// `cap` is the cap's movement toward the canal, its settlement, and its tilt toward the canal.
pub data Equilibrium { stage: Stage, cap: Triple, shares: List<Share> }

pub fn Equilibrium.load(self) -> Factors { @stage.factors() }

pub fn Equilibrium.tilt(self) -> F64 { @cap[2] }

// It carries just the load that this intensity stands for, and isn't on a short cut to another.
pub spec fn Equilibrium.is_at(self, intensity: Int) -> Bool {
  @stage.intensity == intensity and @stage.straight_to <= intensity
}

// Only a pile that has a share carries anything.
pub spec fn Equilibrium.rests_on(self, standing: [Size]) -> Bool {
  @shares.size == standing.size and every at, share in @shares { share.pile == standing[at] }
}

// The piles that are gone carry nothing, and each of the wall's others stands exactly once.
pub spec fn Equilibrium.stands_without(self, piles: Group, gone: [Size]) -> Bool {
  (every share in @shares {
    share.pile < piles.wall.piles.size and not gone.has(share.pile)
  })
    and (every pile in 0..piles.wall.piles.size {
      gone.has(pile) or any share in @shares { share.pile == pile }
    })
    and every later in 0..@shares.size {
      every earlier in 0..later { @shares[earlier].pile != @shares[later].pile }
    }
}

pub fn piles_without(piles: Group, gone: [Size]) -> Piles {
  claim every state: Equilibrium {
    if state.rests_on(result) { state.stands_without(piles, gone) }
  }

  piles.all_piles().filter(pile => not gone.has(pile))
}

// The standing piles before any load is on.
pub fn at_rest(piles: Group, standing: [Size]) -> Equilibrium {
  claim result.rests_on(standing)

  shapes = standing.map(pile => piles.members[pile].beam.at_rest())
  shares = attach_all(piles, standing, shapes, [0.0; 3])
  Equilibrium { stage: Stage { intensity: 0 }, cap: [0.0; 3], shares }
}

pub fn attach_all(
  piles: Group,
  standing: [Size],
  take shapes: List<Shape>,
  cap: Triple,
) -> List<Share> {
  require shapes.size == standing.size

  claim result.size == standing.size
  claim every at, share in result { share.pile == standing[at] and share.follows_cap(piles, cap) }

  var shares = List<Share>()
  for at, shape in take shapes { shares.push(attach(piles, standing[at], shape, cap)) }
  shares
}

// Puts a pile's head on the cap, and works out what it carries there. A step of Newton's method
// moves the two together, but only to within rounding.
fn attach(piles: Group, pile: Size, take shape: Shape, cap: Triple) -> Share {
  claim result.pile == pile and result.follows_cap(piles, cap)

  member = piles.members[pile]
  member.beam.place_head(edit shape, member.head_movement(cap))
  Share { pile, reduced: member.beam.reduce(shape), shape }
}

// The cap's movement, the piles' shapes and their forces belong together, and balance the load.
pub spec fn Equilibrium.is_solution(self, piles: Group) -> Bool {
  (every share in @shares { share.follows_cap(piles, @cap) }) and @is_converged(piles)
}

// The forces that are left over, on the cap and along all the piles, are negligible. This is false
// if any of them isn't a number.
pub fn Equilibrium.is_converged(self, piles: Group) -> Bool {
  var left_over = loads.magnitude(@unbalanced(piles))
  for share in @shares { left_over += share.reduced.imbalance }
  left_over <= tolerance * piles.loads.size_at(@load())
}

// The part of the load on the cap that the piles don't account for.
pub fn Equilibrium.unbalanced(self, piles: Group) -> Resultant {
  var unbalanced = piles.loads.at(@load(), @tilt())
  for share in @shares {
    for axis, force in piles.members[share.pile].resultant(share.head_force(), @tilt()) {
      unbalanced[axis] -= force
    }
  }

  unbalanced
}

// The whole wall's stiffness is positive definite just when both of these hold.
pub spec fn Equilibrium.is_stable(self, piles: Group) -> Bool {
  @holds_cap(piles) and every share in @shares { share.reduced.is_stable }
}

// The piles push the cap back, whichever way it's nudged, and harder than the loads tip it on.
// Loads that steady it don't count, or a cap could hang from one hinge like a pendulum.
pub fn Equilibrium.holds_cap(self, piles: Group) -> Bool {
  var equations = @cap_equations(piles, max(@tipping(piles), 0.0))
  diagonal = [equations.entry(0, 0), equations.entry(1, 1), equations.entry(2, 2)]
  equations.eliminate(3)

  // The pivot of a mechanism, such as a cap on one hinge, is rounding noise of either sign.
  every axis in 0..3 { equations.entry(axis, axis) > 1e-10 * diagonal[axis].abs() }
}

// How fast the unbalanced moment grows with the tilt, if the forces on the cap stay as they are.
pub fn Equilibrium.tipping(self, piles: Group) -> F64 {
  var tipping = piles.loads.lean_at(@load())
  for share in @shares {
    tipping -= dot(share.head_force(), piles.members[share.pile].swing)
  }

  tipping
}

// The piles' stiffness against the cap's movement, less the tipping.
pub fn Equilibrium.cap_equations(self, piles: Group, tipping: F64) -> Equations {
  var equations = Equations.new(3)
  for share in @shares {
    member = piles.members[share.pile]
    equations.add_block(0, member.cap_stiffness(share.reduced.stiffness, @tilt()))
  }

  equations.add_block(2, [[-tipping]])
  equations
}

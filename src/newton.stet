// One step of Newton's method, for the cap and all of its piles together.
import math { dot }
import ./beam { Shape, Triple }
import ./equilibrium { Equilibrium }
import ./group { Group }
import ./loads { Factors }

const max_fractions_tried = 30  // for one step

// A change in the cap's movement, and in the shape of each pile that stands.
pub data Step { cap: Triple, shapes: List<Shape> }

// The step that would balance this load, if the wall's stiffness stayed as it is.
pub fn step_to(piles: Group, from: Equilibrium, load: Factors) -> Step {
  cap = cap_step(piles, from, load)
  shapes = from.shares.map(share => {
    share.reduced.correction(piles.members[share.pile].head_step(from.tilt(), cap))
  })

  Step { cap, shapes }
}

// Returns the correction to the cap's movement.
fn cap_step(piles: Group, from: Equilibrium, load: Factors) -> Triple {
  var equations = from.cap_equations(piles, from.tipping(piles))
  equations.loads = copy piles.loads.at(load, from.tilt())[..]
  for share in from.shares {
    carried = piles.members[share.pile].resultant(share.reduced.corrected_force, from.tilt())
    for axis, force in carried { equations.loads[axis] -= force }
  }

  equations.eliminate(3)
  step = equations.substitute([])
  [step[0], step[1], step[2]]
}

pub fn moved(
  piles: Group,
  standing: [Size],
  from: Equilibrium,
  step: Step,
  fraction: F64,
) -> Equilibrium {
  var cap = from.cap
  for axis in 0..3 { cap[axis] += fraction * step.cap[axis] }
  shapes = List.filled_by(standing.size, at => {
    beam.moved_by(from.shares[at].shape, step.shapes[at], fraction)
  })

  Equilibrium { ..from, cap, shares: equilibrium.attach_all(piles, standing, shapes, cap) }
}

// Ends a step near where the forces that are left over would begin to push the wall back. Every
// such step lowers the wall's potential energy, so they can't go round in a circle. There's
// no such place if the step goes uphill from the start, as it may where a pile has buckled.
pub fn fraction_to_take(piles: Group, standing: [Size], from: Equilibrium, step: Step) -> F64? {
  slack = work_in(piles, from, step) / 2.0
  if not (slack > 0.0) { return none }
  if work_in(piles, moved(piles, standing, from, step, 1.0), step) >= -slack { return 1.0 }

  var fraction = 0.5, change = 0.25
  for _ in 0..max_fractions_tried {
    work = work_in(piles, moved(piles, standing, from, step, fraction), step)
    if work.abs() <= slack { return fraction }
    fraction += if work > 0.0 { change } else { -change }
    change /= 2.0
  }

  none
}

// The work that the forces which are left over, on the cap and along the piles, do in a step.
fn work_in(piles: Group, state: Equilibrium, step: Step) -> F64 {
  var work = dot(state.unbalanced(piles), step.cap)
  for at, share in state.shares { work += share.reduced.work(step.shapes[at]) }
  work
}

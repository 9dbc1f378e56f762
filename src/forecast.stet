// What a balance would become under another load, if everything went on changing at the same rate.
import math { dot }
import ./beam { Shape, Triple, along }
import ./equilibrium { Equilibrium, Share }
import ./group { Group }
import ./loads { Factors }
import ./newton

pub data Forecast { cap: Triple, piles: List<PileForecast> }
pub data PileForecast { pile: Size, shape: Shape, head_force: Triple }

pub fn Forecast.new(piles: Group, from: Equilibrium, load: Factors) -> Forecast {
  step = newton.step_to(piles, from, load)
  guesses = List.filled_by(from.shares.size, at => {
    share = from.shares[at]
    member = piles.members[share.pile]
    head_step = member.axes_at(from.tilt()).map(axis => dot(axis, step.cap))
    var head_force = share.reduced.corrected_force
    for row in 0..3 {
      head_force[row] += dot(share.reduced.stiffness[row], head_step)
    }

    // A pile without friction that lifts off its tip isn't about to be pulled.
    head_force[along] = max(head_force[along], -member.beam.pull_limit())
    shape = member.beam.extrapolate(share.shape, step.shapes[at])
    PileForecast { pile: share.pile, shape, head_force }
  })

  var cap = from.cap
  for axis in 0..3 { cap[axis] += step.cap[axis] }
  Forecast { cap, piles: guesses }
}

// Whether this forecast, which was made at `from`, came near to what was then found at `to`.
pub fn Forecast.follows(self, from: Equilibrium, to: Equilibrium) -> Bool {
  forces = @piles.flat_map(guess => guess.head_force)
  is_fair_guess(@cap, from.cap, to.cap)
    and is_fair_guess(forces, head_forces(from.shares), head_forces(to.shares))
}

fn head_forces(shares: [Share]) -> List<F64> { shares.flat_map(share => share.head_force()) }

// The guess is off by at most half of the change, or by too little to matter.
fn is_fair_guess(guess: [F64], before: [F64], after: [F64]) -> Bool {
  var error = 0.0, allowed = 0.0
  for at, value in after {
    error += (guess[at] - value).abs()
    allowed += (before[at] - value).abs() / 2.0 + value.abs() / 1000.0
  }

  error <= allowed
}

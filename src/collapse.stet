// The order in which piles fail as the load rises.
import ./climb
import ./group { Equilibrium, Group }
import ./loads { Intensity }
import ./strength { Mode }

// `before` is the last balance in which the pile stood. If an earlier failure brought this one on,
// that's at a lower load than `intensity`.
pub data Failure { pile: Size, mode: Mode, intensity: Intensity, before: Equilibrium? }

// `no_balance_at` is none if the piles that are left carry the highest load that's tried.
pub data Collapse { failures: List<Failure>, no_balance_at: Intensity? }

pub spec fn is_absent(pile: Size, state: Equilibrium?) -> Bool {
  if state is some(found) {
    every share in found.shares { share.pile != pile }
  } else {
    true
  }
}

// No pile fails twice, or carries anything when a later one fails, and the load never goes down.
pub spec fn is_orderly(failures: [Failure]) -> Bool {
  every later in 0..failures.size {
    every earlier in 0..later {
      failures[earlier].pile != failures[later].pile
        and is_absent(failures[earlier].pile, failures[later].before)
        and failures[earlier].intensity <= failures[later].intensity
    }
  }
}

// After each failure, the piles that are left are loaded again from zero. Springs have no memory,
// so that gives the same balance as handing them the lost pile's load. It also puts in order the
// piles that can't take that load, which all fail at the same intensity.
pub fn trace_collapse(piles: Group) -> Collapse {
  claim is_orderly(result.failures)

  var standing = piles.all_piles(), failures = List<Failure>()
  var peak: Intensity = 0
  loop {
    invariant every failure in failures {
      not standing.has(failure.pile) and failure.intensity <= peak
    }

    run = climb.raise_load(piles, standing, loads.highest, F64.infinity())
    obstacle = run.obstacle else return Collapse { failures, no_balance_at: none }
    peak = max(peak, obstacle.intensity)
    match obstacle.reason {
      :pile_fails(pile, mode) => {
        failures.push(Failure { pile, mode, intensity: peak, before: run.reached })
        standing.retain(other => other != pile)
      }
      :no_balance => return Collapse { failures, no_balance_at: peak }
      :moves_too_far => panic("a balance is finite, and movement has no limit here")
    }
  }
}

// Returns the balance at this load on the piles that haven't failed by then, if there is one.
pub fn Collapse.state_at(self, piles: Group, intensity: Intensity) -> Equilibrium? {
  require intensity > 0

  claim every failure in @failures {
    if failure.intensity <= intensity { is_absent(failure.pile, result) }
  }

  claim if result is some(state) { piles.is_solution(state) and state.intensity == intensity }

  standing = piles.all_piles().filter(pile => not @has_failed(pile, intensity))
  run = climb.raise_load(piles, standing, intensity, F64.infinity())
  if run.obstacle is none { run.reached } else { none }
}

fn Collapse.has_failed(self, pile: Size, intensity: Intensity) -> Bool {
  @failures.any(failure => failure.pile == pile and failure.intensity <= intensity)
}

// The order in which piles fail as the load rises.
import ./climb { Climb, Obstacle }
import ./equilibrium { Equilibrium }
import ./group { Group, Piles }
import ./loads { Intensity }
import ./strength { Mode }

// `before` is the last balance in which the pile stood. If an earlier failure brought this one on,
// that's under some fraction of the load at `intensity`.
pub data Failure { pile: Size, mode: Mode, intensity: Intensity, before: Equilibrium? }

// `no_balance_at` is none if the piles that are left carry the highest load that's tried.
pub data Collapse { failures: List<Failure>, no_balance_at: Intensity? }

pub spec fn is_absent(pile: Size, state: Equilibrium?) -> Bool {
  if state is some(found) {
    every share in found.shares { share.pile != pile }
  } else {
    true
  }
}

// No pile fails twice, or carries anything when a later one fails, and the load never goes down.
pub spec fn is_orderly(failures: [Failure]) -> Bool {
  every later in 0..failures.size {
    every earlier in 0..later {
      failures[earlier].pile != failures[later].pile
        and is_absent(failures[earlier].pile, failures[later].before)
        and failures[earlier].intensity <= failures[later].intensity
    }
  }
}

// The state is safe, however far the cap has moved, and rests on just the piles that aren't gone.
pub spec fn holds_without(piles: Group, gone: [Size], state: Equilibrium) -> Bool {
  climb.is_safe(piles, state, F64.infinity()) and state.stands_without(piles, gone)
}

// Before this failure, a lower load was held by just the piles that hadn't failed earlier. That's
// the load a thousandth below, or a fraction of the very load that's listed.
pub spec fn held_before(piles: Group, failure: Failure, earlier: [Failure]) -> Bool {
  state = failure.before else return true
  state.stage.intensity < failure.intensity
    and (state.is_at(failure.intensity - 1) or state.stage.straight_to == failure.intensity)
    and holds_without(piles, earlier.map(each => each.pile), state)
}

// Up to and including this load, no pile fails and the wall has a balance.
pub spec fn Collapse.is_above(self, intensity: Int) -> Bool {
  (every failure in @failures { failure.intensity > intensity })
    and if @no_balance_at is some(end) { end > intensity } else { true }
}

// If this obstacle is a failure or a loss of balance, it's the first thing that happens.
pub spec fn Collapse.begins_with(self, obstacle: Obstacle) -> Bool {
  match obstacle.reason {
    :pile_fails(pile, mode) => @failures.first() is some(first)
      and first.pile == pile
      and first.mode == mode
      and first.intensity == obstacle.intensity
    :no_balance => @failures.is_empty() and @no_balance_at == obstacle.intensity
    :moves_too_far => true
  }
}

// `intact` is a climb on all of the piles, within the wall's limit on movement. The order begins
// where that ended, so the two can't disagree.
//
// After each failure, the piles that are left are loaded again from zero, straight to the load at
// which it happened. Springs have no memory, so that gives the same balance as handing them the
// lost pile's load. It also puts in order the piles that can't take that load, which all fail at
// the same intensity. Going by the permanent loads alone would break piles that the traffic spares.
pub fn trace_collapse(piles: Group, intact: Climb) -> Collapse {
  proved require climb.is_climb(piles, piles.all_piles(), intact, piles.wall.max_movement_mm)
  proved require if intact.reached is some(state) { state.stage.straight_to == 0 }

  claim is_orderly(result.failures)
  claim every at, failure in result.failures { held_before(piles, failure, result.failures[..at]) }
  claim result.is_above(climb.height(intact.reached))
  claim if intact.obstacle is some(obstacle) { result.begins_with(obstacle) }

  var standing = piles.all_piles(), failures = List<Failure>()
  var peak = climb.height(intact.reached)
  var run = if intact.obstacle?.reason == :moves_too_far {
    climb.raise_load(piles, standing, loads.highest, F64.infinity(), intact.reached)
  } else {
    intact
  }

  loop {
    invariant climb.is_climb(piles, standing, run, F64.infinity())
    invariant every at, failure in failures { held_before(piles, failure, failures[..at]) }
    invariant if run.reached is some(state) {
      state.stands_without(piles, failures.map(failure => failure.pile))
    }

    invariant if run.reached is some(state) {
      state.stage.straight_to == if failures.is_empty() { 0 } else { peak }
    }

    invariant if failures.is_empty() {
      peak == climb.height(intact.reached) <= climb.height(run.reached)
        and (intact.obstacle?.reason == :moves_too_far or run.obstacle == intact.obstacle)
    } else {
      peak > climb.height(intact.reached)
    }

    invariant if not failures.is_empty() and intact.obstacle is some(first) {
      Collapse { failures, no_balance_at: none }.begins_with(first)
    }

    invariant every failure in failures {
      not standing.has(failure.pile) and failure.intensity <= peak
    }

    obstacle = run.obstacle else return Collapse { failures, no_balance_at: none }
    peak = max(peak, obstacle.intensity)
    match obstacle.reason {
      :pile_fails(pile, mode) => {
        failures.push(Failure { pile, mode, intensity: peak, before: run.reached })
        standing = equilibrium.piles_without(piles, failures.map(failure => failure.pile))
        run = climb.raise_load(piles, standing, loads.highest, F64.infinity(), straight_to: peak)
      }
      :no_balance => return Collapse { failures, no_balance_at: peak }
      :moves_too_far => panic("a balance is finite, and movement has no limit here")
    }
  }
}

// Returns the balance at this load on the piles that haven't failed by then, if there is one.
pub fn Collapse.state_at(self, piles: Group, intensity: Intensity) -> Equilibrium? {
  require intensity > 0

  claim every failure in @failures {
    if failure.intensity <= intensity { is_absent(failure.pile, result) }
  }

  claim if result is some(state) {
    state.is_at(intensity) and holds_without(piles, @failed_by(intensity), state)
  }

  claim if @no_balance_at is some(end) and end <= intensity { result is none }

  if @no_balance_at is some(end) and end <= intensity { return none }

  // This takes the same path as `trace_collapse` did on these piles.
  standing = equilibrium.piles_without(piles, @failed_by(intensity))
  straight_to = @failures.last_where(failure => failure.intensity <= intensity)?.intensity else 0
  run = climb.raise_load(piles, standing, intensity, F64.infinity(), straight_to: straight_to)
  if run.obstacle is none { run.reached } else { none }
}

pub fn Collapse.failed_by(self, intensity: Intensity) -> Piles {
  claim every pile: Size {
    result.has(pile)
      == any failure in @failures { failure.pile == pile and failure.intensity <= intensity }
  }

  @failures.filter(failure => failure.intensity <= intensity).map(failure => failure.pile)
}

// The verdict on a wall, and everything else that's worked out about it.
import ./climb { Climb }
import ./collapse { Collapse }
import ./group { Equilibrium, Group, Piles }
import ./loads
import ./losses { Losses }
import ./wall { Vehicles }

pub data Assessment {
  is_allowable: Bool,
  limit: Climb,         // the highest allowable load, and what goes wrong above it
  given: Equilibrium?,  // under the given load, on the piles that last that long
  collapse: Collapse,
  losses: Losses?,  // if the wall is allowable
}

pub fn assess(piles: Group, max_trials: Size = losses.default_trials) -> Assessment {
  // An allowable wall carries the given load, whichever of its vehicles are there.
  claim if result.is_allowable {
    every present: Vehicles {
      if piles.wall.has_any(present) { losses.survives(piles.under(present), []) }
    }
  }

  // The given load is allowable only if it was itself solved, safely, with every pile standing.
  claim if result.is_allowable {
    result.given is some(state)
      and state.is_at(loads.as_given)
      and state.shares.size == piles.wall.piles.size
      and (every at, share in state.shares { share.pile == at })
      and climb.is_safe(piles, state, piles.wall.max_movement_mm)
  }

  // So was the highest allowable load, which reaches the given load just when that's allowable.
  claim if result.limit.reached is some(state) {
    state.is_at(climb.height(result.limit.reached))
      and climb.is_safe(piles, state, piles.wall.max_movement_mm)
      and piles.stands_without([], state)
  }

  claim result.is_allowable == (climb.height(result.limit.reached) >= loads.as_given)

  // What's said to limit the load happens a thousandth above it.
  claim match result.limit.obstacle {
    none => climb.height(result.limit.reached) == loads.highest
    some(obstacle) => climb.height(result.limit.reached) + 1 == obstacle.intensity
  }

  // The forces that are reported balance their load, on just the piles that haven't failed.
  claim if result.given is some(state) {
    state.is_at(loads.as_given)
      and collapse.holds_without(piles, result.collapse.failed_by(loads.as_given), state)
  }

  claim every at, failure in result.collapse.failures {
    collapse.held_before(piles, failure, result.collapse.failures[..at])
  }

  claim if result.collapse.no_balance_at is some(end) and end <= loads.as_given {
    result.given is none
  }

  claim every failure in result.collapse.failures {
    if failure.intensity <= loads.as_given { collapse.is_absent(failure.pile, result.given) }
  }

  // Nothing fails at or below a load that's allowable, and a failure that limits the load is first.
  claim if result.is_allowable { result.collapse.is_above(loads.as_given) }
  claim result.collapse.is_above(climb.height(result.limit.reached))
  claim if result.limit.obstacle is some(obstacle) { result.collapse.begins_with(obstacle) }

  claim collapse.is_orderly(result.collapse.failures)
  claim (result.losses is not none) == result.is_allowable

  // The wall carries the given load without any choice of as many piles as it's said to spare.
  claim if result.losses is some(counted) {
    counted.count <= losses.decayed_count(piles) and every lost: Piles {
      if losses.is_choice(piles, lost) and 1 <= lost.size <= counted.count {
        losses.obstacle_without(piles, lost) is none and losses.survives(piles, lost)
      }
    }
  }

  // A choice that it can't lose has one pile more, and does meet the obstacle that's named.
  claim if result.losses is some(counted) and counted.end is :fatal(lost, obstacle) {
    losses.is_choice(piles, lost)
      and lost.size == counted.count + 1
      and losses.obstacle_without(piles, lost) == obstacle
  }

  max_movement_mm = piles.wall.max_movement_mm
  run = climb.raise_load(piles, piles.all_piles(), loads.as_given, max_movement_mm)
  if run.obstacle is not none {
    traced = collapse.trace_collapse(piles, run)
    given = traced.state_at(piles, loads.as_given)
    return Assessment { is_allowable: false, limit: run, given, collapse: traced, losses: none }
  }

  limit = climb.raise_load(piles, piles.all_piles(), loads.highest, max_movement_mm, run.reached)
  traced = collapse.trace_collapse(piles, limit)
  counted = losses.count_losses(piles, max_trials)
  Assessment { is_allowable: true, limit, given: run.reached, collapse: traced, losses: counted }
}

// The verdict on a wall, and everything else that's worked out about it.
import ./climb { Climb }
import ./collapse { Collapse }
import ./equilibrium { Equilibrium }
import ./group { Group, Piles }
import ./joints
import ./loads
import ./losses { Losses }
import ./rating { Governing }
import ./wall { Vehicles }

// All but the losses are under the governing vehicles, whose highest allowable load is lowest.
pub data Assessment {
  is_allowable: Bool,
  vehicles: Vehicles,
  limit: Climb,         // the highest allowable load, and what goes wrong above it
  given: Equilibrium?,  // under the given load, on the piles that last that long
  collapse: Collapse,
  losses: Losses?,  // if the wall is allowable
}

pub fn assess(piles: Group, max_trials: Size = losses.default_trials) -> Assessment {
  // An allowable wall carries the given load, whichever of its vehicles are there.
  claim if result.is_allowable {
    every present: Vehicles {
      if piles.wall.has_any(present) { rating.survives(piles.under(present), []) }
    }
  }

  // No choice of vehicles has a lower highest allowable load than the one that's named.
  spec loaded = piles.under(result.vehicles)
  claim piles.wall.has_any(result.vehicles)
    and identical(result.limit, rating.rate(loaded, [], loads.highest).limit)
  claim every present: Vehicles {
    if piles.wall.has_any(present) {
      climb.height(result.limit.reached)
        <= rating.rate(piles.under(present), [], loads.highest).height()
    }
  }

  // The given load is allowable only if it was itself solved, safely, with every pile standing.
  claim if result.is_allowable {
    result.given is some(state)
      and state.is_at(loads.as_given)
      and state.shares.size == piles.wall.piles.size
      and (every at, share in state.shares { share.pile == at })
      and climb.is_safe(loaded, state, piles.wall.max_movement_mm)
  }

  // So was the highest allowable load, which reaches the given load just when that's allowable.
  claim if result.limit.reached is some(state) {
    state.is_at(climb.height(result.limit.reached))
      and climb.is_safe(loaded, state, piles.wall.max_movement_mm)
      and state.stands_without(piles, [])
  }

  claim result.is_allowable == (climb.height(result.limit.reached) >= loads.as_given)

  // What's said to limit the load happens a thousandth above it.
  claim match result.limit.obstacle {
    none => climb.height(result.limit.reached) == loads.highest
    some(obstacle) => climb.height(result.limit.reached) + 1 == obstacle.intensity
  }

  // The forces that are reported balance their load, on just the piles that haven't failed.
  claim if result.given is some(state) {
    state.is_at(loads.as_given)
      and collapse.holds_without(loaded, result.collapse.failed_by(loads.as_given), state)
  }

  claim every at, failure in result.collapse.failures {
    collapse.held_before(loaded, failure, result.collapse.failures[..at])
  }

  claim if result.collapse.no_balance_at is some(end) and end <= loads.as_given {
    result.given is none
  }

  claim every failure in result.collapse.failures {
    if failure.intensity <= loads.as_given { collapse.is_absent(failure.pile, result.given) }
  }

  // Nothing fails at or below a load that's allowable, and a failure that limits the load is first.
  claim if result.is_allowable { result.collapse.is_above(loads.as_given) }
  claim result.collapse.is_above(climb.height(result.limit.reached))
  claim if result.limit.obstacle is some(obstacle) { result.collapse.begins_with(obstacle) }

  claim collapse.is_orderly(result.collapse.failures)
  claim (result.losses is not none) == result.is_allowable

  // The wall carries the given load without any choice of as many piles as it's said to spare.
  claim if result.losses is some(counted) {
    counted.count <= piles.wall.decayed_count() and every lost: Piles {
      if losses.is_choice(piles, lost) and 1 <= lost.size <= counted.count {
        losses.can_lose(piles, lost)
      }
    }
  }

  claim if result.losses is some(counted) and counted.end is :none_left {
    counted.count == piles.wall.decayed_count()
  }

  // No unchecked joint is left out that's pulled with all piles, or without any such choice.
  claim if result.losses is some(counted) { names_every_pull(piles, counted) }

  // A choice that it can't lose has one pile more, and does meet the obstacle that's named.
  claim if result.losses is some(counted) and counted.end is :fatal(lost, overload) {
    losses.is_choice(piles, lost)
      and lost.size == counted.count + 1
      and losses.governs_without(piles, lost, overload)
  }

  worst = rating.governing(piles, [], loads.highest)
  governed = piles.under(worst.vehicles)
  prove equilibrium.piles_without(governed, []) == governed.all_piles()
  traced = collapse.trace_collapse(governed, worst.rating.limit)
  Assessment {
    is_allowable: worst.rating.given is not none,
    vehicles: worst.vehicles,
    limit: worst.rating.limit,
    given: worst.rating.given else traced.state_at(governed, loads.as_given),
    collapse: traced,
    losses: losses_if_allowable(piles, worst, max_trials),
  }
}

fn losses_if_allowable(piles: Group, intact: Governing, max_trials: Size) -> Losses? {
  claim if result is some(found) and joints.needs_only(piles, [], intact.pulled) {
    names_every_pull(piles, found)
  }

  if intact.rating.given is none { return none }

  counted = losses.count_losses(piles, max_trials, intact.pulled)
  proof joints.more_may_be_named(piles, [], counted.pulled)
  counted
}

spec fn names_every_pull(piles: Group, counted: Losses) -> Bool {
  joints.needs_only(piles, [], counted.pulled) and every lost: Piles {
    if losses.is_choice(piles, lost) and 1 <= lost.size <= counted.count {
      joints.needs_only(piles, lost, counted.pulled)
    }
  }
}

// Taking vehicles away never makes a wall worse. That the count of losses is no lower even if the
// trials run out is only tested.
pub proof fn fewer_vehicles_are_no_worse(piles: Group, kept: Vehicles, max_trials: Size) {
  claim if assess(piles, max_trials) returns all
      and assess(piles.under(kept), max_trials) returns fewer {
    is_no_worse(fewer, all)
  }

  group.choice_of_a_choice(piles, kept)
}

spec fn is_no_worse(fewer: Assessment, all: Assessment) -> Bool {
  if climb.height(fewer.limit.reached) < climb.height(all.limit.reached) { return false }
  if all.is_allowable and not fewer.is_allowable { return false }
  counted = all.losses else return true
  fewer.losses is some(others) and (others.count >= counted.count or others.end is :out_of_trials)
}

// An assessment without the forces and the order of failure, which is slow to trace.
pub data Outline {
  vehicles: Vehicles,
  height: loads.Intensity,  // the highest allowable load, or 0 if there's none
  losses: Losses?,          // if the wall is allowable
}

pub fn outline(piles: Group, max_trials: Size) -> Outline {
  claim (result.losses is not none) == (result.height >= loads.as_given)
  claim if result.losses is some(counted) { names_every_pull(piles, counted) }

  worst = rating.governing(piles, [], loads.highest)
  Outline {
    vehicles: worst.vehicles,
    height: worst.rating.height(),
    losses: losses_if_allowable(piles, worst, max_trials),
  }
}

// An outline has the assessment's own figures, and only the losses depend on the trials.
pub proof fn outline_agrees(piles: Group, max_trials: Size, other_trials: Size) {
  claim if outline(piles, max_trials) returns brief and assess(piles, other_trials) returns full {
    brief.vehicles == full.vehicles
      and brief.height == climb.height(full.limit.reached)
      and (brief.losses is not none) == full.is_allowable
      and if max_trials == other_trials { brief.losses == full.losses }
  }
}

// How much load a wall carries, with all of its piles or without some, and which vehicles govern.
import parallel
import ./climb { Climb }
import ./equilibrium { Equilibrium }
import ./group { Group }
import ./joints { Joints }
import ./loads { Intensity }
import ./traffic
import ./wall { Vehicles }

// If the given load is allowable, `given` is the balance under it, and `pulled` has the unchecked
// joints that are pulled there or under the permanent loads alone.
pub data Rating { limit: Climb, given: Equilibrium?, pulled: Joints }

pub fn Rating.height(self) -> Intensity { climb.height(@limit.reached) }

pub spec fn carries_without(piles: Group, lost: [Size], state: Equilibrium) -> Bool {
  state.is_at(loads.as_given)
    and climb.is_safe(piles, state, piles.wall.max_movement_mm)
    and state.stands_without(piles, lost)
}

pub spec fn survives(piles: Group, lost: [Size]) -> Bool {
  any state: Equilibrium { carries_without(piles, lost, state) }
}

// Raises all of the traffic that's on these piles together, but no higher than `until`.
pub fn rate(piles: Group, lost: [Size], until: Intensity) -> Rating {
  require until >= loads.as_given

  spec remaining = equilibrium.piles_without(piles, lost)
  claim if result.height() >= loads.as_given {
    joints.pulls_only(piles, lost, loads.permanent_only, result.pulled)
      and joints.pulls_only(piles, lost, loads.as_given, result.pulled)
  }

  claim (result.given is not none) == (result.height() >= loads.as_given)
  claim if result.given is some(state) {
    carries_without(piles, lost, state) and state.rests_on(remaining)
  }

  claim climb.is_climb(piles, remaining, result.limit, piles.wall.max_movement_mm)
  claim result.height() <= until and (result.limit.obstacle is none) == (result.height() == until)
  claim if result.limit.reached is some(state) {
    state.stage.straight_to == 0 and state.stands_without(piles, lost)
  }

  standing = equilibrium.piles_without(piles, lost)
  max_movement_mm = piles.wall.max_movement_mm
  first = climb.raise_load(piles, standing, loads.permanent_only, max_movement_mm)
  if first.obstacle is not none { return Rating { limit: first, given: none, pulled: Set() } }

  run = climb.raise_load(piles, standing, loads.as_given, max_movement_mm, first.reached)
  if run.obstacle is not none { return Rating { limit: run, given: none, pulled: Set() } }

  pulled =
    joints.unchecked_pulls(piles, first.reached).union(joints.unchecked_pulls(piles, run.reached))
  if until == loads.as_given { return Rating { given: run.reached, limit: run, pulled } }

  limit = climb.raise_load(piles, standing, until, max_movement_mm, run.reached)
  Rating { given: run.reached, limit, pulled }
}

// The choice of vehicles with the lowest rating. `pulled` has the unchecked joints of every choice.
pub data Governing { vehicles: Vehicles, rating: Rating, pulled: Joints }

pub fn governing(piles: Group, lost: [Size], until: Intensity) -> Governing {
  require until >= loads.as_given

  claim piles.wall.has_any(result.vehicles)
  claim rate(piles.under(result.vehicles), lost, until) returns _
    and identical(result.rating, rate(piles.under(result.vehicles), lost, until))
  claim every present: Vehicles {
    if piles.wall.has_any(present) {
      rate(piles.under(present), lost, until) returns _
        and result.rating.height() <= rate(piles.under(present), lost, until).height()
    }
  }

  claim if result.rating.height() >= loads.as_given {
    joints.needs_only(piles, lost, result.pulled)
  }

  ratings = parallel.map(traffic.choices(piles.wall), chosen => {
    (chosen, rate(piles.under(chosen), lost, until))
  })

  pulled = joints.union_of(ratings.map(((_, rating)) => rating.pulled))
  prove every pair in ratings { pulled.has_all(pair.1.pulled) }
  proof joints.more_may_be_named(piles, lost, pulled)

  (vehicles, lowest) =
    ratings.min_by(((_, rating)) => rating.height()) else panic("a wall has traffic")

  // Any vehicles that are present load the wall as one of the choices does.
  prove every present: Vehicles {
    if piles.wall.has_any(present) {
      any pair in ratings { identical(piles.under(pair.0), piles.under(present)) }
    }
  }

  Governing { vehicles, rating: lowest, pulled }
}

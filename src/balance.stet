// Looks for the balance under a load, by Newton's method.
import ./equilibrium { Equilibrium }
import ./group { Group }
import ./loads { Stage }
import ./newton

const max_iterations = 25
const max_short_iterations = 100  // if steps are cut short
const max_splits = 6              // of a rise in load

// Ways to look for a balance, from the quickest to the surest.
pub type Method =
  // These can jump to and fro across a balance forever, as where a tip lifts off the soil in one
  // step and is driven into it in the next.
  | whole_steps
  // Any step that overshoots is cut short.
  | short_steps
  // The rise in load is split as well, for a cap that rocks a long way under very little.
  | in_parts

// The piles hold the cap under this load. One of them may be unstable, so that it's seen to buckle.
pub spec fn is_balance(piles: Group, standing: [Size], stage: Stage, state: Equilibrium) -> Bool {
  state.is_solution(piles)
    and state.holds_cap(piles)
    and identical(state.stage, stage)
    and state.rests_on(standing)
}

// Looks for the balance at `stage`. It starts from `from`, which rests on the same piles.
pub fn find(
  piles: Group,
  standing: [Size],
  from: Equilibrium,
  stage: Stage,
  method: Method = :whole_steps,
) -> Equilibrium? {
  claim if result is some(state) { is_balance(piles, standing, stage, state) }

  var start = Equilibrium { ..from, stage }

  // Nothing has to move under a rise in load that's within the tolerance.
  if start.is_converged(piles) {
    shapes = start.shares.map(share => share.shape)
    start.shares = equilibrium.attach_all(piles, standing, shapes, start.cap)
    if start.is_converged(piles) and start.holds_cap(piles) { return start }
  }

  match method {
    :whole_steps => iterate(piles, standing, start, cuts_steps: false)
    :short_steps => iterate(piles, standing, start, cuts_steps: true)
    :in_parts => iterate_in_parts(piles, standing, start, from.stage)
  }
}

// Looks for the balance halfway between the loads of two others, by each method in turn.
pub fn between(
  piles: Group,
  standing: [Size],
  low: Equilibrium,
  high: Equilibrium,
) -> Equilibrium? {
  claim if result is some(state) { state.rests_on(standing) }

  start = Equilibrium { ..low, stage: high.stage.halfway_from(low.stage) }
  iterate(piles, standing, start, cuts_steps: false)
    else iterate(piles, standing, start, cuts_steps: true)
    else iterate_in_parts(piles, standing, start, low.stage)
}

// The piles in `state` still stand as they did under the `lower` load. This puts on half of the
// rise at a time, and splits again any half that's too much.
fn iterate_in_parts(
  piles: Group,
  standing: [Size],
  take state: Equilibrium,
  lower: Stage,
  splits: Size = max_splits,
) -> Equilibrium? {
  claim if result is some(found) { is_balance(piles, standing, old state.stage, found) }

  if splits == 0 { return none }

  middle = state.stage.halfway_from(lower)
  for (from, to) in [(lower, middle), (middle, state.stage)] {
    state.stage = to
    state = try (iterate(piles, standing, copy state, cuts_steps: true)
      else iterate_in_parts(piles, standing, state, from, splits - 1))
  }

  state
}

fn iterate(
  piles: Group,
  standing: [Size],
  take state: Equilibrium,
  cuts_steps: Bool,
) -> Equilibrium? {
  if not state.holds_cap(piles) { return none }

  for _ in 1..if cuts_steps { max_short_iterations } else { max_iterations } {
    step = newton.step_to(piles, state, state.load())
    fraction = if cuts_steps {
      try newton.fraction_to_take(piles, standing, state, step)
    } else {
      1.0
    }

    state = newton.moved(piles, standing, state, step, fraction)
    if not state.holds_cap(piles) { return none }
    if state.is_converged(piles) { return state }
  }

  none
}

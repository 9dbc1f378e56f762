// Looks for the balance under a load, by Newton's method.
import ./equilibrium { Equilibrium }
import ./group { Group }
import ./loads { Stage }
import ./newton

const max_whole_steps = 24
const max_short_steps = 99
const max_splits = 6  // of a rise in load

// Ways to look for a balance, from the quickest to the surest.
pub type Method =
  // These can jump to and fro across a balance forever, as where a tip lifts off the soil in one
  // step and is driven into it in the next.
  | whole_steps
  // Any step that overshoots is cut short.
  | short_steps
  // The rise in load is split as well, for a cap that rocks a long way under very little.
  | in_parts

pub data Found { state: Equilibrium, took_parts: Bool }

// The piles hold the cap under this load. One of them may be unstable, so that it's seen to buckle.
pub spec fn is_balance(piles: Group, standing: [Size], stage: Stage, state: Equilibrium) -> Bool {
  state.is_solution(piles)
    and state.holds_cap(piles)
    and identical(state.stage, stage)
    and state.rests_on(standing)
}

// Looks for the balance at `stage`. It starts from `from`, which rests on the same piles.
pub fn find(
  piles: Group,
  standing: [Size],
  from: Equilibrium,
  stage: Stage,
  methods: [Method],
) -> Found? {
  claim if result is some(found) { is_balance(piles, standing, stage, found.state) }

  var start = Equilibrium { ..from, stage }

  // Nothing has to move under a rise in load that's within the tolerance.
  if start.is_converged(piles) {
    shapes = start.shares.map(share => share.shape)
    start.shares = equilibrium.attach_all(piles, standing, shapes, start.cap)
    if start.is_converged(piles) and start.holds_cap(piles) {
      return Found { state: start, took_parts: false }
    }
  }

  try_in_turn(methods, piles, standing, start, from.stage)
}

// Looks for the balance halfway between two others. Unlike `find`, this always takes a step, since
// `low` over again would show nothing new about the loads in between.
pub fn between(piles: Group, standing: [Size], low: Equilibrium, high: Equilibrium) -> Found? {
  claim if result is some(found) { found.state.rests_on(standing) }

  start = Equilibrium { ..low, stage: high.stage.halfway_from(low.stage) }
  try_in_turn(Method.all, piles, standing, start, low.stage)
}

// The piles in `start` still stand as they did under the `lower` load.
fn try_in_turn(
  methods: [Method],
  piles: Group,
  standing: [Size],
  start: Equilibrium,
  lower: Stage,
) -> Found? {
  claim if result is some(found) { is_balance(piles, standing, start.stage, found.state) }

  for method in methods {
    outcome = match method {
      :whole_steps => iterate(piles, standing, start, cuts_steps: false)
      :short_steps => iterate(piles, standing, start, cuts_steps: true)
      :in_parts => iterate_in_parts(piles, standing, start, lower)
    }

    if take outcome is some(state) { return Found { state, took_parts: method is :in_parts } }
  }

  none
}

// Puts on half of the rise from `lower` at a time, and splits again any half that's too much.
fn iterate_in_parts(
  piles: Group,
  standing: [Size],
  take state: Equilibrium,
  lower: Stage,
  splits: Size = max_splits,
) -> Equilibrium? {
  claim if result is some(found) { is_balance(piles, standing, old state.stage, found) }

  if splits == 0 { return none }

  middle = state.stage.halfway_from(lower)
  for (from, to) in [(lower, middle), (middle, state.stage)] {
    state.stage = to
    state = try (iterate(piles, standing, state, cuts_steps: true)
      else iterate_in_parts(piles, standing, state, from, splits - 1))
  }

  state
}

fn iterate(piles: Group, standing: [Size], start: Equilibrium, cuts_steps: Bool) -> Equilibrium? {
  claim if result is some(found) { is_balance(piles, standing, start.stage, found) }

  if not start.holds_cap(piles) { return none }

  max_steps = if cuts_steps { max_short_steps } else { max_whole_steps }
  var state = try advance(piles, standing, start, cuts_steps), steps = 1
  while not state.is_converged(piles) {
    if steps == max_steps { return none }
    state = try advance(piles, standing, state, cuts_steps)
    steps += 1
  }

  state
}

// Takes one step, unless the piles would no longer hold the cap.
fn advance(piles: Group, standing: [Size], from: Equilibrium, cuts_steps: Bool) -> Equilibrium? {
  claim if result is some(next) {
    next.holds_cap(piles)
      and identical(next.stage, from.stage)
      and next.rests_on(standing)
      and every share in next.shares { share.follows_cap(piles, next.cap) }
  }

  step = newton.step_to(piles, from, from.load())
  fraction = if cuts_steps { try newton.fraction_to_take(piles, standing, from, step) } else { 1.0 }
  state = newton.moved(piles, standing, from, step, fraction)
  if state.holds_cap(piles) { state } else { none }
}

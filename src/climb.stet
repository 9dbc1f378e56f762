// Raises the load from zero, and finds the first thing that goes wrong.
import ./balance { Method }
import ./beam { Shape, Triple, along }
import ./equilibrium { Equilibrium, Share }
import ./forecast { Forecast, PileForecast }
import ./group { Group }
import ./loads { Intensity, Stage }
import ./movement
import ./strength { Mode, Usage }

// An overload that's forecast to stay below this isn't looked for. Up to 1% may be missed, and the
// rest of that is a margin for the forecast.
const slight_overload = 1.002

// A stride that the forecasts don't follow is halved this many times, whatever they say of it. A
// lifting tip makes a corner, which no amount of halving would straighten.
const halvings_to_straighten = 3

// This leaves a millionth of a stride, which is as fine as the solver's tolerance.
const max_stride_halvings = 20

pub type Reason = no_balance | pile_fails(pile: Size, mode: Mode) | moves_too_far
pub data Obstacle { intensity: Intensity, reason: Reason }

// `reached` is the highest load that was solved with nothing wrong.
pub data Climb { reached: Equilibrium?, obstacle: Obstacle? }

pub fn usage(piles: Group, share: Share) -> Usage {
  claim if result.ratio <= 1.0 {
    strength.usage(piles.members[share.pile].beam, share.shape, piles.wall.timber).ratio <= 1.0
      and joint_holds(piles, share.pile, share.head_force())
  }

  usage_in(piles, share.pile, share.shape, share.head_force())
}

fn usage_in(
  piles: Group,
  pile: Size,
  shape: Shape,
  head_force: Triple,
  buckling_floor: F64 = 0.0,
) -> Usage {
  claim if result.ratio <= 1.0 {
    strength.usage(piles.members[pile].beam, shape, piles.wall.timber, buckling_floor).ratio <= 1.0
      and joint_holds(piles, pile, head_force)
  }

  used = strength.usage(piles.members[pile].beam, shape, piles.wall.timber, buckling_floor)
  limit_kn = piles.wall.piles[pile].joint_tension_kn else return used
  strength.worse(used, strength.joint_usage(head_force[along], limit_kn))
}

// The cap pulls on the pile's head no harder than the file says that its joint can take. The
// millionth of a newton is for the prover, which takes the worst case of the usage's rounding.
spec fn joint_holds(piles: Group, pile: Size, head_force: Triple) -> Bool {
  limit_kn = piles.wall.piles.get(pile)?.joint_tension_kn else return true
  head_force[along] >= -limit_kn - 1e-9
}

// No pile or joint is beyond its resistance, and the cap hasn't moved too far.
spec fn is_within_limits(piles: Group, state: Equilibrium, max_movement_mm: F64) -> Bool {
  (every share in state.shares {
    usage(piles, share).ratio <= 1.0 and joint_holds(piles, share.pile, share.head_force())
  }) and movement.is_within(piles, state.cap, max_movement_mm)
}

pub spec fn is_safe(piles: Group, state: Equilibrium, max_movement_mm: F64) -> Bool {
  state.stage.short_by == 0.0
    and state.is_solution(piles)
    and state.is_stable(piles)
    and is_within_limits(piles, state, max_movement_mm)
}

// What was reached is safe on these piles, and any obstacle is a thousandth above it.
pub spec fn is_climb(piles: Group, standing: [Size], run: Climb, max_movement_mm: F64) -> Bool {
  if run.reached is some(state)
      and not (is_safe(piles, state, max_movement_mm) and state.rests_on(standing)) {
    return false
  }

  obstacle = run.obstacle else return true
  if obstacle.reason is :pile_fails(pile, _) and not standing.has(pile) { return false }
  obstacle.intensity == height(run.reached) + 1
}

// Goes up in strides, and bisects a stride that meets an obstacle. Newton's method may miss a
// balance that's far away, so an obstacle counts only once a thorough search has met it from a
// thousandth below. It begins from rest, or goes on from `start`, which an earlier climb reached.
// Below `straight_to` it takes the short cut of `loads.Stage`.
pub fn raise_load(
  piles: Group,
  standing: [Size],
  until: Intensity,
  max_movement_mm: F64,
  start: Equilibrium? = none,
  straight_to: Intensity = 0,
) -> Climb {
  require until > 0 and until >= height(start)
  proved require if start is some(state) {
    is_safe(piles, state, max_movement_mm)
      and state.rests_on(standing)
      and state.stage.straight_to == straight_to
  }

  claim if result.reached is some(state) {
    is_safe(piles, state, max_movement_mm)
      and state.rests_on(standing)
      and state.stage.straight_to == straight_to
  }

  claim height(result.reached) >= height(start)
  claim match result.obstacle {
    none => height(result.reached) == until
    some(obstacle) => height(result.reached) + 1 == obstacle.intensity <= until
  }

  claim if result.obstacle?.reason is some(:pile_fails(pile, _)) { standing.has(pile) }

  rest = equilibrium.at_rest(piles, standing)
  var reached = start
  var blocked: Intensity? = none
  while height(reached) < until {
    invariant if blocked is some(above) { height(reached) < above <= until }

    // The climb only ever stands on a load that was solved safely.
    invariant if reached is some(state) { is_safe(piles, state, max_movement_mm) }

    done = height(reached)
    target: Intensity = if blocked is some(above) {
      (done + above + 1) / 2
    } else {
      min(next_stride(done), if done < straight_to { min(straight_to, until) } else { until })
    }

    from = if reached is some(state) { state } else { rest }
    stage = Stage { intensity: target, straight_to }
    found = solve_stride(piles, standing, from, stage, is_shortest: target == done + 1)
    var met = find_obstacle(piles, found, max_movement_mm)
    if met is none and found is some(end) {
      met = obstacle_between(piles, standing, from, end, max_movement_mm)
    }

    if met is some(reason) {
      if target == done + 1 {
        return Climb { reached, obstacle: Obstacle { intensity: target, reason } }
      }

      blocked = target
    } else {
      reached = found
      if blocked == target { blocked = none }
    }
  }

  Climb { reached, obstacle: none }
}

pub fn height(reached: Equilibrium?) -> Intensity { reached?.stage.intensity else 0 }

// Strides end on every quarter of the permanent load and of the given traffic, and then lengthen.
fn next_stride(done: Intensity) -> Int {
  if done < loads.as_given {
    (done + 1).round_up(250)
  } else {
    done + (done - loads.permanent_only) / 4
  }
}

// Looks for the balance at the end of a stride. A longer stride that whole steps miss is bisected,
// so only the shortest is worth the slower methods.
//
// Nothing shows yet that the wall stands at this load. One that gives way can be followed a long
// way in parts, until some pile fails, but it has lost its balance by then. So a balance that took
// parts counts here only if no pile fails in it.
fn solve_stride(
  piles: Group,
  standing: [Size],
  from: Equilibrium,
  stage: Stage,
  is_shortest: Bool,
) -> Equilibrium? {
  claim if result is some(state) { balance.is_balance(piles, standing, stage, state) }

  methods: List<Method> = if is_shortest { Method.all } else { [:whole_steps] }
  found = try balance.find(piles, standing, from, stage, methods)
  if found.took_parts and find_obstacle(piles, found.state, F64.infinity()) is not none {
    return none
  }

  found.state
}

// A rising load may strain a pile and then relieve it, so safe ends don't make a stride safe. This
// solves the load in the middle, and so on in each half, until what's left is clear.
fn obstacle_between(
  piles: Group,
  standing: [Size],
  low: Equilibrium,
  high: Equilibrium,
  max_movement_mm: F64,
  halvings: Int = 0,
) -> Reason? {
  claim if result is some(:pile_fails(pile, _)) { standing.has(pile) }

  // Both ends are safe, and by now the solver can't tell their loads apart. A forecast that still
  // objects has met a jump, as in the usage by buckling, and no load is left to try in between.
  if halvings == max_stride_halvings { return none }
  if looks_clear(piles, low, high, max_movement_mm, halvings)
      and looks_clear(piles, high, low, max_movement_mm, halvings) {
    return none
  }

  // The wall stands at both ends, so it isn't giving way, and any method's balance counts.
  balance.Found { state: middle, .. } =
    balance.between(piles, standing, low, high) else return :no_balance
  find_obstacle(piles, middle, max_movement_mm)
    else obstacle_between(piles, standing, low, middle, max_movement_mm, halvings + 1)
    else obstacle_between(piles, standing, middle, high, max_movement_mm, halvings + 1)
}

// Forecasts one end of a stride from the other. A force or a movement that rises and falls again
// stays below the tangent at one end or the other, unless it turns several times. So a stride is
// clear if both forecasts are within the limits, and near enough to the truth to rule that out.
fn looks_clear(
  piles: Group,
  from: Equilibrium,
  to: Equilibrium,
  max_movement_mm: F64,
  halvings: Int,
) -> Bool {
  expected = Forecast(piles, from, to.load())
  (halvings >= halvings_to_straighten or expected.follows(from, to))
    and movement.largest_mm(piles, expected.cap) <= slight_overload * max_movement_mm
    and expected.piles.all(guess => looks_safe(piles, guess))
}

// The usage by buckling takes a slow bisection. All that matters here is whether it's above the
// limit, so that's also the floor below which it isn't worked out.
fn looks_safe(piles: Group, guess: PileForecast) -> Bool {
  used = usage_in(piles, guess.pile, guess.shape, guess.head_force, buckling_floor: slight_overload)
  used.ratio <= slight_overload
}

// If several piles fail at once, this names the one that's furthest gone, or the first of equals.
fn find_obstacle(piles: Group, found: Equilibrium?, max_movement_mm: F64) -> Reason? {
  claim if result is none {
    found is some(state)
      and is_within_limits(piles, state, max_movement_mm)
      and every share in state.shares { share.reduced.is_stable }
  }

  claim if result is some(:pile_fails(pile, _)) {
    found is some(state) and any share in state.shares { share.pile == pile }
  }

  state = found else return :no_balance
  var worst: (Size, Usage)? = none
  for share in state.shares {
    used = usage(piles, share)
    if not used.is_failure() { continue }
    if worst is some((_, most)) and used.ratio <= most.ratio { continue }
    worst = (share.pile, used)
  }

  if worst is some((pile, used)) { return :pile_fails(pile, used.mode) }
  if not state.shares.all(share => share.reduced.is_stable) { return :no_balance }
  if movement.largest_mm(piles, state.cap) <= max_movement_mm { none } else { :moves_too_far }
}

// Raises the load from zero, and finds the first thing that goes wrong.
import ./beam { across, along }
import ./group { Equilibrium, Group, Share }
import ./loads { Intensity }
import ./strength { Mode, Usage }

pub type Reason = no_balance | pile_fails(pile: Size, mode: Mode) | moves_too_far
pub data Obstacle { intensity: Intensity, reason: Reason }

// `reached` is the highest load that was solved with nothing wrong.
pub data Climb { reached: Equilibrium?, obstacle: Obstacle? }

pub fn usage(piles: Group, share: Share) -> Usage {
  claim if result.ratio <= 1.0 {
    strength.usage(piles.members[share.pile].beam, share.shape, piles.wall.timber).ratio <= 1.0
      and joint_holds(piles, share)
  }

  used = strength.usage(piles.members[share.pile].beam, share.shape, piles.wall.timber)
  limit_kn = piles.wall.piles[share.pile].joint_tension_kn else return used
  strength.worse(used, strength.joint_usage(share.head_force[along], limit_kn))
}

// The cap pulls on the pile's head no harder than the file says that its joint can take. The
// millionth of a newton is for the prover, which takes the worst case of the usage's rounding.
spec fn joint_holds(piles: Group, share: Share) -> Bool {
  limit_kn = piles.wall.piles.get(share.pile)?.joint_tension_kn else return true
  share.head_force[along] >= -limit_kn - 1e-9
}

// How far the cap has moved at the pile head where that's most, counting piles that are gone.
pub fn movement_mm(piles: Group, state: Equilibrium) -> F64 {
  var most = 0.0
  for member in piles.members {
    moved = member.head_movement(state.cap)
    most = max(most, moved[along].hypot(moved[across]))
  }

  most * 1000.0
}

// No pile or joint is beyond its resistance, and the cap hasn't moved too far.
spec fn is_within_limits(piles: Group, state: Equilibrium, max_movement_mm: F64) -> Bool {
  (every share in state.shares {
    usage(piles, share).ratio <= 1.0 and joint_holds(piles, share)
  }) and movement_mm(piles, state) <= max_movement_mm
}

pub spec fn is_safe(piles: Group, state: Equilibrium, max_movement_mm: F64) -> Bool {
  piles.is_solution(state)
    and piles.is_stable(state)
    and is_within_limits(piles, state, max_movement_mm)
}

// What was reached is safe on these piles, and any obstacle is a thousandth above it.
pub spec fn is_climb(piles: Group, standing: [Size], run: Climb, max_movement_mm: F64) -> Bool {
  if run.reached is some(state)
      and not (is_safe(piles, state, max_movement_mm) and state.rests_on(standing)) {
    return false
  }

  obstacle = run.obstacle else return true
  if obstacle.reason is :pile_fails(pile, _) and not standing.has(pile) { return false }
  obstacle.intensity == height(run.reached) + 1
}

// Goes up in strides, and bisects a stride that meets an obstacle. Newton's method may miss a
// balance that's far away, so an obstacle counts only once a thorough search has met it from a
// thousandth below. It begins from rest, or goes on from `start`, which an earlier climb reached.
// Below `straight_to` it takes the short cut of `loads.factors`.
pub fn raise_load(
  piles: Group,
  standing: [Size],
  until: Intensity,
  max_movement_mm: F64,
  start: Equilibrium? = none,
  straight_to: Intensity = 0,
) -> Climb {
  require until > 0 and until >= height(start)
  proved require if start is some(state) {
    is_safe(piles, state, max_movement_mm)
      and state.rests_on(standing)
      and state.straight_to == straight_to
  }

  claim if result.reached is some(state) {
    is_safe(piles, state, max_movement_mm)
      and state.rests_on(standing)
      and state.straight_to == straight_to
  }

  claim height(result.reached) >= height(start)
  claim match result.obstacle {
    none => height(result.reached) == until
    some(obstacle) => height(result.reached) + 1 == obstacle.intensity <= until
  }

  claim if result.obstacle?.reason is some(:pile_fails(pile, _)) { standing.has(pile) }

  var reached = start
  var blocked: Intensity? = none
  while height(reached) < until {
    invariant if blocked is some(above) { height(reached) < above <= until }

    // The climb only ever stands on a load that was solved safely.
    invariant if reached is some(state) { is_safe(piles, state, max_movement_mm) }

    done = height(reached)
    target: Intensity = if blocked is some(above) {
      (done + above + 1) / 2
    } else {
      min(next_stride(done), if done < straight_to { min(straight_to, until) } else { until })
    }

    found = piles.balance(standing, target, reached, straight_to, is_thorough: target == done + 1)
    if find_obstacle(piles, found, max_movement_mm) is some(reason) {
      if target == done + 1 {
        return Climb { reached, obstacle: Obstacle { intensity: target, reason } }
      }

      blocked = target
    } else {
      reached = found
      if blocked == target { blocked = none }
    }
  }

  Climb { reached, obstacle: none }
}

pub fn height(reached: Equilibrium?) -> Intensity { reached?.intensity else 0 }

// Strides end on every quarter of the permanent load and of the given traffic, and then lengthen.
fn next_stride(done: Intensity) -> Int {
  if done < loads.as_given {
    (done + 1).round_up(250)
  } else {
    done + (done - loads.permanent_only) / 4
  }
}

// If several piles fail at once, this names the one that's furthest gone, or the first of equals.
fn find_obstacle(piles: Group, found: Equilibrium?, max_movement_mm: F64) -> Reason? {
  claim if result is none {
    found is some(state)
      and is_within_limits(piles, state, max_movement_mm)
      and every share in state.shares { share.is_stable }
  }

  claim if result is some(:pile_fails(pile, _)) {
    found is some(state) and any share in state.shares { share.pile == pile }
  }

  state = found else return :no_balance
  var worst: (Size, Usage)? = none
  for share in state.shares {
    used = usage(piles, share)
    if not used.is_failure() { continue }
    if worst is some((_, most)) and used.ratio <= most.ratio { continue }
    worst = (share.pile, used)
  }

  if worst is some((pile, used)) { return :pile_fails(pile, used.mode) }
  if not state.shares.all(share => share.is_stable) { return :no_balance }
  if movement_mm(piles, state) <= max_movement_mm { none } else { :moves_too_far }
}

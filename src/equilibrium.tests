import ./balance { solve_wall }
import ./beam { along }
import ./samples { firm_soil, is_within_percent, pile_at, rock, row_of_three, truck, wall_on }
import ./wall { Pile }

test "the check rejects forces that are a little off, or that aren't numbers" {
  wall = wall_on(firm_soil(), row_of_three(), [truck(0.5, 6.0)])
  var state = solve_wall(wall) else panic("it should balance")
  expect state.is_converged(Group(wall))
  error = each(0.001, F64.nan(), F64.infinity())
  axis = each(0..4)
  if axis < 3 {
    state.shares[1].reduced.force[axis] += error
  } else {
    state.shares[1].reduced.imbalance += error
  }

  expect not state.is_converged(Group(wall))
}

test "a straight pile is stable up to Euler's load, and not above it" {
  thin = Pile { ..pile_at(0.0), ground_m: -8, tip_m: -9, diameter_mm: 60.0 }
  (down_kn, is_stable) = each((1385.0, true), (1415.0, false))
  wall = wall_on(rock(), [pile_at(-1.0), thin, pile_at(1.0)], [truck(0.0, down_kn)])
  state = solve_wall(wall) else panic("it should balance")
  euler_load = 1.575
  force = state.shares[1].head_force()[along]
  expect is_within_percent(force, euler_load, 2.0) and (force < euler_load) == is_stable
  expect state.shares.map(share => share.reduced.is_stable) == [true, is_stable, true]
}

test "piles don't hold the cap if they give way in any one direction" {
  wall = wall_on(firm_soil(), [Pile { ..pile_at(0.0), joint: :fixed }], [truck(0.5, 2.0)])
  var state = solve_wall(wall) else panic("it should balance")
  expect state.holds_cap(Group(wall))
  axis = each(0..3)
  state.shares[0].reduced.stiffness[axis][axis] *= each(-1.0, 0.0, F64.nan())
  expect not state.holds_cap(Group(wall))
}

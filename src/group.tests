import ./balance
import ./samples { expect_near, firm_soil, pile_at, truck, wall_on }

test "each head moves as a point of the rigid cap, even from a start in which it didn't" {
  slanted = Pile { ..pile_at(1.0), head_m: 0.6, slant_degrees: 30.0, joint: :fixed }
  piles = Group(wall_on(firm_soil(), [pile_at(-1.0), slanted], [truck(0.5, 60.0, 5.0)]))
  var start = balance.solve(piles, [0, 1], loads.as_given) else panic("it should balance")
  expected = start.cap
  start.cap[each(0..3)] += 1e-4
  state = balance.solve(piles, [0, 1], loads.as_given, start) else panic("it should balance")
  expect_near(state.cap, expected, 1e-8)

  // This head is 1 m nearer the canal than the middle of the two, and 0.3 m higher. It swings
  // on an arc, which is taken to the square of the tilt.
  tilt = state.cap[2]
  out = state.cap[0] + 0.3 * tilt - tilt * tilt / 2.0
  down = state.cap[1] + tilt + 0.3 * tilt * tilt / 2.0
  cos = 0.75.sqrt()
  head = state.shares[1].shape.last_items(3)
  expect_near(head, [tilt, 0.5 * out + cos * down, cos * out - 0.5 * down], 1e-15)
}

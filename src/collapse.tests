import ./beam { along }
import ./samples {
  elastic, firm_soil, no_resistance, permanent, pile_at, rock, truck, uniform_soil, wall_on,
}
import ./soil
import ./wall { Load, Pile }

// Pairs of piles that stand on rock, in soil that only holds them upright. The pairs are
// symmetric, so the piles all shorten alike, and the shortest are crushed first.
fn on_rock(tips: [soil.Level]) -> Group {
  layer = uniform_soil(elastic(1e6), no_resistance, elastic(1e7))
  var piles = List<Pile>()
  for tip_m in tips {
    for x in [-1.0, 1.0] { piles.push(Pile { ..pile_at(x), tip_m }) }
  }

  Group(wall_on(layer, piles, [truck(0.0, 100.0)]))
}

fn collapse_of(piles: Group) -> Collapse {
  intact = climb.raise_load(piles, piles.all_piles(), loads.highest, piles.wall.max_movement_mm)
  trace_collapse(piles, intact)
}

fn Collapse.order(self) -> List<Size> { @failures.map(failure => failure.pile) }

// A short pile in the middle attracts load, and is crushed long before the four around it.
fn with_stub(traffic_kn: F64) -> Group {
  var wall = copy on_rock([-20, -20]).wall
  wall.piles.push(Pile { ..pile_at(0.0), tip_m: -2 })
  wall.loads = [truck(0.0, traffic_kn)]
  Group(wall)
}

test "a wall outlives its first failure, and then fails all at once" {
  collapse = collapse_of(with_stub(100.0))
  expect collapse.order().size == 3 and collapse.order()[0] == 4
  expect collapse.failures.all(failure => failure.mode is :crushing)

  // At 314.16 kN the stub has shortened 2.5 mm and sunk 1.11 mm, so each other pile has 43.6 kN.
  expect (collapse.failures[0].intensity - 5886).abs() <= 2

  // Four piles carry 1,256.64 kN. When one goes, the one beside it follows, and the cap falls.
  expect collapse.failures[1].intensity == 13567 and collapse.failures[2].intensity == 13567
  expect collapse.order()[1] % 2 == collapse.order()[2] % 2
  expect collapse.no_balance_at == 13567

  // That one has half of the load, and is crushed 0.8% short of 314.16 kN. The cap has tilted,
  // which draws its head inward and bends it.
  expect collapse.failures[2].before?.load().traffic is some(traffic)
    and traffic.is_near(6.232, 0.001)
}

test "a failed pile carries nothing, and the others take its load" {
  piles = with_stub(800.0)
  collapse = collapse_of(piles)
  state = collapse.state_at(piles, loads.as_given) else panic("four piles carry it")
  expect state.shares.map(share => share.pile) == [0, 1, 2, 3]
  expect state.shares.all(share => share.head_force()[along].is_near(200.0, 0.01))
}

test "a pile stands until the very load at which it fails" {
  piles = with_stub(100.0)
  collapse = collapse_of(piles)
  first = collapse.failures[0].intensity
  expect collapse.state_at(piles, first - 1)?.shares.size == 5
  expect collapse.state_at(piles, first)?.shares.size == 4
  expect collapse.state_at(piles, 13567) is none
}

test "a pile that has all but rotted away fails first, and doesn't end the analysis" {
  var wall = copy on_rock([-20]).wall
  wall.piles.push(Pile { ..pile_at(0.0), ground_m: -5, diameter_mm: 10.0 })
  collapse = collapse_of(Group(wall))
  expect collapse.failures[0].pile == 2 and collapse.failures[0].mode is :buckling
  expect collapse.no_balance_at == 7284
}

test "nothing fails under a load that's too small to matter" {
  collapse = collapse_of(with_stub(1e-5))
  expect collapse.failures.is_empty() and collapse.no_balance_at is none
}

test "the order of failure ignores the limit on movement" {
  var wall = copy with_stub(100.0).wall
  unlimited = collapse_of(Group(wall))
  wall.max_movement_mm = each(0.01, 1.0, 5.0)
  limited = collapse_of(Group(wall))
  expect limited.failures.map(failure => failure.intensity)
    == unlimited.failures.map(failure => failure.intensity)
  expect limited.order()[0] == 4 and limited.no_balance_at == 13567
}

// The wall overhangs its front row, and pulls on the back row with 24 kN until the truck comes.
fn overhanging(traffic_kn: F64) -> Group {
  slender = Pile { ..pile_at(-1.0), ground_m: -3, diameter_mm: 45.0 }
  thin = Pile { ..pile_at(-1.0), diameter_mm: 60.0 }
  weight = permanent(0.2, 120.0)
  piles = [pile_at(0.0), pile_at(0.0), slender, thin]
  Group(wall_on(firm_soil(), piles, [weight, truck(-1.0, traffic_kn)]))
}

test "a pile that holds the load at which its neighbor fails doesn't fail with it" {
  // Alone, the thin pile would tear at 22.6 kN without the truck. It's crushed at 28.3 kN.
  piles = overhanging(50.0)
  collapse = collapse_of(piles)
  expect collapse.order() == [2, 3] and collapse.failures[0].intensity < loads.as_given
  expect collapse.failures[1].mode is :crushing
  expect (collapse.failures[1].intensity - 2045).abs() <= 5

  state = collapse.state_at(piles, loads.as_given) else panic("three piles carry it")
  expect state.shares[2].head_force()[along].is_near(26.0, 0.1)
}

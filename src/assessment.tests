import ./samples {
  canal, elastic, firm_soil, no_resistance, permanent, pile_at, truck, uniform_soil, vehicle,
  wall_on,
}
import ./soil { Level }
import ./wall { Load, Pile, Wall }

// Each of the two piles is crushed at 314.159 kN.
fn centered_pair(traffic_kn: F64) -> Wall {
  wall_on(firm_soil(), [pile_at(-1.0), pile_at(1.0)], [truck(0.0, traffic_kn)])
}

test "the verdict turns at the load that breaks a pile" {
  under = assess(Group(centered_pair(628.3)))
  expect under.is_allowable and climb.height(under.limit.reached) == 2000
  over = assess(Group(centered_pair(628.4)))
  expect not over.is_allowable and climb.height(over.limit.reached) == 1999
  expect over.given is none
}

test "a wall that moves too far isn't allowable, though its forces are known" {
  found = assess(Group(Wall { ..centered_pair(200.0), max_movement_mm: 1.0 }))
  expect not found.is_allowable and found.limit.obstacle?.reason == :moves_too_far
  expect found.given?.shares.size == 2
}

test "a wall that loses a pile isn't allowable, though the others hold" {
  var wall = centered_pair(200.0)
  wall.piles.push(Pile { ..pile_at(0.0), ground_m: -5, diameter_mm: 30.0 })
  found = assess(Group(wall))
  expect not found.is_allowable and found.given?.shares.size == 2
}

test "a load with no balance isn't allowable" {
  slurry = uniform_soil(elastic(20000.0), no_resistance, no_resistance)
  found = assess(Group(Wall { ..centered_pair(1.0), layers: [slurry] }))
  expect not found.is_allowable and found.limit.obstacle?.reason == :no_balance
  expect found.limit.reached is none and found.given is none
}

// The two piles resist a tilt with about 270 kNm per radian, and 160 kN that stands 2 m above
// their heads tips the wall with 320.
test "a wall that would topple off its one row of piles isn't allowable" {
  var described = canal()
  pile = Pile { ..described.piles[0], diameter_mm: 200.0, slant_degrees: 0.0, joint: :fixed }
  described.piles = [pile, Pile { ..pile, name: "A2" }]
  (level_m, is_allowable) = each((Level(-1), true), (Level(1), false))
  weight = Load { ..permanent(0.0, 80.0), level_m }
  described.loads = [weight, Load { ..truck(0.02, 80.0), level_m }]
  expect assess(Group(described)).is_allowable == is_allowable
}

fn governing(traffic: List<Load>) -> Vehicles {
  assess(Group(Wall { ..centered_pair(1.0), loads: traffic })).vehicles
}

// Each of these presses on one pile and lifts the other, so together they do less harm.
fn front_and_back() -> List<Load> { [vehicle("front", 2.0, 10.0), vehicle("back", -2.0, 10.0)] }

test "of equally bad choices, the one with most vehicles governs, and then the first in the file" {
  expect governing(front_and_back()) == ["front"]
  expect governing(front_and_back().reversed()) == ["back"]
  expect governing(front_and_back() + [vehicle("empty", 0.0, 0.0)]) == ["front", "empty"]
}

test "if the permanent load is too much, all of the vehicles govern" {
  weight = permanent(0.0, 700.0)
  expect governing([weight] + front_and_back()) == ["front", "back"]
}

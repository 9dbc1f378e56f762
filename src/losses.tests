import ./samples { firm_soil, pile_at, truck, vehicle, wall_on }
import ./wall { Pile, Wall }

// Two rows of four piles, each of which is crushed at 314 kN. Each row carries half of the load.
// The piles at even positions in the file are the back row.
fn alternating_rows(traffic_kn: F64, sound: [Size] = []) -> Group {
  piles = List.filled_by(8, at => Pile {
    ..pile_at(if at % 2 == 0 { -1.0 } else { 1.0 }),
    sound: sound.has(at),
  })

  Group(wall_on(firm_soil(), piles, [truck(0.0, traffic_kn)]))
}

fn Losses.fatal_piles(self) -> Piles? {
  if @end is :fatal(lost, _) { lost } else { none }
}

test "the count is for the worst choice of piles" {
  expect count_losses(alternating_rows(2000.0), 1000).count == 0
  expect count_losses(alternating_rows(1400.0), 1000).count == 1
  found = count_losses(alternating_rows(1000.0), 1000)
  expect found.count == 2 and found.fatal_piles() == [0, 2, 4]
}

test "losing a whole row leaves no balance" {
  found = count_losses(alternating_rows(100.0), 1000)
  expect found.count == 3
    and found.end is :fatal(_, overload)
    and overload.obstacle.reason is :no_balance
}

test "sound piles aren't lost" {
  expect count_losses(alternating_rows(1000.0, [0, 2]), 1000).fatal_piles() == [1, 3, 5]
  expect count_losses(alternating_rows(1000.0, [0, 1, 2, 3]), 1000)
    == Losses { count: 4, end: :none_left }
  expect count_losses(alternating_rows(1000.0, [0, 1, 2, 3, 4, 5, 6, 7]), 0)
    == Losses { count: 0, end: :none_left }
}

test "a size counts only once all of its choices have been tried" {
  piles = alternating_rows(100.0)
  expect count_losses(piles, 7) == Losses { count: 0, end: :out_of_trials }
  expect count_losses(piles, 8 + 27) == Losses { count: 1, end: :out_of_trials }
  expect count_losses(piles, 8 + 28) == Losses { count: 2, end: :out_of_trials }
}

test "the limit on movement holds after a loss too" {
  var wall = copy alternating_rows(100.0).wall
  wall.max_movement_mm = 0.4  // Four piles in a row settle 0.22 mm, three 0.30 and two 0.44.
  found = count_losses(Group(wall), 1000)
  expect found.count == 1
    and found.end is :fatal(_, overload)
    and overload.obstacle.reason is :moves_too_far
}

// The van overhangs the front row and the crane the back row, so each relieves the other's.
fn van_and_crane(sound: [Size]) -> Group {
  traffic = [vehicle("van", 1.2, 700.0), vehicle("crane", -1.2, 800.0)]
  Group(Wall { ..alternating_rows(1.0, sound).wall, loads: traffic })
}

test "losses count under every choice of vehicles, and name the one that governs without the piles" {
  (piles, vehicle_name) =
    each((van_and_crane([0, 2, 4, 6]), "van"), (van_and_crane([1, 3, 5, 7]), "crane"))
  found = count_losses(piles, 1000)
  expect found.count == 1
    and found.end is :fatal(_, overload)
    and overload.vehicles == [vehicle_name]
}

test "a trial is one choice of piles, however many vehicles there are" {
  piles = van_and_crane([])
  expect count_losses(piles, 7) == Losses { count: 0, end: :out_of_trials }

  // Each vehicle pulls on the other's row.
  expect count_losses(piles, 8)
    == Losses { count: 1, end: :out_of_trials, pulled: Set.of(piles.all_piles()) }
}

import ./samples { canal, firm_soil, permanent, pile_at, truck, vehicle, wall_on }
import ./wall { Load, Pile }
import ./losses
import ./soil

// Two rows of four piles, each of which is crushed at 314 kN. The back row is first in the file.
fn back_row_then_front(loads: [Load]) -> Wall {
  wall_on(firm_soil(), List.filled_by(8, at => pile_at(if at < 4 { -1.0 } else { 1.0 })), loads)
}

fn surveyed(loads: [Load], from_m: Spot, to_m: Spot, max_trials: Size = 1000) -> Survey {
  survey(
    back_row_then_front(loads),
    Strip { vehicle: "truck", from_m, to_m, step_m: 0.5 },
    max_trials,
  )
}

fn Survey.fatal_piles(self) -> Piles? {
  if @worst.losses?.end is some(:fatal(lost, _)) { lost } else { none }
}

fn Survey.counts(self) -> List<Int> { @rows.map(row => row.found.losses?.count else -1) }

test "one spot that isn't allowable spoils the wall, and the others keep their counts" {
  found = surveyed([truck(0.0, 1400.0)], 0, 1)
  expect found.counts() == [1, 0, -1]
  expect not found.worst.is_allowable and found.worst.losses is none and found.governing_spot == 1
}

test "the vehicle's place in the file isn't assessed" {
  expect surveyed([truck(5.0, 1400.0)], -0.5, 0.5).worst.is_allowable
}

test "of equally bad spots, the one nearest the canal governs" {
  expect surveyed([truck(0.0, 100.0)], -0.5, 0.5, 0).governing_spot == 0.5
}

// The truck at one end mirrors the van at the other, and the truck is first in the file.
test "the order of the choices decides before the spot does" {
  found = surveyed([truck(0.0, 100.0), vehicle("van", 2.0, 100.0)], -2, -1.5, 0)
  expect found.worst.vehicles == ["truck"] and found.governing_spot == -2

  // Here only the van governs at the spot nearer the canal.
  expect found.rows[1].found.vehicles == ["van"]
  expect found.rows[1].found.height == found.rows[0].found.height
}

test "the piles that can't be lost are the first that any spot can't lose" {
  // The front row is worse off, but the trials come to the back row first.
  found = surveyed([truck(0.0, 1000.0)], -0.4, 0.6)
  expect found.counts() == [1, 2, 1] and found.governing_spot == 0.6
  expect found.fatal_piles() == [0, 1] and found.weakest_spot == -0.4
}

test "each spot gets all of the trials, and one that finds a fatal choice settles the count" {
  expect surveyed([truck(0.0, 1000.0)], -0.4, 0.6, 8).worst.losses
    == losses.Losses { count: 1, end: :out_of_trials }
  expect surveyed([truck(0.0, 1000.0)], -0.4, 0.6, 9).fatal_piles() == [0, 1]
}

test "if a loss is fatal under the permanent load, all the vehicles govern, nearest the canal" {
  weight = Load { ..permanent(0.0, 2000.0), name: "truck" }
  found = surveyed([weight, truck(0.0, 10.0), vehicle("van", 0.0, 10.0)], -1, 0)
  expect found.worst.losses?.end is some(:fatal(_, overload))
    and overload.vehicles == ["truck", "van"]
  expect found.governing_spot == -1 and found.weakest_spot == 0
}

// Each spot is a meter beyond the last, and a count of -1 isn't allowable.
fn rows_with(counts: [Int]) -> List<Row> {
  List.filled_by(counts.size, at => {
    counted = Size.of(counts[at]).map(count => losses.Losses { count, end: :out_of_trials })
    Row {
      spot: soil.Meters.units(1000 * at),
      found: Outline { vehicles: [], height: 0, losses: counted },
    }
  })
}

test "the advice is the most good spots in a row, and of equals the furthest from the canal" {
  rows = rows_with([2, 2, -1, 1, 0, 3, -1, 2, 2, 1])
  expect best_stretch(rows, 0) == Stretch { from_m: 3, to_m: 5 }
  expect best_stretch(rows, 1) == Stretch { from_m: 7, to_m: 9 }
  expect best_stretch(rows, 2) == Stretch { from_m: 0, to_m: 1 }
  expect best_stretch(rows, 3) == Stretch { from_m: 5, to_m: 5 }
  expect best_stretch(rows, 4) is none
}

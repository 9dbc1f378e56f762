// Assesses a wall with a vehicle fixed at each spot of its parking strip. The worst spot governs.
import parallel
import ./assessment { Assessment, Outline }
import ./climb
import ./group { Group, Piles }
import ./loads { Intensity }
import ./strip { Spot, Strip, has_spots_of_stretch }
import ./traffic
import ./wall { Vehicles, Wall }

// What the file would give with the vehicle fixed at this spot.
pub data Row { spot: Spot, found: Outline }

pub data Stretch { from_m: Spot, to_m: Spot }

pub data Survey {
  worst: Assessment,  // at `governing_spot`, except that its losses are at `weakest_spot`
  governing_spot: Spot,
  weakest_spot: Spot,
  rows: List<Row>,  // in order toward the canal
  may_park: Stretch?,
}

pub fn survey(described: Wall, strip: Strip, max_trials: Size) -> Survey {
  claim result.rows.map(row => row.spot) == strip.spots()
  claim every spot: Spot {
    strip.has_spot(spot) == any row in result.rows { row.spot == spot }
  }

  claim every row in result.rows {
    row.found == assessment.outline(parked(described, strip.vehicle, row.spot), max_trials)
  }

  // All but the losses are one spot's, and no spot has a lower highest allowable load.
  claim strip.has_spot(result.governing_spot) and identical(result.worst, Assessment {
    ..assessment.assess(parked(described, strip.vehicle, result.governing_spot), 0),
    losses: result.worst.losses,
  })

  claim every row in result.rows { climb.height(result.worst.limit.reached) <= row.found.height }
  claim result.worst.is_allowable == every row in result.rows { row.found.losses is not none }

  // The losses are one spot's too, and no spot can lose fewer piles.
  claim any row in result.rows {
    row.spot == result.weakest_spot and row.found.losses == result.worst.losses
  }

  claim (result.worst.losses is not none) == result.worst.is_allowable
  claim if result.worst.losses is some(counted) {
    every row in result.rows { row.is_good(counted.count) }
  }

  claim is_sound_advice(result.may_park, result.rows, strip.spare_piles.units)

  rows = parallel.map(strip.spots(), spot => {
    Row { spot, found: assessment.outline(parked(described, strip.vehicle, spot), max_trials) }
  })

  choices = traffic.choices(described)
  governing = rows.min_by(
    row => (row.found.height, tie_break(choices, row.found.vehicles, row.spot))
  ) else panic("a strip has a spot")
  weakest = weakest_row(rows, choices)

  // The losses have been counted already, so this needs no trials.
  detailed = assessment.assess(parked(described, strip.vehicle, governing.spot), max_trials: 0)
  proof assessment.outline_agrees(parked(described, strip.vehicle, governing.spot), max_trials, 0)
  Survey {
    worst: Assessment { ..detailed, losses: weakest.found.losses },
    governing_spot: governing.spot,
    weakest_spot: weakest.spot,
    may_park: best_stretch(rows, strip.spare_piles.units),
    rows,
  }
}

// A strip never makes a wall better than it is with the vehicle fixed at any one spot.
pub proof fn no_better_than_any_spot(described: Wall, strip: Strip, spot: Spot, max_trials: Size) {
  require strip.has_spot(spot)

  claim if survey(described, strip, max_trials) returns all
      and assessment.assess(parked(described, strip.vehicle, spot), max_trials) returns fixed {
    climb.height(all.worst.limit.reached) <= climb.height(fixed.limit.reached)
      and (fixed.is_allowable or not all.worst.is_allowable)
      and if all.worst.losses is some(counted) {
        fixed.losses is some(there) and counted.count <= there.count
      }
  }

  assessment.outline_agrees(parked(described, strip.vehicle, spot), max_trials, max_trials)
}

// Entering the advised stretch as the strip gives an allowable wall that has the piles to spare.
pub proof fn advice_holds(described: Wall, strip: Strip, advised: Strip, max_trials: Size) {
  require advised.vehicle == strip.vehicle and advised.step_m == strip.step_m

  spec entered = Wall { ..described, parking: advised }
  claim if survey(described, strip, max_trials) returns all
      and all.may_park == Stretch { from_m: advised.from_m, to_m: advised.to_m }
      and survey(entered, advised, max_trials) returns within {
    within.worst.is_allowable
      and within.worst.losses is some(counted)
      and counted.count >= strip.spare_piles.units
  }

  has_spots_of_stretch(strip, advised)
  if survey(described, strip, max_trials) returns all
      and all.may_park == Stretch { from_m: advised.from_m, to_m: advised.to_m }
      and survey(entered, advised, max_trials) returns within {
    // The losses within the stretch are those at one of its spots, which was a good one.
    spot = within.weakest_spot
    prove advised.has_spot(spot)
    prove any row in all.rows { row.spot == spot and row.is_good(strip.spare_piles.units) }
  }
}

fn parked(described: Wall, vehicle: Str, spot: Spot) -> Group {
  Group(described.parked_at(vehicle, spot) catch _ {
    panic("the strip was checked when it was read")
  })
}

// Only an allowable spot has a count of losses.
fn Row.is_good(self, spare_piles: Int) -> Bool {
  @found.losses is some(counted) and counted.count >= spare_piles
}

// A stretch runs from one spot to another and has only good ones. There's one if any spot is good.
spec fn is_sound_advice(advice: Stretch?, rows: [Row], spare_piles: Int) -> Bool {
  stretch = advice else return every row in rows { not row.is_good(spare_piles) }
  stretch.from_m <= stretch.to_m
    and (any row in rows { row.spot == stretch.from_m })
    and (any row in rows { row.spot == stretch.to_m })
    and every row in rows {
      if stretch.from_m <= row.spot <= stretch.to_m { row.is_good(spare_piles) }
    }
}

fn best_stretch(rows: [Row], spare_piles: Int) -> Stretch? {
  proved require every later in 0..rows.size {
    every earlier in 0..later { rows[earlier].spot < rows[later].spot }
  }

  claim is_sound_advice(result, rows, spare_piles)

  (start, end) = longest_run(rows.map(row => row.is_good(spare_piles)))
  if start == end { return none }
  Stretch { from_m: rows[start].spot, to_m: rows[end - 1].spot }
}

spec fn is_run(good: [Bool], start: Int, end: Int) -> Bool {
  0 <= start <= end <= good.size and every at in start..end { good[at] }
}

// No run that ends by `until` is longer than this one, and none that's as long begins earlier.
spec fn is_best_run(good: [Bool], best: (Size, Size), until: Int) -> Bool {
  is_run(good, best.0, best.1) and every end in 0..=until {
    every start in 0..end {
      if is_run(good, start, end) { (start - end, start) >= (best.0 - best.1, best.0) }
    }
  }
}

// Where the most good spots in a row start and end. Of equals, that's the furthest from the canal.
fn longest_run(good: [Bool]) -> (Size, Size) {
  claim is_best_run(good, result, good.size)

  var best: (Size, Size) = (0, 0), start: Size = 0
  for at, is_good in good {
    // The run that ends here can't start any earlier.
    invariant is_run(good, start, at) and (start == 0 or not good[start - 1])

    if not is_good {
      start = at + 1
    } else if at + 1 - start > best.1 - best.0 {
      best = (start, at + 1)
    }
  }

  best
}

// Of equals, the order of the choices decides, and then the spot nearest the canal.
fn tie_break(choices: [Vehicles], chosen: Vehicles, spot: Spot) -> (Int, Int) {
  (choices.find(chosen) else panic("every spot has the same choices"), -spot.units)
}

// Every spot tries the same choices of piles in the same order, so one search of all the spots
// would end where the earliest of theirs did. That's among the spots that can lose fewest, and one
// that met a fatal choice ended sooner than one whose trials ran out.
fn weakest_row(rows: [Row], choices: [Vehicles]) -> Row {
  if rows.first_where(row => row.found.losses is none) is some(refused) { return refused }

  fewest = rows.min_by(row => row.found.losses?.count else panic("every spot is allowable"))
    else panic("a strip has a spot")
  ranked = rows
    .filter(row => row.found.losses?.count == fewest.found.losses?.count)
    .filter_map(row => row.fatal_rank(choices).map(rank => (row, rank)))
  (first, _) = ranked.min_by(((_, rank)) => rank) else return fewest
  first
}

// Fatal choices of one size rank by the order of the trials, and then by the load at which the wall
// fails without them.
data FatalRank { lost: Piles, fails_at: Intensity, tie: (Int, Int) }

FatalRank is Ordered

fn Row.fatal_rank(self, choices: [Vehicles]) -> FatalRank? {
  some(:fatal(lost, overload)) = @found.losses?.end else return none
  tie = tie_break(choices, overload.vehicles, @spot)
  FatalRank { lost, fails_at: overload.obstacle.intensity, tie }
}

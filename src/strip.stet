// The strip in which a vehicle may park, and the spots along it that are assessed.
import json { Json }
import ./soil { Meters }

// The `x_m` of the vehicle's load nearest the canal. It's exact, so that steps don't drift.
pub type Spot = Meters where -1000 <= it <= 1000, "must be from -1,000 to 1,000"

type Step = Meters where it > 0, "must be above 0"

// Unlike an Int, this may be written as 3.0.
pub type Whole = Decimal(0)
type Count = Whole where it >= 0, "can't be negative"

pub data Strip is Json {
  vehicle: Text,
  from_m: Spot,
  to_m: Spot,
  step_m: Step = 0.25,
  spare_piles: Count = 0,  // how many piles the wall has to be able to lose at a good spot
} where from_m <= to_m, "from_m can't be above to_m"

pub spec fn Strip.has_spot(self, x_m: Spot) -> Bool {
  x_m == @to_m or (@from_m <= x_m < @to_m and (x_m - @from_m).units % @step_m.units == 0)
}

pub fn Strip.spot_count(self) -> Size { (@to_m - @from_m).units.ceil_div(@step_m.units) + 1 }

// In order toward the canal. The last step may be short.
pub fn Strip.spots(self) -> List<Spot> {
  claim every x_m: Spot { result.has(x_m) == @has_spot(x_m) }
  claim result.size == @spot_count()
  claim every later in 0..result.size {
    every earlier in 0..later { result[earlier] < result[later] }
  }

  var spots: List<Spot> = List.filled_by(@spot_count() - 1, steps => @from_m + @step_m * steps)
  prove every x_m: Spot {
    if @has_spot(x_m) and x_m != @to_m { spots.get((x_m - @from_m).units / @step_m.units) == x_m }
  }

  spots.push(@to_m)
  spots
}

// A strip from one of these spots to another, with the same step, has no new spots.
pub proof fn has_spots_of_stretch(whole: Strip, stretch: Strip) {
  claim if stretch.step_m == whole.step_m
      and whole.has_spot(stretch.from_m)
      and whole.has_spot(stretch.to_m) {
    every x_m: Spot {
      if stretch.has_spot(x_m) {
        whole.has_spot(x_m) and stretch.from_m <= x_m <= stretch.to_m
      }
    }
  }
}

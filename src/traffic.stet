// The choices of vehicles that a wall has to carry.
//
// One vehicle may counterweight another, so no choice stands for another, and all are tried.
import ./wall { Vehicles, Wall }

// Every choice of one or more vehicles, each in the order of the file. The first of equally bad
// choices governs, so those with most vehicles come first, and then those with the earliest.
pub fn choices(described: Wall) -> List<Vehicles> {
  claim every chosen in result { described.has_any(chosen) }
  claim every present: Vehicles {
    if described.has_any(present) {
      any chosen in result { identical(described.under(chosen), described.under(present)) }
    }
  }

  vehicles = described.vehicles()
  all = sublists(vehicles)
  prove every present: Vehicles {
    identical(described.under(vehicles.filter(name => present.has(name))), described.under(present))
  } by {
    chosen = vehicles.filter(name => present.has(name))
    filter_same(described.loads, load => load.acts_with(chosen), load => load.acts_with(present))
  }

  prove every chosen in all { chosen.is_empty() or described.has_any(chosen) } by {
    prove chosen.is_empty() or vehicles.has(chosen[0])
  }

  all.filter(chosen => not chosen.is_empty()).sorted_by(chosen => -chosen.size)
}

// Those that have an earlier vehicle come before those that don't.
fn sublists(vehicles: [Text]) -> List<Vehicles> {
  claim every chosen in result {
    every name in chosen { vehicles.has(name) }
  }

  claim every present: Vehicles { result.has(vehicles.filter(name => present.has(name))) }

  first = vehicles.first() else return [[]]
  rest = sublists(vehicles[1..])
  rest.map(later => [first] + later) + rest
}

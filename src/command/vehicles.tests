// Walls under several vehicles, any of which may be there without the others.
import json
import server/scenarios { run_command }
import ../main { prints, refused, run_on, with_tool }
import ../samples { canal_under, skip, truck, vehicle }
import ../wall { Load }

test "a wall that holds a truck only while a skip stays isn't allowable" with scenarios {
  with_tool(() => {
    expect run_on(canal_under([skip(), truck(-2.4, 120.0, 18.0)], 20.0))
      == prints("truck_without_skip.txt", exit_code: 1)
  })
}

test "other vehicles may govern once piles are lost" with scenarios {
  with_tool(() => {
    expect run_on(canal_under([skip(), truck(-2.4, 60.0, 9.0)])) == prints("truck_and_skip.txt")
  })
}

test "loads with one name come and go together, and the report doesn't name them" with scenarios {
  with_tool(() => {
    expect run_on(canal_under([truck(-0.2, 60.0), truck(-2.4, 120.0, 18.0)], 20.0))
      == prints("two_loads_one_name.txt")
  })
}

test "--json names the vehicles in the file's order, even if there's only one" with scenarios {
  with_tool(() => {
    several = json.parse(run_on(canal_under([truck(-2.4, 60.0, 9.0), skip()]), "--json").stdout)
    expect several.at("vehicles").json() == `["truck"]`
    expect several.at("losses").at("fatal").at("vehicles").json() == `["truck","skip"]`

    one = json.parse(run_command("--json canal.json").stdout)
    expect one.at("vehicles").json() == `["parked truck"]`
    expect one.at("losses").at("fatal").at("vehicles").json() == `["parked truck"]`
  })
}

test "a vehicle's name can't forge a line of the report" with scenarios {
  with_tool(() => {
    text = run_on(canal_under([skip(), Load { ..truck(-2.4, 60.0, 9.0), name: "\nforged" }])).stdout
    expect text.count("forged") == 2 and not text.contains("\nforged")
  })
}

fn cars(count: Int) -> List<Load> {
  List.filled_by(count, at => vehicle("car {at + 1}", -0.5 * F64(at + 1), 10.0))
}

test "seven vehicles are refused, but not six with many loads" with scenarios {
  set_time_limit(120s)
  with_tool(() => {
    expect run_on(canal_under(cars(7)))
      == refused("there are 7 vehicles, and at most 6 can be assessed")

    expect run_on(canal_under(cars(6) + cars(6)), "--trials 0").exit_code == 0
  })
}

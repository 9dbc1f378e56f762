// Walls with a parking strip.
import json
import server/scenarios { CommandResult, run_command }
import ../main { prints, refused, run_parked, with_tool }
import ../samples { bus_and_skip, canal_under, one_truck, skip, truck, under_crane, vehicle }
import ../strip { Spot, Strip }
import ../wall { Wall }

// A file whose strip is in order, for a test to edit.
fn strip_file() -> Text {
  strip = Strip { vehicle: "truck", from_m: -0.5, to_m: 0 }
  json.encode(Wall { ..one_truck(), parking: strip })
}

// Runs that file with one of its strip's numbers written as `value`.
fn run_edited(field: Str, value: Str) -> CommandResult {
  (before, some(rest)) = strip_file().cut_text("\"{field}\":") else panic("a strip has that field")
  end = rest.find_in(ascii_set(",}")) else panic("the strip ends")
  run_command("--trials 0 -", input: "{before}\"{field}\":{value}{rest[end..]}")
}

test "a strip has to name a vehicle" with scenarios {
  with_tool(() => {
    name = each("masonry", "Truck", "truck ")
    expect run_parked(one_truck(), Strip { vehicle: name, from_m: -2, to_m: 0 })
      == refused("parking: no vehicle is named {name}")
  })
}

test "a strip's ends are in order, its step is positive, and all three are in millimeters"
    with scenarios {
  with_tool(() => {
    too_fine = "must have at most 3 digits after the point"
    for (field, value, message) in [
      ("from_m", "0.001", `"parking": from_m can't be above to_m`),
      ("step_m", "0", `"parking.step_m": must be above 0`),
      ("step_m", "-1", `"parking.step_m": must be above 0`),
      ("from_m", "-2.0001", "\"parking.from_m\": {too_fine}"),
      ("to_m", "0.0001", "\"parking.to_m\": {too_fine}"),
      ("step_m", "0.2501", "\"parking.step_m\": {too_fine}"),
    ] {
      expect run_edited(field, value) == refused(message)
    }
  })
}

test "a strip's step is 0.25 m and it spares no piles, unless the file says otherwise"
    with scenarios {
  with_tool(() => {
    defaults = `,"step_m":0.250,"spare_piles":0`
    expect strip_file().contains(defaults)
    run = run_command("--trials 0 -", input: strip_file().replace(defaults, ""))
    expect run.exit_code == 0 and run == run_command("--trials 0 -", input: strip_file())
  })
}

test "51 spots are refused, but not 50" with scenarios {
  with_tool(() => {
    strip = Strip { vehicle: "truck", from_m: -2.45, to_m: 0, step_m: 0.05 }
    expect run_parked(one_truck(), Strip { ..strip, from_m: -2.451 })
      == refused("parking: there are 51 spots, and at most 50 can be assessed")
    expect run_parked(one_truck(), strip, "--trials 0").exit_code == 0
  })
}

test "a spot that takes a load out of range is refused" with scenarios {
  with_tool(() => {
    expect run_edited("to_m", "1000.001") == refused(`"parking.to_m": must be from -1,000 to 1,000`)

    two_axles = canal_under([truck(-2.0, 30.0), truck(-0.6, 30.0)])
    expect run_parked(two_axles, Strip { vehicle: "truck", from_m: -999, to_m: -998 })
      == refused("parking: at -999.000 m, a load's x_m would be below -1,000")
  })
}

test "spare_piles is a whole number from 0 to the number of decayed piles" with scenarios {
  with_tool(() => {
    for (count, message) in [
      ("-1", `"parking.spare_piles": can't be negative`),
      ("1.5", `"parking.spare_piles": must be a whole number`),
      ("7", "parking: spare_piles must be from 0 to 6, the number of decayed piles"),
    ] {
      expect run_edited("spare_piles", count) == refused(message)
    }

    for count in ["0", "3.0", "6"] { expect run_edited("spare_piles", count).exit_code == 0 }
  })
}

test "the report names the spots that govern, even for one vehicle" with scenarios {
  with_tool(() => {
    text =
      run_parked(one_truck(), Strip { vehicle: "truck", from_m: -2.6, to_m: 0, step_m: 3 }).stdout
    expect text.contains("\nGoverning traffic: truck at -2.600 m.\n")
    expect text.contains("\nIt can't lose A1 + A2 + B2 under truck at 0.000 m.\n")
  })
}

test "--json has a spot beside the vehicles only if the one that moves is among them"
    with scenarios {
  with_tool(() => {
    strip = Strip { vehicle: "skip", from_m: -0.3, to_m: -0.3 }
    found = json.parse(run_parked(bus_and_skip(), strip, "--json").stdout)
    expect found.at("vehicles").json() == `["bus"]` and found.at("spot_m").json() == "null"
    expect found.at("losses").at("fatal").at("spot_m").float() == -0.3

    fixed = json.parse(run_command("--json canal.json").stdout)
    expect fixed.at("spot_m").json() == "null" and fixed.at("parking").json() == "null"
    expect fixed.at("losses").at("fatal").at("spot_m").json() == "null"
  })
}

test "--json has a row for each spot, with null for what it lacks" with scenarios {
  with_tool(() => {
    strip = Strip { vehicle: "crane", from_m: -1, to_m: 0.6, step_m: 2 }
    var described = under_crane(2.0)
    found = json.parse(run_parked(described, strip, "--json --trials 6").stdout)
    expect found.at("spot_m").float() == 0.6 and found.at("parking").at("vehicle").text() == "crane"
    expect found.at("parking").at("spots").json()
      == `[{"spot_m":-1.000,"allowable":true,"highest_load":{"permanent":1,"traffic":7.325},`
        + `"can_lose":1,"is_exact":false},`
        + `{"spot_m":0.600,"allowable":false,"highest_load":{"permanent":1,"traffic":0.848},`
        + `"can_lose":null,"is_exact":null}]`
    expect found.at("parking").at("may_park").json() == `{"from_m":-1.000,"to_m":-1.000}`

    described.piles.truncate(2)
    hinged = json.parse(run_parked(described, strip, "--json").stdout)
    expect hinged.at("parking").at("spots").item(0).at("highest_load").json() == "null"
    expect hinged.at("parking").at("may_park").json() == "null"
  })
}

test "a spot with no allowable load shows none" with scenarios {
  with_tool(() => {
    var hinged = one_truck()
    hinged.piles.truncate(2)
    expected = """
      Parking of truck
       Spot m  Allowable  Highest allowable load  Can lose
      -10.000  no         none                    -
      It may park nowhere in this strip.

      """
    run = run_parked(hinged, Strip { vehicle: "truck", from_m: -10, to_m: -10 })
    expect run.exit_code == 1 and run.stdout.ends_with(expected)
  })
}

test "the name of the vehicle that parks can't forge a line of the report" with scenarios {
  with_tool(() => {
    described = canal_under([vehicle("\nforged", -1.0, 60.0)])
    text = run_parked(described, Strip { vehicle: "\nforged", from_m: 0, to_m: 0 }).stdout
    expect text.count("forged") == 3 and not text.contains("\nforged")
  })
}

test "a truck's worst spot governs, and it may park where the wall has piles to spare"
    with scenarios {
  with_tool(() => {
    described = one_truck()
    strip = Strip { vehicle: "truck", from_m: -2.6, to_m: 0, step_m: 0.75, spare_piles: 3 }
    expect run_parked(described, strip) == prints("strip_with_spare_piles.txt")
  })
}

test "a truck on two axles may park only in the middle of its strip" with scenarios {
  with_tool(() => {
    described = canal_under([truck(-2.0, 162.5, 24.0), truck(-0.6, 162.5, 24.0)])
    strip = Strip { vehicle: "truck", from_m: -1.2, to_m: 0.3 }
    expect run_parked(described, strip) == prints("strip_for_two_axles.txt", exit_code: 1)
  })
}

test "other vehicles and another spot may govern once piles are lost" with scenarios {
  with_tool(() => {
    described = canal_under([truck(-2.4, 60.0, 9.0), skip()], 20.0)
    strip = Strip { vehicle: "truck", from_m: -2.6, to_m: -0.2, step_m: 1.2 }
    expect run_parked(described, strip) == prints("strip_and_skip.txt")
  })
}

test "a spot's count says so if its trials ran out" with scenarios {
  with_tool(() => {
    var described = canal_under([vehicle("crane", -1.0, 100.0)])
    for edit pile in described.piles { pile.joint_tension_kn = 0.01 }
    strip = Strip { vehicle: "crane", from_m: -1, to_m: 0.6, step_m: 0.4, spare_piles: 1 }
    expect run_parked(described, strip, "--trials 6")
      == prints("strip_out_of_trials.txt", exit_code: 1)
  })
}

test "a vehicle may park nowhere on a wall that can't carry its permanent load" with scenarios {
  with_tool(() => {
    described = canal_under([vehicle("skip", -0.2, 30.0), truck(-1.8, 60.0, 9.0)], 5.0)
    strip = Strip { vehicle: "truck", from_m: -2, to_m: -1, step_m: 0.5 }
    expect run_parked(described, strip) == prints("strip_on_weak_wall.txt", exit_code: 1)
  })
}

test "the traffic that governs may leave out the vehicle that parks" with scenarios {
  with_tool(() => {
    described = bus_and_skip()
    strip = Strip { vehicle: "skip", from_m: -0.3, to_m: -0.3, spare_piles: 3 }
    expect run_parked(described, strip) == prints("strip_for_skip.txt")
  })
}

// These tests run the real main on a simulated machine.
import server/scenarios { CommandResult, run_command, start_command }
import ./samples { canal, canal_file, firm_soil, permanent, pile_at, truck, vehicle, wall_on }
import ./soil { Layer }
import ./spring { Curve }
import ./strip { Spot, Strip }
import ./wall { Load, Pile }

const canal_report: [u8] = embed "../examples/canal.txt"

const expected_files = embed "expected/"

fn canal_text() -> Text { canal_file.utf8_lossy() }

// A run that prints just this file of expected/.
fn prints(file: Str, exit_code: Int = 0) -> CommandResult {
  (_, bytes) = expected_files.first_where(((name, _)) => name == file) else panic("it's there")
  CommandResult { exit_code, stdout: bytes.utf8_lossy() }
}

fn with_tool(scene: fn()) {
  scenarios.run(main, autostart: false, files: [("canal.json", canal_text())], scene)
}

fn refused(message: Str) -> CommandResult {
  CommandResult { exit_code: 2, stderr: "quay: {message}\n" }
}

// Expects the example to be refused with this message, once `from` has been replaced with `to`.
fn expect_refusal(from: Str, to: Str, message: Str) {
  expect run_command("-", input: canal_text().replace(from, to)) == refused(message)
}

// Returns the report on the example, once `from` has been replaced with `to`.
fn report_with(from: Str, to: Str, exit_code: Int) -> Text {
  run = run_command("-", input: canal_text().replace(from, to))
  expect run.exit_code == exit_code and run.stderr == ""
  run.stdout
}

test "the example's report" with scenarios {
  with_tool(() => {
    expect run_command("canal.json") == CommandResult { stdout: canal_report.utf8_lossy() }
  })
}

test "a rotten pile fails under the wall's own weight, is listed once and carries nothing"
    with scenarios {
  with_tool(() => {
    expect run_command("-", input: canal_text().replace(": 140", ": 25"))
      == prints("rotten_pile.txt", exit_code: 1)
  })
}

test "timber that's weak in shear fails by shearing" with scenarios {
  with_tool(() => {
    var described = Wall { ..canal(), name: "weak in shear" }
    described.timber.shear_mpa = 0.4
    for at in 0..4 { described.piles[at].lateral_factor = 0.5 }
    expect run_on(described) == prints("weak_in_shear.txt")
  })
}

test "a thin pile that holds the floor down fails by tearing" with scenarios {
  with_tool(() => {
    a = Pile { ..pile_at(0.0), name: "A", head_m: -1, ground_m: -1, tip_m: -14, sound: true }
    described = Wall {
      ..canal(),
      name: "a thin anchor pile",
      piles: [
        Pile { ..a, diameter_mm: 300.0 },
        Pile { ..a, name: "B", x_m: -1.0, diameter_mm: 60.0 },
      ],
      loads: [
        Load { ..permanent(-0.1, 50.0), level_m: -1 },
        Load { ..vehicle("crane", 0.5, 40.0), level_m: -1 },
      ],
    }

    expect run_on(described) == prints("thin_anchor.txt")
  })
}

test "a wall in deep water sways over before any pile fails" with scenarios {
  with_tool(() => {
    a = Pile { ..pile_at(0.0), name: "A", head_m: -1, ground_m: -5, tip_m: -13, sound: true }
    described = Wall {
      ..canal(),
      name: "piles in deep water",
      piles: [a, Pile { ..a, name: "B", x_m: -2.0 }],
      loads: [permanent(-1.0, 40.0), truck(-1.0, 40.0)].map(load => Load { ..load, level_m: -1 }),
    }

    expect run_on(described) == prints("deep_water.txt")
  })
}

test "the traffic is raised to a million times what's given, and no further" with scenarios {
  with_tool(() => {
    expect run_on(canal_under([vehicle("leaf", -1.8, 1e-5)]), "--trials 6") == prints("leaf.txt")
  })
}

test "a load that brings the wall down has no forces to report" with scenarios {
  with_tool(() => {
    text = report_with(`"toward_canal_kn": 9`, `"toward_canal_kn": 90`, 1)
    expect text.contains("The given load is NOT ALLOWABLE.\n")
    expect text.contains(
      "No balance was found under the given load.\n\nUnder the highest allowable"
    )
    expect not text.contains("Under the given load")
  })
}

test "a wall with no balance at all has no allowable load" with scenarios {
  with_tool(() => {
    var hinged = canal()
    hinged.piles.truncate(2)
    expect run_command("-", input: json.encode(hinged)) == prints("one_row.txt", exit_code: 1)
  })
}

test "a count of losses says so if the trials ran out" with scenarios {
  with_tool(() => {
    more = "It may be able to lose more. To find out, raise --trials.\n"
    expect run_command("canal.json --trials 6").stdout
      .ends_with("any 1 of its 6 decayed piles.\n{more}")
    expect run_command("canal.json --trials 5").stdout
      .ends_with("even 1 of its 6 decayed piles.\n{more}")
    expect run_command("canal.json --trials=-1").exit_code == 2
  })
}

test "a wall of sound piles has none to lose" with scenarios {
  with_tool(() => {
    var sound = canal()
    for edit pile in sound.piles { pile.sound = true }
    expect run_command("-", input: json.encode(sound)).stdout.ends_with("\nNo pile is decayed.\n")
  })
}

test "--json gives the same results, with null for a pile that has failed" with scenarios {
  with_tool(() => {
    intact = json.parse(run_command("--json canal.json").stdout)
    expect intact.at("allowable").bool()
    expect intact.at("highest_allowable").at("load").at("traffic").float() == 4.909
    expect intact.at("limit").at("cause").at("kind").text() == "moves_too_far"
    expect intact
      .at("given")
      .at("piles")
      .item(0)
      .at("forces")
      .at("axial_kn")
      .float()
      .is_near(31.1, 0.05)
    expect intact.at("losses").at("can_lose").int() == 3

    run = run_command("--json -", input: canal_text().replace(": 140", ": 25"))
    rotten = json.parse(run.stdout)
    expect run.exit_code == 1 and not rotten.at("allowable").bool()
    expect rotten.at("limit").at("cause").at("pile").text() == "A1"
    expect rotten.at("failures").item(0).at("mode").text() == "buckling"
    expect rotten.at("given").at("piles").item(0).json() == `{"name":"A1","forces":null}`
  })
}

test "--json has null for each result that a wall with no balance lacks" with scenarios {
  with_tool(() => {
    var hinged = Wall { ..canal(), name: "one row" }
    hinged.piles.truncate(2)
    expect run_on(hinged, "--json") == prints("one_row.json", exit_code: 1)
  })
}

test "a name can't forge a line of the report" with scenarios {
  with_tool(() => {
    text = report_with(each("An invented", "D1"), `\nforged`, 0)
    expect text.contains("forged") and not text.contains("\nforged")
  })
}

test "layers with a gap or an overlap are refused" with scenarios {
  with_tool(() => {
    gap = "no layer covers the soil just below"
    expect_refusal(`"top_m": -5,`, `"top_m": -5.001,`, "pile A1: {gap} -5.000 m")
    expect_refusal(`"top_m": -1,`, `"top_m": -1.5,`, "pile D1: {gap} -1.200 m")
    expect_refusal(`"bottom_m": -15`, `"bottom_m": -12.9`, "pile A1: {gap} -12.900 m")
    expect_refusal(
      `"top_m": -12,`,
      `"top_m": -11.5,`,
      "pile A1: layers overlap just below -11.500 m: clay, sand",
    )
  })
}

test "a wall that makes no sense is refused" with scenarios {
  with_tool(() => {
    expect_refusal(`"A2"`, `"A1"`, "two piles are named A1")
    expect_refusal(`"traffic"`, `"permanent"`, "there is no traffic load to raise")
    expect_refusal(`60, "toward_canal_kn": 9`, "0", "there is no traffic load to raise")
    expect_refusal(": 140", ": 0.14", `"piles[0].diameter_mm": must be from 10 to 5,000`)
    expect_refusal("-2.4", "-13", `"piles[0]": tip_m must be below head_m and ground_m`)
    expect_refusal(": -15", ": -12", `"layers[2]": bottom_m must be below top_m`)
    expect_refusal(
      "-2.4",
      "-2.4001",
      `"piles[0].ground_m": must have at most 3 digits after the point`,
    )
    expect_refusal(
      "slant_degrees",
      "slant",
      `"piles[0]": line 28: the name at column 97 isn't allowed here. Did you mean slant_degrees?`,
    )
  })
}

test "a missing file is refused, and there is help" with scenarios {
  with_tool(() => {
    expect run_command("x") == refused(`"x": no such file or folder`)
    expect run_command("--help").stdout.contains("usage")
  })
}

test "a reader that goes away ends the tool with 141" with scenarios {
  with_tool(() => {
    process = start_command("canal.json")
    process.close_output()
    expect process.wait_for_exit(1m) == 141
  })
}

// The example's wall, with other traffic.
fn canal_under(traffic: List<Load>, max_movement_mm: F64 = 50.0) -> Wall {
  example = canal()
  weights = example.loads.filter(load => load.kind is :permanent)
  Wall { ..example, max_movement_mm, loads: weights + traffic }
}

fn run_on(described: Wall, options: Str = "") -> CommandResult {
  run_command("{options} -", input: json.encode(described))
}

fn skip() -> Load { vehicle("skip", -0.2, 60.0) }

test "a wall that holds a truck only while a skip stays isn't allowable" with scenarios {
  with_tool(() => {
    expect run_on(canal_under([skip(), truck(-2.4, 120.0, 18.0)], 20.0))
      == prints("truck_without_skip.txt", exit_code: 1)
  })
}

test "other vehicles may govern once piles are lost" with scenarios {
  with_tool(() => {
    expect run_on(canal_under([skip(), truck(-2.4, 60.0, 9.0)])) == prints("truck_and_skip.txt")
  })
}

test "loads with one name come and go together, and the report doesn't name them" with scenarios {
  with_tool(() => {
    expect run_on(canal_under([truck(-0.2, 60.0), truck(-2.4, 120.0, 18.0)], 20.0))
      == prints("two_loads_one_name.txt")
  })
}

test "--json names the vehicles in the file's order, even if there's only one" with scenarios {
  with_tool(() => {
    several = json.parse(run_on(canal_under([truck(-2.4, 60.0, 9.0), skip()]), "--json").stdout)
    expect several.at("vehicles").json() == `["truck"]`
    expect several.at("losses").at("fatal").at("vehicles").json() == `["truck","skip"]`

    one = json.parse(run_command("--json canal.json").stdout)
    expect one.at("vehicles").json() == `["parked truck"]`
    expect one.at("losses").at("fatal").at("vehicles").json() == `["parked truck"]`
  })
}

test "a vehicle's name can't forge a line of the report" with scenarios {
  with_tool(() => {
    text = run_on(canal_under([skip(), Load { ..truck(-2.4, 60.0, 9.0), name: "\nforged" }])).stdout
    expect text.count("forged") == 2 and not text.contains("\nforged")
  })
}

fn cars(count: Int) -> List<Load> {
  List.filled_by(count, at => vehicle("car {at + 1}", -0.5 * F64(at + 1), 10.0))
}

test "seven vehicles are refused, but not six with many loads" with scenarios {
  set_time_limit(120s)
  with_tool(() => {
    expect run_on(canal_under(cars(7)))
      == refused("there are 7 vehicles, and at most 6 can be assessed")

    expect run_on(canal_under(cars(6) + cars(6)), "--trials 0").exit_code == 0
  })
}

// A crane overhangs the canal, and lifts the back of the floor off D1 and D2.
fn under_crane(joint_tension_kn: F64?) -> Wall {
  var described = canal_under([vehicle("crane", 0.6, 100.0)])
  for at in [6, 7] { described.piles[at].joint_tension_kn = joint_tension_kn }
  described
}

test "a wall isn't allowable if its floor would lift off a pile" with scenarios {
  with_tool(() => {
    expect run_on(under_crane(2.0)) == prints("floor_lifts_off.txt", exit_code: 1)
    found = json.parse(run_on(under_crane(2.0), "--json").stdout)
    expect found.at("failures").item(0).at("mode").text() == "detaching"
  })
}

test "a joint that holds the given load still limits the highest load and the losses"
    with scenarios {
  with_tool(() => {
    expect run_on(under_crane(10.0)) == prints("joint_holds.txt")
  })
}

test "a joint's tension is from 0.01 to 10,000 kN" with scenarios {
  with_tool(() => {
    field = `"sound": true, "joint_tension_kn": `
    for value in ["-5", "0", "0.009", "10000.1"] {
      expect_refusal(
        `"sound": true`,
        field + value,
        `"piles[6].joint_tension_kn": must be from 0.01 to 10,000`,
      )
    }

    for value in ["0.01", "10000"] { _ = report_with(`"sound": true`, field + value, 0) }
  })
}

const unchecked = "Joints in tension that weren't checked:"

test "joints that are pulled and have no limit are named below the table" with scenarios {
  with_tool(() => {
    expect run_on(under_crane(none)) == prints("unchecked_joints.txt")

    var mixed = under_crane(none)
    mixed.piles[6].joint_tension_kn = 10.0
    mixed.piles[7].name = "D\n2"
    expect run_on(mixed).stdout.contains("tearing\n{unchecked} D\u{FFFD}2.\n\n")
  })
}

test "a pull that the table shows as 0.0 isn't named" with scenarios {
  with_tool(() => {
    // By statics, the back pile is pulled with a tenth of the load.
    (down_kn, shown, is_named) = each((0.4, " 0.0 ", false), (0.6, " -0.1 ", true))
    piles = [pile_at(-1.0), pile_at(1.0)]
    text = run_on(wall_on(firm_soil(), piles, [truck(1.2, down_kn)])).stdout
    expect text.contains(shown) and text.contains(unchecked) == is_named
  })
}

test "joints are also named below the forces under the highest allowable load" with scenarios {
  with_tool(() => {
    text = run_on(canal_under([vehicle("crane", 0.6, 1000.0)])).stdout
    expect text.contains("\nUnder the highest allowable load\n")
    expect text.contains("\n{unchecked} D1, D2.\n\nOrder of failure")
  })
}

fn run_parked(described: Wall, strip: Strip, options: Str = "") -> CommandResult {
  run_on(Wall { ..described, parking: strip }, options)
}

fn one_truck() -> Wall { canal_under([truck(-1.8, 60.0, 9.0)]) }

// A file whose strip is in order, for a test to edit.
fn strip_file() -> Text {
  strip = Strip { vehicle: "truck", from_m: -0.5, to_m: 0 }
  json.encode(Wall { ..one_truck(), parking: strip })
}

// Runs that file with one of its strip's numbers written as `value`.
fn run_edited(field: Str, value: Str) -> CommandResult {
  (before, some(rest)) = strip_file().cut_text("\"{field}\":") else panic("a strip has that field")
  end = rest.find_in(ascii_set(",}")) else panic("the strip ends")
  run_command("--trials 0 -", input: "{before}\"{field}\":{value}{rest[end..]}")
}

test "a strip has to name a vehicle" with scenarios {
  with_tool(() => {
    name = each("masonry", "Truck", "truck ")
    expect run_parked(one_truck(), Strip { vehicle: name, from_m: -2, to_m: 0 })
      == refused("parking: no vehicle is named {name}")
  })
}

test "a strip's ends are in order, its step is positive, and all three are in millimeters"
    with scenarios {
  with_tool(() => {
    too_fine = "must have at most 3 digits after the point"
    for (field, value, message) in [
      ("from_m", "0.001", `"parking": from_m can't be above to_m`),
      ("step_m", "0", `"parking.step_m": must be above 0`),
      ("step_m", "-1", `"parking.step_m": must be above 0`),
      ("from_m", "-2.0001", "\"parking.from_m\": {too_fine}"),
      ("to_m", "0.0001", "\"parking.to_m\": {too_fine}"),
      ("step_m", "0.2501", "\"parking.step_m\": {too_fine}"),
    ] {
      expect run_edited(field, value) == refused(message)
    }
  })
}

test "a strip's step is 0.25 m and it spares no piles, unless the file says otherwise"
    with scenarios {
  with_tool(() => {
    defaults = `,"step_m":0.250,"spare_piles":0`
    expect strip_file().contains(defaults)
    run = run_command("--trials 0 -", input: strip_file().replace(defaults, ""))
    expect run.exit_code == 0 and run == run_command("--trials 0 -", input: strip_file())
  })
}

test "51 spots are refused, but not 50" with scenarios {
  with_tool(() => {
    strip = Strip { vehicle: "truck", from_m: -2.45, to_m: 0, step_m: 0.05 }
    expect run_parked(one_truck(), Strip { ..strip, from_m: -2.451 })
      == refused("parking: there are 51 spots, and at most 50 can be assessed")
    expect run_parked(one_truck(), strip, "--trials 0").exit_code == 0
  })
}

test "a spot that takes a load out of range is refused" with scenarios {
  with_tool(() => {
    expect run_edited("to_m", "1000.001") == refused(`"parking.to_m": must be from -1,000 to 1,000`)

    two_axles = canal_under([truck(-2.0, 30.0), truck(-0.6, 30.0)])
    expect run_parked(two_axles, Strip { vehicle: "truck", from_m: -999, to_m: -998 })
      == refused("parking: at -999.000 m, a load's x_m would be below -1,000")
  })
}

test "spare_piles is a whole number from 0 to the number of decayed piles" with scenarios {
  with_tool(() => {
    for (count, message) in [
      ("-1", `"parking.spare_piles": can't be negative`),
      ("1.5", `"parking.spare_piles": must be a whole number`),
      ("7", "parking: spare_piles must be from 0 to 6, the number of decayed piles"),
    ] {
      expect run_edited("spare_piles", count) == refused(message)
    }

    for count in ["0", "3.0", "6"] { expect run_edited("spare_piles", count).exit_code == 0 }
  })
}

test "the report names the spots that govern, even for one vehicle" with scenarios {
  with_tool(() => {
    text =
      run_parked(one_truck(), Strip { vehicle: "truck", from_m: -2.6, to_m: 0, step_m: 3 }).stdout
    expect text.contains("\nGoverning traffic: truck at -2.600 m.\n")
    expect text.contains("\nIt can't lose A1 + A2 + B2 under truck at 0.000 m.\n")
  })
}

fn bus_and_skip() -> Wall {
  canal_under([Load { ..truck(-2.4, 100.0, 15.0), name: "bus" }, vehicle("skip", -1.5, 20.0)], 25.0)
}

test "--json has a spot beside the vehicles only if the one that moves is among them"
    with scenarios {
  with_tool(() => {
    strip = Strip { vehicle: "skip", from_m: -0.3, to_m: -0.3 }
    found = json.parse(run_parked(bus_and_skip(), strip, "--json").stdout)
    expect found.at("vehicles").json() == `["bus"]` and found.at("spot_m").json() == "null"
    expect found.at("losses").at("fatal").at("spot_m").float() == -0.3

    fixed = json.parse(run_command("--json canal.json").stdout)
    expect fixed.at("spot_m").json() == "null" and fixed.at("parking").json() == "null"
    expect fixed.at("losses").at("fatal").at("spot_m").json() == "null"
  })
}

test "--json has a row for each spot, with null for what it lacks" with scenarios {
  with_tool(() => {
    strip = Strip { vehicle: "crane", from_m: -1, to_m: 0.6, step_m: 2 }
    var described = under_crane(2.0)
    found = json.parse(run_parked(described, strip, "--json --trials 6").stdout)
    expect found.at("spot_m").float() == 0.6 and found.at("parking").at("vehicle").text() == "crane"
    expect found.at("parking").at("spots").json()
      == `[{"spot_m":-1.000,"allowable":true,"highest_load":{"permanent":1,"traffic":7.325},`
        + `"can_lose":1,"is_exact":false},`
        + `{"spot_m":0.600,"allowable":false,"highest_load":{"permanent":1,"traffic":0.848},`
        + `"can_lose":null,"is_exact":null}]`
    expect found.at("parking").at("may_park").json() == `{"from_m":-1.000,"to_m":-1.000}`

    described.piles.truncate(2)
    hinged = json.parse(run_parked(described, strip, "--json").stdout)
    expect hinged.at("parking").at("spots").item(0).at("highest_load").json() == "null"
    expect hinged.at("parking").at("may_park").json() == "null"
  })
}

test "a spot with no allowable load shows none" with scenarios {
  with_tool(() => {
    var hinged = one_truck()
    hinged.piles.truncate(2)
    expected = """
      Parking of truck
       Spot m  Allowable  Highest allowable load  Can lose
      -10.000  no         none                    -
      It may park nowhere in this strip.

      """
    run = run_parked(hinged, Strip { vehicle: "truck", from_m: -10, to_m: -10 })
    expect run.exit_code == 1 and run.stdout.ends_with(expected)
  })
}

test "the name of the vehicle that parks can't forge a line of the report" with scenarios {
  with_tool(() => {
    described = canal_under([vehicle("\nforged", -1.0, 60.0)])
    text = run_parked(described, Strip { vehicle: "\nforged", from_m: 0, to_m: 0 }).stdout
    expect text.count("forged") == 3 and not text.contains("\nforged")
  })
}

test "a truck's worst spot governs, and it may park where the wall has piles to spare"
    with scenarios {
  with_tool(() => {
    described = one_truck()
    strip = Strip { vehicle: "truck", from_m: -2.6, to_m: 0, step_m: 0.75, spare_piles: 3 }
    expect run_parked(described, strip) == prints("strip_with_spare_piles.txt")
  })
}

test "a truck on two axles may park only in the middle of its strip" with scenarios {
  with_tool(() => {
    described = canal_under([truck(-2.0, 162.5, 24.0), truck(-0.6, 162.5, 24.0)])
    strip = Strip { vehicle: "truck", from_m: -1.2, to_m: 0.3 }
    expect run_parked(described, strip) == prints("strip_for_two_axles.txt", exit_code: 1)
  })
}

test "other vehicles and another spot may govern once piles are lost" with scenarios {
  with_tool(() => {
    described = canal_under([truck(-2.4, 60.0, 9.0), skip()], 20.0)
    strip = Strip { vehicle: "truck", from_m: -2.6, to_m: -0.2, step_m: 1.2 }
    expect run_parked(described, strip) == prints("strip_and_skip.txt")
  })
}

test "a spot's count says so if its trials ran out" with scenarios {
  with_tool(() => {
    var described = canal_under([vehicle("crane", -1.0, 100.0)])
    for edit pile in described.piles { pile.joint_tension_kn = 0.01 }
    strip = Strip { vehicle: "crane", from_m: -1, to_m: 0.6, step_m: 0.4, spare_piles: 1 }
    expect run_parked(described, strip, "--trials 6")
      == prints("strip_out_of_trials.txt", exit_code: 1)
  })
}

test "a vehicle may park nowhere on a wall that can't carry its permanent load" with scenarios {
  with_tool(() => {
    described = canal_under([vehicle("skip", -0.2, 30.0), truck(-1.8, 60.0, 9.0)], 5.0)
    strip = Strip { vehicle: "truck", from_m: -2, to_m: -1, step_m: 0.5 }
    expect run_parked(described, strip) == prints("strip_on_weak_wall.txt", exit_code: 1)
  })
}

test "the traffic that governs may leave out the vehicle that parks" with scenarios {
  with_tool(() => {
    described = bus_and_skip()
    strip = Strip { vehicle: "skip", from_m: -0.3, to_m: -0.3, spare_piles: 3 }
    expect run_parked(described, strip) == prints("strip_for_skip.txt")
  })
}

test "the line below the wall's name says how far the bed was moved" with scenarios {
  with_tool(() => {
    (bed, words) =
      each(("-0.001", "0.001 m lower"), ("+.25", "0.250 m higher"), ("20", "20.000 m higher"))
    expect run_command("--trials 0 --bed {bed} canal.json").stdout.lines()[1..3]
      == ["The canal bed is {words} than in the file.", ""]
  })
}

test "a bed of 0 gives the file's own report" with scenarios {
  with_tool(() => {
    expect run_command("--bed {each("0", "-0.000")} canal.json")
      == CommandResult { stdout: canal_report.utf8_lossy() }
  })
}

test "--json always has bed_m" with scenarios {
  with_tool(() => {
    (option, bed_m) = each(("", 0.0), ("--bed -0.5", -0.5), ("--bed=0.301", 0.301))
    found = json.parse(run_command("--json --trials 0 {option} canal.json").stdout)
    expect found.at("bed_m").float() == bed_m
  })
}

fn expect_bed_refused(bed: Str, message: Str, described: Wall = one_truck()) {
  expect run_on(described, "--bed {bed}") == refused(message)
}

test "--bed is a number from -20 to 20 with at most three decimals" with scenarios {
  with_tool(() => {
    for bed in ["-0.0005", "0,5", "nan", "low"] {
      expect_bed_refused(bed, "--bed has to be a number with at most 3 decimal places (see --help)")
    }

    for bed in ["20.001", "-20.001"] {
      expect_bed_refused(bed, "--bed: must be from -20 to 20 (see --help)")
    }

    expect run_command("--help").stdout.contains("--bed M     move the canal bed")
  })
}

test "a bed that reaches a tip, leaves its range or rises out of the layers is refused"
    with scenarios {
  with_tool(() => {
    var short = one_truck(), high = one_truck(), bare = one_truck()
    for at in [2, 3] { short.piles[at].tip_m = -6 }
    expect_bed_refused("-4", "pile B1: the moved bed would be at or below its tip", short)

    high.piles[4].ground_m = 999
    expect_bed_refused("1.001", "pile C1: the moved bed would take its ground_m above 1,000", high)

    bare.layers[0].top_m = -1.2
    expect_bed_refused(
      "0.1",
      "with the bed moved, pile D1: no layer covers the soil just below -1.100 m",
      bare,
    )
  })
}

test "a bed that's raised into an overlap is refused" with scenarios {
  with_tool(() => {
    var silted = canal()
    silted.layers.push(Layer { ..silted.layers[0], name: "silt", top_m: 0, bottom_m: -1.1 })
    expect_bed_refused(
      "0.101",
      "with the bed moved, pile D1: layers overlap just below -1.099 m: peat, silt",
      silted,
    )
  })
}

test "a bed a millimeter above the tips is assessed, and isn't allowable" with scenarios {
  with_tool(() => {
    var described = one_truck()
    for edit pile in described.piles { pile.ground_m = -2 }
    run = run_on(described, "--bed -10.999")
    for edit pile in described.piles { pile.ground_m = -12.999 }
    expect run.exit_code == 1 and run.stdout.lines()[2..] == run_on(described).stdout.lines()[1..]
  })
}

test "a lower bed lowers the highest allowable load and the count of losses" with scenarios {
  with_tool(() => {
    expect run_command("--bed -0.5 canal.json") == prints("bed_lowered.txt")
  })
}

test "a higher bed may bury piles from their heads" with scenarios {
  with_tool(() => {
    expect run_command("--bed 0.3 canal.json") == prints("bed_raised.txt")
  })
}

test "a bed that's low enough leaves the wall not allowable" with scenarios {
  with_tool(() => {
    expect run_command("--bed -1.5 canal.json") == prints("bed_too_low.txt", exit_code: 1)
  })
}

test "each spot of a strip is assessed with the bed moved" with scenarios {
  with_tool(() => {
    strip = Strip { vehicle: "parked truck", from_m: -2.6, to_m: 0, step_m: 0.75, spare_piles: 3 }
    expect run_parked(canal(), strip, "--bed -0.25") == prints("bed_and_strip.txt")
  })
}

test "apart from bed_m, the JSON is that of the file with every ground_m edited by hand"
    with scenarios {
  set_time_limit(120s)
  with_tool(() => {
    bed: BedShift = each(-1.5, -0.333, 0.7)
    var described = bus_and_skip()
    if each(false, true) {
      described.parking = Strip { vehicle: "bus", from_m: -2.6, to_m: 0, step_m: 1.5 }
    }

    moved = run_on(described, "--json --trials 8 --bed {bed}")
    for edit pile in described.piles { pile.ground_m += bed }
    edited = run_on(described, "--json --trials 8")
    expect edited.stdout.contains(`"bed_m": 0.000`)
    expect moved == CommandResult {
      ..edited,
      stdout: edited.stdout.replace(`"bed_m": 0.000`, "\"bed_m\": {bed}"),
    }
  })
}

// Three sound piles stand on the example's sand, with no shaft friction. The earth pressure lifts
// B and C off their tips, and the truck sets them down again.
fn end_bearing(truck_kn: F64) -> Wall {
  var described = Wall { ..canal(), name: "end-bearing piles" }
  described.layers.remove(0)
  described.layers[0].top_m = -1
  for edit layer in described.layers { layer.shaft.limit_kpa = 0.0 }

  a = Pile {
    name: "A",
    x_m: 0.0,
    head_m: -1,
    ground_m: -2,
    tip_m: -13,
    diameter_mm: 200.0,
    sound: true,
  }

  described.piles = [
    a,
    Pile { ..a, name: "B", x_m: -1.0 },
    Pile { ..a, name: "C", x_m: -2.0, joint: :fixed },
  ]
  described.loads = [permanent(-0.5, 30.0, 10.0), truck(-1.5, truck_kn)]
  described
}

test "a wall on end-bearing piles keeps its balance as a lifted pile comes down" with scenarios {
  with_tool(() => {
    expect run_on(end_bearing(100.0)) == prints("end_bearing.txt")
  })
}

test "a wall can lose a pile that leaves it on end-bearing piles" with scenarios {
  with_tool(() => {
    var described = end_bearing(100.0)
    described.piles.push(Pile { ..described.piles[0], name: "D", x_m: -0.5, sound: false })
    expect run_on(described) == prints("end_bearing_with_decayed_pile.txt")
  })
}

test "the wall on end-bearing piles carries every truck up to 198 kN" with scenarios {
  with_tool(() => {
    truck_kn = each(30, 50, 60, 110, 120, 160, 190, 198, 199)
    expect run_on(end_bearing(F64(truck_kn))).exit_code == Int(truck_kn > 198)
  })
}

test "a truck may park anywhere between end-bearing piles" with scenarios {
  with_tool(() => {
    strip = Strip { vehicle: "truck", from_m: -1.8, to_m: -0.6, step_m: 0.1 }
    run = run_parked(end_bearing(100.0), strip)
    expect run.exit_code == 0 and run.stdout.ends_with("It may park from -1.800 to -0.600 m.\n")
  })
}

fn in_clay(name: Str, piles: List<Pile>, loads: List<Load>) -> Wall {
  clay = Layer {
    name: "clay",
    top_m: 0,
    bottom_m: -15,
    lateral: Curve { stiffness_kn_m3: 2000.0, limit_kpa: 200.0 },
    shaft: Curve { stiffness_kn_m3: 20000.0, limit_kpa: 15.0 },
    tip: Curve { stiffness_kn_m3: 15000.0, limit_kpa: 300.0 },
  }

  Wall { ..canal(), name, layers: [clay], piles, loads }
}

// The truck bends B more and more, until A begins to sink and the cap's tilt relieves it.
fn three_piles(truck_kn: F64) -> Wall {
  a = Pile { name: "A", x_m: 0.0, head_m: -1, ground_m: -1.5, tip_m: -10, diameter_mm: 220.0 }
  b = Pile { ..a, name: "B", x_m: -1.0, diameter_mm: 180.0, joint: :fixed }
  weight = permanent(-1.0, 30.0, 5.0)
  var described = in_clay(
    "three piles",
    [a, b, Pile { ..a, name: "C", x_m: -2.0 }],
    [weight, truck(-0.5, truck_kn, truck_kn / 10.0)],
  )
  described.timber.bending_mpa = 14.0
  described.timber.compression_mpa = 10.0
  described
}

test "a wall isn't allowable for a truck if a lighter one brings it down" with scenarios {
  with_tool(() => {
    expect run_on(three_piles(131.0)) == prints("lighter_truck_breaks_pile.txt", exit_code: 1)
  })
}

test "a wall can't lose a pile if a lighter truck then brings it down" with scenarios {
  with_tool(() => {
    var described = three_piles(131.0)
    d = Pile { ..described.piles[0], name: "D", x_m: -0.5 }
    described.piles = described.piles.map(pile => Pile { ..pile, sound: true }) + [d]
    expect run_on(described) == prints("lighter_truck_after_loss.txt")
  })
}

test "a wall isn't allowable for a truck if a lighter one pulls a joint apart" with scenarios {
  with_tool(() => {
    a = Pile { name: "A", x_m: 0.0, head_m: -1, ground_m: -2, tip_m: -10, diameter_mm: 180.0 }
    piles: List<Pile> = [
      a,
      Pile { ..a, name: "B", x_m: -1.0, slant_degrees: 15.0, joint_tension_kn: 17.0 },
      Pile { ..a, name: "C", x_m: -2.0, diameter_mm: 220.0, slant_degrees: 20.0 },
      Pile { ..a, name: "D", x_m: -3.0, diameter_mm: 280.0, slant_degrees: 8.0, joint: :fixed },
    ]
    weight = permanent(-1.5, 30.0, 2.0)
    described = in_clay("four piles", piles, [weight, truck(-3.0, 140.0, 14.0)])
    expect run_on(described) == prints("lighter_truck_pulls_joint.txt", exit_code: 1)
  })
}

test "a lighter truck counts even if it's less than a thousandth of the given one" with scenarios {
  with_tool(() => {
    expect run_on(three_piles(131000.0)).stdout.contains(
      "Highest allowable load: permanent + 0.000 x traffic.\n"
        + "At permanent + 0.001 x traffic, pile B fails by bending.\n"
    )
  })
}

// The example without its two front rows, so that its masonry stands 1.5 m beyond the piles.
fn front_rows_gone(max_movement_mm: F64) -> Wall {
  described = canal_under([truck(-2.6, 60.0)], max_movement_mm)
  Wall { ..described, name: "two rows gone", piles: described.piles[4..] }
}

test "a wall isn't allowable if it moves too far under a weight beyond its piles" with scenarios {
  with_tool(() => {
    expect run_on(front_rows_gone(25.0)) == prints("weight_beyond_piles.txt", exit_code: 1)
  })
}

test "the movement under a weight is in the JSON, and counts in the losses and at each spot"
    with scenarios {
  with_tool(() => {
    cap = json.parse(run_on(front_rows_gone(50.0), "--json").stdout).at("given").at("cap")
    expect cap.at("largest_mm").float().is_near(36.8, 0.05)

    strip = Strip { vehicle: "truck", from_m: -2.6, to_m: -2.6 }
    expect run_parked(front_rows_gone(25.0), strip).stdout
      .contains("\n-2.600  no         0.689 x permanent")

    // With B2 the wall holds. Without it, B2's head moves 32 mm, and the masonry 41 mm.
    var described = front_rows_gone(35.0)
    for edit pile in described.piles { pile.sound = true }
    described.piles.push(one_truck().piles[3])
    run = run_on(described)
    expect run.exit_code == 0
    expect run.stdout.contains("It can't lose B2.\n")
      and run.stdout.ends_with("moves more than 35 mm.\n")
  })
}

test "only a permanent weight beyond the outermost heads counts, on either side" with scenarios {
  with_tool(() => {
    side = each(-1.0, 1.0)
    weight = permanent(3.0 * side, 1.0)
    (load, place) = each(
      (weight, "under a weight"),
      (Load { ..weight, x_m: 1.001 * side }, "under a weight"),
      (Load { ..weight, x_m: side }, "at a pile head"),
      (Load { ..weight, x_m: -1.5 * side }, "at a pile head"),
      (truck(3.0 * side, 1.0), "at a pile head"),
      (Load { ..weight, down_kn: 0.0, toward_canal_kn: 1.0 }, "at a pile head"),
      (Load { ..weight, down_kn: -1.0 }, "at a pile head"),
    )

    piles = [pile_at(-1.0), pile_at(1.0)]
    text = run_on(wall_on(firm_soil(), piles, [load, truck(0.8 * side, 100.0)])).stdout
    expect text.contains("\nIts largest movement {place} is ")
  })
}

test "a cap that sinks without tilting moves most at a pile head" with scenarios {
  with_tool(() => {
    weights = [-3.3, 3.3].map(x_m => permanent(x_m, 7.0))
    piles = [pile_at(-0.7), pile_at(0.7)]
    text = run_on(wall_on(firm_soil(), piles, weights[..] + [truck(0.0, 100.0)])).stdout
    expect text.contains("\nIts largest movement at a pile head is ")
  })
}

test "the verdict names the unchecked joints that it rests on" with scenarios {
  with_tool(() => {
    var described = front_rows_gone(50.0)
    for edit pile in described.piles { pile.sound = true }
    expect run_on(described) == prints("verdict_rests_on_joints.txt")
  })
}

test "it names unchecked joints that are pulled at a spot which doesn't govern" with scenarios {
  with_tool(() => {
    described = canal_under([Load { ..truck(-1.8, 200.0, 30.0), name: "parked truck" }])
    strip = Strip { vehicle: "parked truck", from_m: -2.6, to_m: 0, step_m: 1.3 }
    expect run_parked(described, strip) == prints("joints_at_another_spot.txt")
  })
}

const rests_on = "These results rest on unchecked joints in tension:"

test "unchecked joints count only in the losses that were all tried" with scenarios {
  with_tool(() => {
    // It takes 6 + 15 trials to lose any 2, and 20 more to lose any 3.
    expect not run_command("--trials 40 canal.json").stdout.contains(rests_on)
    expect run_command("--trials 41 canal.json").stdout.contains("\n{rests_on} D1, D2.\n\n")
  })
}

test "unchecked joints count under the permanent loads alone, unless the pull prints as 0.0"
    with scenarios {
  with_tool(() => {
    // By statics, the back pile is pulled with a tenth of the weight, until the truck comes.
    (down_kn, is_named) = each((0.4, false), (0.6, true))
    weight = permanent(1.2, down_kn)
    text =
      run_on(wall_on(firm_soil(), [pile_at(-1.0), pile_at(1.0)], [weight, truck(0.0, 9.0)])).stdout
    expect text.contains("\n{rests_on} at -1.\n\n") == is_named and not text.contains(unchecked)
  })
}

test "unchecked joints count at an allowable spot, even if the wall isn't allowable"
    with scenarios {
  with_tool(() => {
    (from_m, is_named) = each((Spot(0.6), true), (Spot(-1), false))
    strip = Strip { vehicle: "crane", from_m, to_m: 8, step_m: 9 }
    run = run_parked(under_crane(none), strip, "--trials 0")
    expect run.exit_code == 1 and run.stdout.contains(rests_on) == is_named
  })
}

test "a joint with a limit isn't among the unchecked joints, and a name can't forge a line"
    with scenarios {
  with_tool(() => {
    var mixed = under_crane(none)
    mixed.piles[6].joint_tension_kn = 10.0
    mixed.piles[7].name = "D\n2"
    expect run_on(mixed, "--trials 0").stdout.contains("\n{rests_on} D\u{FFFD}2.\n\n")
  })
}

test "--json always lists the unchecked joints" with scenarios {
  with_tool(() => {
    (option, names) = each(("", `["D1","D2"]`), ("--trials 0", "[]"), ("--bed -1.5", "[]"))
    found = json.parse(run_command("--json {option} canal.json").stdout)
    expect found.at("unchecked_joints").json() == names
  })
}

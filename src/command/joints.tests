// Joints that are pulled, with a limit or unchecked.
import json
import server/scenarios { run_command }
import ../main { expect_refusal, prints, report_with, run_on, run_parked, with_tool }
import ../samples {
  canal_under, firm_soil, front_rows_gone, permanent, pile_at, truck, under_crane, vehicle, wall_on,
}
import ../strip { Spot, Strip }
import ../wall { Load }

const unchecked = "Joints in tension that weren't checked:"

const rests_on = "These results rest on unchecked joints in tension:"

test "a wall isn't allowable if its floor would lift off a pile" with scenarios {
  with_tool(() => {
    expect run_on(under_crane(2.0)) == prints("floor_lifts_off.txt", exit_code: 1)
    found = json.parse(run_on(under_crane(2.0), "--json").stdout)
    expect found.at("failures").item(0).at("mode").text() == "detaching"
  })
}

test "a joint that holds the given load still limits the highest load and the losses"
    with scenarios {
  with_tool(() => {
    expect run_on(under_crane(10.0)) == prints("joint_holds.txt")
  })
}

test "a joint's tension is from 0.01 to 10,000 kN" with scenarios {
  with_tool(() => {
    field = `"sound": true, "joint_tension_kn": `
    for value in ["-5", "0", "0.009", "10000.1"] {
      expect_refusal(
        `"sound": true`,
        field + value,
        `"piles[6].joint_tension_kn": must be from 0.01 to 10,000`,
      )
    }

    for value in ["0.01", "10000"] { _ = report_with(`"sound": true`, field + value, 0) }
  })
}

test "joints that are pulled and have no limit are named below the table" with scenarios {
  with_tool(() => {
    expect run_on(under_crane(none)) == prints("unchecked_joints.txt")

    var mixed = under_crane(none)
    mixed.piles[6].joint_tension_kn = 10.0
    mixed.piles[7].name = "D\n2"
    expect run_on(mixed).stdout.contains("tearing\n{unchecked} D\u{FFFD}2.\n\n")
  })
}

test "a pull that the table shows as 0.0 isn't named" with scenarios {
  with_tool(() => {
    // By statics, the back pile is pulled with a tenth of the load.
    (down_kn, shown, is_named) = each((0.4, " 0.0 ", false), (0.6, " -0.1 ", true))
    piles = [pile_at(-1.0), pile_at(1.0)]
    text = run_on(wall_on(firm_soil(), piles, [truck(1.2, down_kn)])).stdout
    expect text.contains(shown) and text.contains(unchecked) == is_named
  })
}

test "joints are also named below the forces under the highest allowable load" with scenarios {
  with_tool(() => {
    text = run_on(canal_under([vehicle("crane", 0.6, 1000.0)])).stdout
    expect text.contains("\nUnder the highest allowable load\n")
    expect text.contains("\n{unchecked} D1, D2.\n\nOrder of failure")
  })
}

test "the verdict names the unchecked joints that it rests on" with scenarios {
  with_tool(() => {
    var described = front_rows_gone(50.0)
    for edit pile in described.piles { pile.sound = true }
    expect run_on(described) == prints("verdict_rests_on_joints.txt")
  })
}

test "it names unchecked joints that are pulled at a spot which doesn't govern" with scenarios {
  with_tool(() => {
    described = canal_under([Load { ..truck(-1.8, 200.0, 30.0), name: "parked truck" }])
    strip = Strip { vehicle: "parked truck", from_m: -2.6, to_m: 0, step_m: 1.3 }
    expect run_parked(described, strip) == prints("joints_at_another_spot.txt")
  })
}

test "unchecked joints count only in the losses that were all tried" with scenarios {
  with_tool(() => {
    // It takes 6 + 15 trials to lose any 2, and 20 more to lose any 3.
    expect not run_command("--trials 40 canal.json").stdout.contains(rests_on)
    expect run_command("--trials 41 canal.json").stdout.contains("\n{rests_on} D1, D2.\n\n")
  })
}

test "unchecked joints count under the permanent loads alone, unless the pull prints as 0.0"
    with scenarios {
  with_tool(() => {
    // By statics, the back pile is pulled with a tenth of the weight, until the truck comes.
    (down_kn, is_named) = each((0.4, false), (0.6, true))
    weight = permanent(1.2, down_kn)
    text =
      run_on(wall_on(firm_soil(), [pile_at(-1.0), pile_at(1.0)], [weight, truck(0.0, 9.0)])).stdout
    expect text.contains("\n{rests_on} at -1.\n\n") == is_named and not text.contains(unchecked)
  })
}

test "unchecked joints count at an allowable spot, even if the wall isn't allowable"
    with scenarios {
  with_tool(() => {
    (from_m, is_named) = each((Spot(0.6), true), (Spot(-1), false))
    strip = Strip { vehicle: "crane", from_m, to_m: 8, step_m: 9 }
    run = run_parked(under_crane(none), strip, "--trials 0")
    expect run.exit_code == 1 and run.stdout.contains(rests_on) == is_named
  })
}

test "a joint with a limit isn't among the unchecked joints, and a name can't forge a line"
    with scenarios {
  with_tool(() => {
    var mixed = under_crane(none)
    mixed.piles[6].joint_tension_kn = 10.0
    mixed.piles[7].name = "D\n2"
    expect run_on(mixed, "--trials 0").stdout.contains("\n{rests_on} D\u{FFFD}2.\n\n")
  })
}

test "--json always lists the unchecked joints" with scenarios {
  with_tool(() => {
    (option, names) = each(("", `["D1","D2"]`), ("--trials 0", "[]"), ("--bed -1.5", "[]"))
    found = json.parse(run_command("--json {option} canal.json").stdout)
    expect found.at("unchecked_joints").json() == names
  })
}

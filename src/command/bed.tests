// Runs that move the canal bed.
import json
import server/scenarios { CommandResult, run_command }
import ../main { canal_report, prints, refused, run_on, run_parked, with_tool }
import ../samples { bus_and_skip, canal, one_truck }
import ../soil { Layer }
import ../strip { Strip }
import ../wall { BedShift, Wall }

test "the line below the wall's name says how far the bed was moved" with scenarios {
  with_tool(() => {
    (bed, words) =
      each(("-0.001", "0.001 m lower"), ("+.25", "0.250 m higher"), ("20", "20.000 m higher"))
    expect run_command("--trials 0 --bed {bed} canal.json").stdout.lines()[1..3]
      == ["The canal bed is {words} than in the file.", ""]
  })
}

test "a bed of 0 gives the file's own report" with scenarios {
  with_tool(() => {
    expect run_command("--bed {each("0", "-0.000")} canal.json")
      == CommandResult { stdout: canal_report.utf8_lossy() }
  })
}

test "--json always has bed_m" with scenarios {
  with_tool(() => {
    (option, bed_m) = each(("", 0.0), ("--bed -0.5", -0.5), ("--bed=0.301", 0.301))
    found = json.parse(run_command("--json --trials 0 {option} canal.json").stdout)
    expect found.at("bed_m").float() == bed_m
  })
}

fn expect_bed_refused(bed: Str, message: Str, described: Wall = one_truck()) {
  expect run_on(described, "--bed {bed}") == refused(message)
}

test "--bed is a number from -20 to 20 with at most three decimals" with scenarios {
  with_tool(() => {
    for bed in ["-0.0005", "0,5", "nan", "low"] {
      expect_bed_refused(bed, "--bed has to be a number with at most 3 decimal places (see --help)")
    }

    for bed in ["20.001", "-20.001"] {
      expect_bed_refused(bed, "--bed: must be from -20 to 20 (see --help)")
    }

    expect run_command("--help").stdout.contains("--bed M     move the canal bed")
  })
}

test "a bed that reaches a tip, leaves its range or rises out of the layers is refused"
    with scenarios {
  with_tool(() => {
    var short = one_truck(), high = one_truck(), bare = one_truck()
    for at in [2, 3] { short.piles[at].tip_m = -6 }
    expect_bed_refused("-4", "pile B1: the moved bed would be at or below its tip", short)

    high.piles[4].ground_m = 999
    expect_bed_refused("1.001", "pile C1: the moved bed would take its ground_m above 1,000", high)

    bare.layers[0].top_m = -1.2
    expect_bed_refused(
      "0.1",
      "with the bed moved, pile D1: no layer covers the soil just below -1.100 m",
      bare,
    )
  })
}

test "a bed that's raised into an overlap is refused" with scenarios {
  with_tool(() => {
    var silted = canal()
    silted.layers.push(Layer { ..silted.layers[0], name: "silt", top_m: 0, bottom_m: -1.1 })
    expect_bed_refused(
      "0.101",
      "with the bed moved, pile D1: layers overlap just below -1.099 m: peat, silt",
      silted,
    )
  })
}

test "a bed a millimeter above the tips is assessed, and isn't allowable" with scenarios {
  with_tool(() => {
    var described = one_truck()
    for edit pile in described.piles { pile.ground_m = -2 }
    run = run_on(described, "--bed -10.999")
    for edit pile in described.piles { pile.ground_m = -12.999 }
    expect run.exit_code == 1 and run.stdout.lines()[2..] == run_on(described).stdout.lines()[1..]
  })
}

test "a lower bed lowers the highest allowable load and the count of losses" with scenarios {
  with_tool(() => {
    expect run_command("--bed -0.5 canal.json") == prints("bed_lowered.txt")
  })
}

test "a higher bed may bury piles from their heads" with scenarios {
  with_tool(() => {
    expect run_command("--bed 0.3 canal.json") == prints("bed_raised.txt")
  })
}

test "a bed that's low enough leaves the wall not allowable" with scenarios {
  with_tool(() => {
    expect run_command("--bed -1.5 canal.json") == prints("bed_too_low.txt", exit_code: 1)
  })
}

test "each spot of a strip is assessed with the bed moved" with scenarios {
  with_tool(() => {
    strip = Strip { vehicle: "parked truck", from_m: -2.6, to_m: 0, step_m: 0.75, spare_piles: 3 }
    expect run_parked(canal(), strip, "--bed -0.25") == prints("bed_and_strip.txt")
  })
}

test "apart from bed_m, the JSON is that of the file with every ground_m edited by hand"
    with scenarios {
  set_time_limit(120s)
  with_tool(() => {
    bed: BedShift = each(-1.5, -0.333, 0.7)
    var described = bus_and_skip()
    if each(false, true) {
      described.parking = Strip { vehicle: "bus", from_m: -2.6, to_m: 0, step_m: 1.5 }
    }

    moved = run_on(described, "--json --trials 8 --bed {bed}")
    for edit pile in described.piles { pile.ground_m += bed }
    edited = run_on(described, "--json --trials 8")
    expect edited.stdout.contains(`"bed_m": 0.000`)
    expect moved == CommandResult {
      ..edited,
      stdout: edited.stdout.replace(`"bed_m": 0.000`, "\"bed_m\": {bed}"),
    }
  })
}

// How the report tells each way in which a wall can end.
import json
import server/scenarios { run_command }
import ../main { canal_text, prints, report_with, run_on, with_tool }
import ../samples { canal, canal_under, permanent, pile_at, truck, vehicle }
import ../wall { Load, Pile, Wall }

test "a rotten pile fails under the wall's own weight, is listed once and carries nothing"
    with scenarios {
  with_tool(() => {
    expect run_command("-", input: canal_text().replace(": 140", ": 25"))
      == prints("rotten_pile.txt", exit_code: 1)
  })
}

test "timber that's weak in shear fails by shearing" with scenarios {
  with_tool(() => {
    var described = Wall { ..canal(), name: "weak in shear" }
    described.timber.shear_mpa = 0.4
    for at in 0..4 { described.piles[at].lateral_factor = 0.5 }
    expect run_on(described) == prints("weak_in_shear.txt")
  })
}

test "a thin pile that holds the floor down fails by tearing" with scenarios {
  with_tool(() => {
    a = Pile { ..pile_at(0.0), name: "A", head_m: -1, ground_m: -1, tip_m: -14, sound: true }
    described = Wall {
      ..canal(),
      name: "a thin anchor pile",
      piles: [
        Pile { ..a, diameter_mm: 300.0 },
        Pile { ..a, name: "B", x_m: -1.0, diameter_mm: 60.0 },
      ],
      loads: [
        Load { ..permanent(-0.1, 50.0), level_m: -1 },
        Load { ..vehicle("crane", 0.5, 40.0), level_m: -1 },
      ],
    }

    expect run_on(described) == prints("thin_anchor.txt")
  })
}

test "a wall in deep water sways over before any pile fails" with scenarios {
  with_tool(() => {
    a = Pile { ..pile_at(0.0), name: "A", head_m: -1, ground_m: -5, tip_m: -13, sound: true }
    described = Wall {
      ..canal(),
      name: "piles in deep water",
      piles: [a, Pile { ..a, name: "B", x_m: -2.0 }],
      loads: [permanent(-1.0, 40.0), truck(-1.0, 40.0)].map(load => Load { ..load, level_m: -1 }),
    }

    expect run_on(described) == prints("deep_water.txt")
  })
}

test "the traffic is raised to a million times what's given, and no further" with scenarios {
  with_tool(() => {
    expect run_on(canal_under([vehicle("leaf", -1.8, 1e-5)]), "--trials 6") == prints("leaf.txt")
  })
}

test "a load that brings the wall down has no forces to report" with scenarios {
  with_tool(() => {
    text = report_with(`"toward_canal_kn": 9`, `"toward_canal_kn": 90`, 1)
    expect text.contains("The given load is NOT ALLOWABLE.\n")
    expect text.contains(
      "No balance was found under the given load.\n\nUnder the highest allowable"
    )
    expect not text.contains("Under the given load")
  })
}

test "a wall with no balance at all has no allowable load" with scenarios {
  with_tool(() => {
    var hinged = canal()
    hinged.piles.truncate(2)
    expect run_command("-", input: json.encode(hinged)) == prints("one_row.txt", exit_code: 1)
  })
}

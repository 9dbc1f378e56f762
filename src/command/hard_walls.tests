// Walls that once misled the solver, whose piles lift off or whose overloads come and go.
import server/scenarios
import ../main { prints, run_on, run_parked, with_tool }
import ../samples { canal, permanent, truck }
import ../soil { Layer }
import ../spring { Curve }
import ../strip { Strip }
import ../wall { Load, Pile, Wall }

// Three sound piles stand on the example's sand, with no shaft friction. The earth pressure lifts
// B and C off their tips, and the truck sets them down again.
fn end_bearing(truck_kn: F64) -> Wall {
  var described = Wall { ..canal(), name: "end-bearing piles" }
  described.layers.remove(0)
  described.layers[0].top_m = -1
  for edit layer in described.layers { layer.shaft.limit_kpa = 0.0 }

  a = Pile {
    name: "A",
    x_m: 0.0,
    head_m: -1,
    ground_m: -2,
    tip_m: -13,
    diameter_mm: 200.0,
    sound: true,
  }

  described.piles = [
    a,
    Pile { ..a, name: "B", x_m: -1.0 },
    Pile { ..a, name: "C", x_m: -2.0, joint: :fixed },
  ]
  described.loads = [permanent(-0.5, 30.0, 10.0), truck(-1.5, truck_kn)]
  described
}

test "a wall on end-bearing piles keeps its balance as a lifted pile comes down" with scenarios {
  with_tool(() => {
    expect run_on(end_bearing(100.0)) == prints("end_bearing.txt")
  })
}

test "a wall can lose a pile that leaves it on end-bearing piles" with scenarios {
  with_tool(() => {
    var described = end_bearing(100.0)
    described.piles.push(Pile { ..described.piles[0], name: "D", x_m: -0.5, sound: false })
    expect run_on(described) == prints("end_bearing_with_decayed_pile.txt")
  })
}

test "the wall on end-bearing piles carries every truck up to 198 kN" with scenarios {
  with_tool(() => {
    truck_kn = each(30, 50, 60, 110, 120, 160, 190, 198, 199)
    expect run_on(end_bearing(F64(truck_kn))).exit_code == Int(truck_kn > 198)
  })
}

test "a truck may park anywhere between end-bearing piles" with scenarios {
  with_tool(() => {
    strip = Strip { vehicle: "truck", from_m: -1.8, to_m: -0.6, step_m: 0.1 }
    run = run_parked(end_bearing(100.0), strip)
    expect run.exit_code == 0 and run.stdout.ends_with("It may park from -1.800 to -0.600 m.\n")
  })
}

fn in_clay(name: Str, piles: List<Pile>, loads: List<Load>) -> Wall {
  clay = Layer {
    name: "clay",
    top_m: 0,
    bottom_m: -15,
    lateral: Curve { stiffness_kn_m3: 2000.0, limit_kpa: 200.0 },
    shaft: Curve { stiffness_kn_m3: 20000.0, limit_kpa: 15.0 },
    tip: Curve { stiffness_kn_m3: 15000.0, limit_kpa: 300.0 },
  }

  Wall { ..canal(), name, layers: [clay], piles, loads }
}

// The truck bends B more and more, until A begins to sink and the cap's tilt relieves it.
fn three_piles(truck_kn: F64) -> Wall {
  a = Pile { name: "A", x_m: 0.0, head_m: -1, ground_m: -1.5, tip_m: -10, diameter_mm: 220.0 }
  b = Pile { ..a, name: "B", x_m: -1.0, diameter_mm: 180.0, joint: :fixed }
  weight = permanent(-1.0, 30.0, 5.0)
  var described = in_clay(
    "three piles",
    [a, b, Pile { ..a, name: "C", x_m: -2.0 }],
    [weight, truck(-0.5, truck_kn, truck_kn / 10.0)],
  )
  described.timber.bending_mpa = 14.0
  described.timber.compression_mpa = 10.0
  described
}

test "a wall isn't allowable for a truck if a lighter one brings it down" with scenarios {
  with_tool(() => {
    expect run_on(three_piles(131.0)) == prints("lighter_truck_breaks_pile.txt", exit_code: 1)
  })
}

test "a wall can't lose a pile if a lighter truck then brings it down" with scenarios {
  with_tool(() => {
    var described = three_piles(131.0)
    d = Pile { ..described.piles[0], name: "D", x_m: -0.5 }
    described.piles = described.piles.map(pile => Pile { ..pile, sound: true }) + [d]
    expect run_on(described) == prints("lighter_truck_after_loss.txt")
  })
}

test "a wall isn't allowable for a truck if a lighter one pulls a joint apart" with scenarios {
  with_tool(() => {
    a = Pile { name: "A", x_m: 0.0, head_m: -1, ground_m: -2, tip_m: -10, diameter_mm: 180.0 }
    piles: List<Pile> = [
      a,
      Pile { ..a, name: "B", x_m: -1.0, slant_degrees: 15.0, joint_tension_kn: 17.0 },
      Pile { ..a, name: "C", x_m: -2.0, diameter_mm: 220.0, slant_degrees: 20.0 },
      Pile { ..a, name: "D", x_m: -3.0, diameter_mm: 280.0, slant_degrees: 8.0, joint: :fixed },
    ]
    weight = permanent(-1.5, 30.0, 2.0)
    described = in_clay("four piles", piles, [weight, truck(-3.0, 140.0, 14.0)])
    expect run_on(described) == prints("lighter_truck_pulls_joint.txt", exit_code: 1)
  })
}

test "a lighter truck counts even if it's less than a thousandth of the given one" with scenarios {
  with_tool(() => {
    expect run_on(three_piles(131000.0)).stdout.contains(
      "Highest allowable load: permanent + 0.000 x traffic.\n"
        + "At permanent + 0.001 x traffic, pile B fails by bending.\n"
    )
  })
}

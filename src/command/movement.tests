// Where the limit on movement holds.
import json
import server/scenarios
import ../main { prints, run_on, run_parked, with_tool }
import ../samples { firm_soil, front_rows_gone, one_truck, permanent, pile_at, truck, wall_on }
import ../strip { Strip }
import ../wall { Load }

test "a wall isn't allowable if it moves too far under a weight beyond its piles" with scenarios {
  with_tool(() => {
    expect run_on(front_rows_gone(25.0)) == prints("weight_beyond_piles.txt", exit_code: 1)
  })
}

test "the movement under a weight is in the JSON, and counts in the losses and at each spot"
    with scenarios {
  with_tool(() => {
    cap = json.parse(run_on(front_rows_gone(50.0), "--json").stdout).at("given").at("cap")
    expect cap.at("largest_mm").float().is_near(36.8, 0.05)

    strip = Strip { vehicle: "truck", from_m: -2.6, to_m: -2.6 }
    expect run_parked(front_rows_gone(25.0), strip).stdout
      .contains("\n-2.600  no         0.689 x permanent")

    // With B2 the wall holds. Without it, B2's head moves 32 mm, and the masonry 41 mm.
    var described = front_rows_gone(35.0)
    for edit pile in described.piles { pile.sound = true }
    described.piles.push(one_truck().piles[3])
    run = run_on(described)
    expect run.exit_code == 0
    expect run.stdout.contains("It can't lose B2.\n")
      and run.stdout.ends_with("moves more than 35 mm.\n")
  })
}

test "only a permanent weight beyond the outermost heads counts, on either side" with scenarios {
  with_tool(() => {
    side = each(-1.0, 1.0)
    weight = permanent(3.0 * side, 1.0)
    (load, place) = each(
      (weight, "under a weight"),
      (Load { ..weight, x_m: 1.001 * side }, "under a weight"),
      (Load { ..weight, x_m: side }, "at a pile head"),
      (Load { ..weight, x_m: -1.5 * side }, "at a pile head"),
      (truck(3.0 * side, 1.0), "at a pile head"),
      (Load { ..weight, down_kn: 0.0, toward_canal_kn: 1.0 }, "at a pile head"),
      (Load { ..weight, down_kn: -1.0 }, "at a pile head"),
    )

    piles = [pile_at(-1.0), pile_at(1.0)]
    text = run_on(wall_on(firm_soil(), piles, [load, truck(0.8 * side, 100.0)])).stdout
    expect text.contains("\nIts largest movement {place} is ")
  })
}

test "a cap that sinks without tilting moves most at a pile head" with scenarios {
  with_tool(() => {
    weights = [-3.3, 3.3].map(x_m => permanent(x_m, 7.0))
    piles = [pile_at(-0.7), pile_at(0.7)]
    text = run_on(wall_on(firm_soil(), piles, weights[..] + [truck(0.0, 100.0)])).stdout
    expect text.contains("\nIts largest movement at a pile head is ")
  })
}

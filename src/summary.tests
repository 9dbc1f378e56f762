// The numbers that are reported, for whole walls, against statics and against a second model.
import random
import ./frame_model { FrameResult }
import ./soil { Level }
import ./wall { Load, Pile, Wall }

const canal: [u8] = embed "../examples/canal.json"

fn summary_of(described: Wall) -> Summary {
  piles = Group(described)
  summarize(piles, assessment.assess(piles))
}

fn between(edit rng: random.Rng, low: F64, high: F64) -> F64 { low + (high - low) * rng.float() }

fn decimeters(count: Int) -> Level { soil.Meters.units(count * 100) }

// Three or four piles of every kind, in the example's peat and clay.
fn random_wall(seed: u32) -> Wall {
  var rng = random.new(seed), described = wall.parse(canal)
  described.piles.clear()
  for row in 0..3 + rng.below(2) {
    described.piles.push(Pile {
      name: "P{row}",
      x_m: between(edit rng, -0.3, 0.3) - F64(row),
      head_m: decimeters(-5 - rng.below(5)),
      ground_m: decimeters(-10 - rng.below(15)),
      tip_m: decimeters(-70 - rng.below(20)),
      diameter_mm: between(edit rng, 150.0, 260.0),
      tip_diameter_mm: if rng.chance(0.5) { 140.0 } else { none },
      slant_degrees: if rng.chance(0.5) { between(edit rng, -20.0, 20.0) } else { 0.0 },
      joint: if rng.chance(0.5) { :pinned } else { :fixed },
      lateral_factor: between(edit rng, 0.4, 1.0),
    })
  }

  described.loads = wall.LoadKind.all.map(kind => Load {
    name: "load",
    kind,
    x_m: between(edit rng, -1.6, -0.6),
    level_m: decimeters(rng.below(10)),
    down_kn: between(edit rng, 5.0, 20.0),
    toward_canal_kn: between(edit rng, -1.0, 3.0),
    moment_knm: between(edit rng, -3.0, 3.0),
  })

  described
}

fn expect_close(value: F64, expected: F64, percent: F64, slack: F64) {
  expect value.is_near(expected, expected.abs() * percent / 100.0 + slack)
}

fn expect_same_state(state: State, model: FrameResult) {
  expect_close(state.cap.toward_canal_mm, model.toward_canal_mm, 1.0, 0.01)
  expect_close(state.cap.down_mm, model.down_mm, 1.0, 0.01)
  expect_close(state.cap.tilt_mrad, model.tilt_mrad, 1.0, 0.01)
  expect_close(state.cap.largest_mm, model.largest_mm, 1.0, 0.01)
  standing = state.piles.filter_map(pile => pile.forces)
  expect standing.size == model.piles.size
  for at, carried in standing {
    expected = model.piles[at]
    expect_close(carried.axial_kn, expected.compression, 1.0, 0.01)
    expect_close(carried.shear_kn, expected.shear, 1.0, 0.01)
    expect_close(carried.head_moment_knm, expected.head_moment, 1.0, 0.01)
    expect_close(carried.peak_moment_knm, expected.peak_moment, 2.0, 0.01)
    expect_close(carried.usage, expected.usage(), 2.0, 0.001)
    expect expected.usages.get(carried.nearest_failure.name) is some(usage)
      and usage >= 0.98 * expected.usage()
  }
}

fn expect_same_as_model(described: Wall) {
  found = summary_of(described)
  state = found.given else panic("the wall stands under these loads")
  expect_same_state(state, frame_model.solve(described, found.center.x_m, found.center.level_m))
}

test "the example matches the frame model" { expect_same_as_model(wall.parse(canal)) }

test "random walls match the frame model" { expect_same_as_model(random_wall(u32(each(0..30)))) }

// Adds up forces, and moments about the origin, from the file's numbers and the report's alone.
fn expect_balance(described: Wall, state: State) {
  var out = 0.0, down = 0.0, moment = 0.0
  for load in described.loads {
    factor = if load.kind is :traffic { state.load.traffic } else { state.load.permanent }
    out += factor * load.toward_canal_kn
    down += factor * load.down_kn
    moment += factor * (
      load.moment_knm + load.down_kn * load.x_m + load.toward_canal_kn * soil.meters(load.level_m)
    )
  }

  for at, pile in described.piles {
    carried = state.piles[at].forces else continue
    slant = pile.slant_degrees.to_radians()
    pile_out = carried.axial_kn * slant.sin() + carried.shear_kn * slant.cos()
    pile_down = carried.axial_kn * slant.cos() - carried.shear_kn * slant.sin()
    out -= pile_out
    down -= pile_down
    moment -= carried.head_moment_knm + pile_down * pile.x_m + pile_out * soil.meters(pile.head_m)
  }

  expect out.abs() + down.abs() + moment.abs() < 0.01
}

test "every reported state balances, and holds no pile that has failed" (seed: u32) {
  described = random_wall(seed)
  found = summary_of(described)
  for state in [found.given, found.highest_allowable] {
    if state is some(reported) { expect_balance(described, reported) }
  }

  var failed = List<Text>()
  for failure in found.failures {
    expect not failed.has(failure.pile)
    if failure.before is some(state) {
      expect_balance(described, state)
      expect state.piles.all(pile => (pile.forces is none) == failed.has(pile.name))
    }

    failed.push(failure.pile)
  }

  // The wall's three climbs tell one story.
  highest = found.highest_allowable?.load.traffic else 0.0
  expect found.allowable == (highest >= 1.0)
  if found.failures.first() is some(first) { expect highest < first.load.traffic or highest == 0.0 }
}

test "a wall and its mirror image fail alike" (seed: u32) {
  described = random_wall(seed)
  var mirrored = copy described
  for edit pile in mirrored.piles {
    pile.x_m = -pile.x_m
    pile.slant_degrees = -pile.slant_degrees
  }

  for edit load in mirrored.loads {
    load.x_m = -load.x_m
    load.toward_canal_kn = -load.toward_canal_kn
    load.moment_knm = -load.moment_knm
  }

  original = summary_of(described)
  mirror = summary_of(mirrored)
  expect original.limit == mirror.limit and original.no_balance_at == mirror.no_balance_at
  expect original.failures.map(failure => failure.pile)
    == mirror.failures.map(failure => failure.pile)
}

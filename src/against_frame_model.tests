// The results for whole walls, compared with the separately written frame model.
import ./drawn_walls {
  as_one_vehicle, busy_wall, choices_of_piles, lifting_wall, narrow_wall, overhanging_wall,
  random_wall, rotten_wall, vehicle_choices, wide_wall,
}
import ./frame_model { FrameResult }
import ./group { Group }
import ./loads { Factors }
import ./samples { canal }
import ./soil
import ./strength { Mode }
import ./summary { State, summary_of }
import ./wall { Wall }

fn expect_close(value: F64, expected: F64, percent: F64, slack: F64) {
  expect value.is_near(expected, expected.abs() * percent / 100.0 + slack)
}

fn expect_same_state(state: State, model: FrameResult) {
  expect_close(state.cap.toward_canal_mm, model.toward_canal_mm, 1.0, 0.01)
  expect_close(state.cap.down_mm, model.down_mm, 1.0, 0.01)
  expect_close(state.cap.tilt_mrad, model.tilt_mrad, 1.0, 0.01)
  expect_close(state.cap.largest_mm, model.largest_mm, 1.0, 0.01)
  standing = state.piles.filter_map(pile => pile.forces)
  expect standing.size == model.piles.size
  for at, carried in standing {
    expected = model.piles[at]
    expect_close(carried.axial_kn, expected.compression, 1.0, 0.01)
    expect_close(carried.shear_kn, expected.shear, 1.0, 0.01)
    expect_close(carried.head_moment_knm, expected.head_moment, 1.0, 0.01)
    expect_close(carried.peak_moment_knm, expected.peak_moment, 2.0, 0.01)
    expect_close(carried.usage, expected.usage(), 2.0, 0.001)
    expect expected.usages.get(carried.nearest_failure.name) is some(usage)
      and usage >= 0.98 * expected.usage()
  }
}

fn expect_same_as_model(described: Wall) {
  found = summary_of(described)
  state = found.given else panic("the wall stands under these loads")
  model = frame_model.solve(described, found.center.x_m, found.center.level_m)
  expect_same_state(state, model else panic("the model stands too"))
}

test "the example matches the frame model" { expect_same_as_model(canal()) }

test "random walls match the frame model" { expect_same_as_model(random_wall(u32(each(0..30)))) }

test "narrow walls match the frame model" { expect_same_as_model(narrow_wall(u32(each(0..30)))) }

// Solves the frame model without the piles that are gone, under `scale` times this load.
fn model_without(described: Wall, gone: [Text], at: Factors, scale: F64 = 1.0) -> FrameResult? {
  var changed = copy described
  changed.piles.retain(pile => not gone.has(pile.name))
  for edit load in changed.loads {
    factor = scale * if load.kind is :traffic { at.traffic } else { at.permanent }
    load.down_kn *= factor
    load.toward_canal_kn *= factor
    load.moment_knm *= factor
  }

  center = Group(described).center
  frame_model.solve(changed, center.x, center.level)
}

fn is_sound(model: FrameResult?, max_movement_mm: F64) -> Bool {
  model is some(solved)
    and solved.largest_mm <= max_movement_mm
    and solved.piles.all(pile => pile.usage() <= 1.0)
}

const given_load = Factors { permanent: 1.0, traffic: 1.0 }

// The load one step above the last balance before this failure, on the way to the one listed.
fn next_load(held: Factors, listed: Factors) -> Factors {
  part = 0.001 / (listed.permanent - held.permanent + listed.traffic - held.traffic)
  Factors {
    permanent: held.permanent + part * (listed.permanent - held.permanent),
    traffic: held.traffic + part * (listed.traffic - held.traffic),
  }
}

test "each pile fails in the frame model too, in the same mode and within 2% of the load" {
  set_time_limit(120s)
  var modes = List<Mode>()
  rotten = [0, 1, 2, 4, 6, 18].map(seed => rotten_wall(u32(seed)))
  for described in rotten + [0, 1, 2].map(seed => lifting_wall(u32(seed))) {
    var gone = List<Text>()
    for failure in summary_of(described).failures {
      held = failure.before else panic("the wall holds some load")
      expect is_sound(model_without(described, gone, held.load, 0.98), F64.infinity())

      above = model_without(described, gone, next_load(held.load, failure.load), 1.02)
        else panic("it balances")
      standing = described.piles.filter(pile => not gone.has(pile.name))
      at = standing.find_where(pile => pile.name == failure.pile) else panic("the pile stands")
      expect above.piles[at].usages.get(failure.mode.name) is some(usage) and usage > 1.0
      gone.push(failure.pile)
      modes.push(failure.mode)
    }
  }

  expect Mode.all.all(mode => modes.has(mode))
}

test "a pile is listed at a load that it can't carry, and so is the wall's end" {
  set_time_limit(120s)
  described = overhanging_wall(u32(each(0..12)))
  found = summary_of(described)
  var gone = List<Text>()
  for failure in found.failures {
    if model_without(described, gone, failure.load, 1.02) is some(model) {
      standing = described.piles.filter(pile => not gone.has(pile.name))
      at = standing.find_where(pile => pile.name == failure.pile) else panic("the pile stands")
      expect model.piles[at].usage() > 1.0
    }

    gone.push(failure.pile)
  }

  end = found.no_balance_at else panic("the wall falls")
  expect not is_sound(model_without(described, gone, end, 1.02), F64.infinity())
}

test "a wall that has lost piles under the given load matches the frame model" {
  var described = canal()
  for at in [0, 3] { described.piles[at].diameter_mm = 20.0 }
  state = summary_of(described).given else panic("the other piles hold")
  expect state.piles.filter(pile => pile.forces is none).map(pile => pile.name) == ["A1", "B2"]
  model = model_without(described, ["A1", "B2"], given_load) else panic("the model stands too")
  expect_same_state(state, model)
}

test "the frame model finds the same highest allowable load, to 2%" {
  described = Wall { ..rotten_wall(u32(each(0..6))), max_movement_mm: each(10.0, 50.0) }
  highest = summary_of(described).highest_allowable else panic("the wall holds some load")
  expect is_sound(model_without(described, [], highest.load, 0.98), described.max_movement_mm)
  expect not is_sound(model_without(described, [], highest.load, 1.02), described.max_movement_mm)
}

test "no weight beyond the piles moves too far in the frame model, under an allowable load" (
  seed: u32,
) {
  described = wide_wall(seed)
  highest = summary_of(described, 0).highest_allowable else return
  model = model_without(described, [], highest.load) else panic("the model stands too")
  expect model.largest_mm <= 1.01 * described.max_movement_mm
  expect_close(highest.cap.largest_mm, model.largest_mm, 1.0, 0.01)
}

test "the frame model can lose any choice of as many piles, and not the choice that's named" {
  set_time_limit(120s)
  described = each(canal(), rotten_wall(2), rotten_wall(4), rotten_wall(11))
  counted = summary_of(described).losses else panic("the wall is allowable")
  for gone in choices_of_piles(described).filter(choice => choice.size <= counted.can_lose) {
    expect is_sound(model_without(described, gone, given_load), described.max_movement_mm)
  }

  fatal = counted.fatal else panic("the wall can't lose every decayed pile")
  expect fatal.piles.size == counted.can_lose + 1
  expect not is_sound(model_without(described, fatal.piles, given_load), described.max_movement_mm)
}

// The limit on movement also holds at the heads of the piles that are gone.
fn model_carries(described: Wall, gone: [Text]) -> Bool {
  model = model_without(described, gone, given_load) else return false
  center = Group(described).center
  is_sound(model, described.max_movement_mm) and described.piles.all(pile => {
    out_mm = model.toward_canal_mm + model.tilt_mrad * (soil.meters(pile.head_m) - center.level)
    down_mm = model.down_mm + model.tilt_mrad * (pile.x_m - center.x)
    out_mm.hypot(down_mm) <= described.max_movement_mm
  })
}

test "the frame model can lose as many piles under any vehicles, and not under those named" {
  set_time_limit(120s)
  described = busy_wall(each(0, 2, 4))
  counted = summary_of(described).losses else panic("the wall is allowable")
  for gone in choices_of_piles(described).filter(choice => choice.size <= counted.can_lose) {
    for chosen in vehicle_choices {
      expect model_carries(as_one_vehicle(described, chosen), gone)
    }
  }

  fatal = counted.fatal else panic("the wall can't lose every decayed pile")
  expect not model_carries(as_one_vehicle(described, fatal.vehicles), fatal.piles)
}

test "no load up to the highest allowable one pulls a joint too hard in the frame model" (
  seed: u32,
) {
  described = lifting_wall(seed)
  highest = summary_of(described, 0).highest_allowable else return
  for tenths in 0..=10 {
    load = Factors { ..highest.load, traffic: highest.load.traffic * F64(tenths) / 10.0 }
    model = model_without(described, [], load, 1.0) else panic("the model stands too")
    for at, pile in described.piles {
      limit = pile.joint_tension_kn else panic("each joint has a limit")
      expect -model.piles[at].compression <= 1.01 * limit + 0.01
    }
  }
}

// The report that a person reads.
import printf
import unicode { Align }
import ./joints
import ./loads { Factors }
import ./strip { Spot }
import ./summary { Forces, Limit, Parking, SpotResult, State, Summary }
import ./wall { BedShift }

pub fn render(found: Summary) -> Text {
  title = "{printable(found.wall)}\n{moved_bed(found.bed_m)}"
  var sections: List<Text> = [
    title,
    verdict(found),
    forces(found),
    failure_order(found),
    losses(found),
  ]
  if found.parking is some(strip) { sections.push(parking(strip)) }
  sections.join("\n")
}

fn printable(name: Str) -> Text { printf.replace_control_chars(name) }

fn together(names: [Text]) -> Text { printable(names.join(" + ")) }

fn names_traffic(found: Summary) -> Bool { found.has_several_vehicles or found.parking is not none }

fn describe_traffic(found: Summary, vehicles: [Text], spot_m: Spot?) -> Text {
  spot = spot_m else return together(vehicles)
  together(vehicles.map(name => if name == found.parking?.vehicle {
    "{name} at {spot} m"
  } else {
    name
  }))
}

// Adding zero turns -0 into 0.
fn fixed(value: F64, places: Int) -> Text { (value.round_to(places) + 0.0).to_fixed(places) }

fn describe_load(load: Factors) -> Text {
  if load.permanent < 1.0 { return "{fixed(load.permanent, 3)} x permanent, no traffic" }
  "permanent + {fixed(load.traffic, 3)} x traffic"
}

fn moved_bed(bed: BedShift) -> Text {
  if bed == 0 { return "" }
  direction = if bed < 0 { "lower" } else { "higher" }
  "The canal bed is {bed.abs()} m {direction} than in the file.\n"
}

fn verdict(found: Summary) -> Text {
  headline = if found.allowable { "ALLOWABLE" } else { "NOT ALLOWABLE" }
  highest = found.highest_allowable.map(state => describe_load(state.load)) else "none"
  beyond = found.limit.map(limit => describe_limit(limit, found.max_movement_mm))
    else "No higher load was tried."
  governing = if names_traffic(found) {
    "Governing traffic: {describe_traffic(found, found.vehicles, found.spot_m)}.\n"
  } else {
    ""
  }

  "The given load is {headline}.\nHighest allowable load: {highest}.\n{beyond}\n{governing}"
    + joints_line("These results rest on unchecked joints in tension", found.unchecked_joints)
}

fn describe_limit(limit: Limit, max_movement_mm: F64) -> Text {
  cause = match limit.cause {
    :no_balance => "the solution doesn't converge to a stable balance"
    :pile_fails(failure) => "pile {printable(failure.pile)} fails by {failure.mode.words}"
    :moves_too_far => "the cap moves more than {max_movement_mm} mm"
  }

  "At {describe_load(limit.load)}, {cause}."
}

fn forces(found: Summary) -> Text {
  if found.given is some(state) { return "Under the given load\n{describe_state(state)}" }

  warning = "No balance was found under the given load.\n"
  state = found.highest_allowable else return warning
  "{warning}\nUnder the highest allowable load\n{describe_state(state)}"
}

fn describe_state(state: State) -> Text {
  cap = state.cap
  var rows: List<List<Text>> = [
    [
      "Pile", "Axial kN", "Shear kN", "Head kNm", "Peak kNm", "Peak at m", "Usage",
      "Nearest failure",
    ],
  ]
  for pile in state.piles {
    cells: List<Text> = pile.forces.map(carried => force_cells(carried))
      else ["0.0", "0.0", "0.00", "0.00", "", "", "has failed"]
    rows.push([printable(pile.name)] + cells)
  }

  alignments: List<Align> = [:left, :right, :right, :right, :right, :right, :right]
  place = if cap.is_under_weight { "under a weight" } else { "at a pile head" }
  "The cap moves {fixed(cap.toward_canal_mm, 1)} mm toward the canal and {fixed(cap.down_mm, 1)} mm "
    + "down, and tilts {fixed(cap.tilt_mrad, 2)} mrad.\n"
    + "Its largest movement {place} is {fixed(cap.largest_mm, 1)} mm.\n"
    + unicode.format_table(rows, alignments)
    + joints_line("Joints in tension that weren't checked", state.unchecked_pulls)
}

fn joints_line(words: Str, names: [Text]) -> Text {
  if names.is_empty() { "" } else { "{words}: {printable(names.join(", "))}.\n" }
}

fn force_cells(carried: Forces) -> List<Text> {
  [
    fixed(carried.axial_kn, joints.axial_places),
    fixed(carried.shear_kn, 1),
    fixed(carried.head_moment_knm, 2),
    fixed(carried.peak_moment_knm, 2),
    if carried.peak_moment_knm < 0.005 { "" } else { fixed(carried.peak_level_m, 2) },
    "{fixed(carried.usage * 100.0, 0)}%",
    carried.nearest_failure.words,
  ]
}

fn failure_order(found: Summary) -> Text {
  var text = "Order of failure as the load rises\n"
  var rows: List<List<Text>> = [["", "Pile", "Fails by", "At"]]
  for index, failure in found.failures {
    follows = index > 0 and found.failures[index - 1].load == failure.load
    load = if follows { "the same load" } else { describe_load(failure.load) }
    rows.push(["{index + 1}", failure.pile, failure.mode.words, load])
  }

  if found.failures.is_empty() {
    text.add("No pile fails while the wall has a balance.\n")
  } else {
    text.add(unicode.format_table(rows, [:right]))
  }

  load = found.no_balance_at else return text + "The wall still stands at the highest load tried.\n"
  text + "The wall has no balance at {describe_load(load)}.\n"
}

fn losses(found: Summary) -> Text {
  heading = "Loss of decayed piles under the given load\n"
  counted =
    found.losses else return heading + "The wall has no reserve, since the load isn't allowable.\n"
  if counted.decayed == 0 { return heading + "No pile is decayed.\n" }

  decayed = counted.decayed.with_noun("decayed pile", "decayed piles")
  var text = heading
    + if counted.can_lose > 0 {
      "The wall can lose any {counted.can_lose} of its {decayed}.\n"
    } else {
      "The wall can't be relied on to lose even 1 of its {decayed}.\n"
    }

  if counted.fatal is some(fatal) {
    under = if names_traffic(found) {
      " under {describe_traffic(found, fatal.vehicles, fatal.spot_m)}"
    } else {
      ""
    }

    text.add("It can't lose {together(fatal.piles)}{under}.\n")
    text.add("{describe_limit(fatal.limit, found.max_movement_mm)}\n")
  }

  if not counted.is_exact {
    text.add("It may be able to lose more. To find out, raise --trials.\n")
  }

  text
}

fn parking(strip: Parking) -> Text {
  header: List<Text> = ["Spot m", "Allowable", "Highest allowable load", "Can lose"]
  place = strip.may_park.map(stretch => "from {stretch.from_m} to {stretch.to_m} m")
    else "nowhere in this strip"
  reserve = if strip.spare_piles > 0 {
    " with {strip.spare_piles.with_noun("pile", "piles")} to spare"
  } else {
    ""
  }

  "Parking of {printable(strip.vehicle)}\n"
    + unicode.format_table([header] + strip.spots.map(spot_cells), [:right])
    + "It may park {place}{reserve}.\n"
}

fn spot_cells(row: SpotResult) -> List<Text> {
  more = if row.is_exact == false { " or more" } else { "" }
  [
    "{row.spot_m}",
    if row.allowable { "yes" } else { "no" },
    row.highest_load.map(describe_load) else "none",
    row.can_lose.map(count => "{count}{more}") else "-",
  ]
}

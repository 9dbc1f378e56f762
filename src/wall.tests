import ./samples { canal, canal_file, firm_soil, permanent, truck, vehicle, wall_on }

test "a pile is upright, pinned and decayed unless the file says otherwise" {
  pile = canal().piles[2]
  expect pile.slant_degrees == 0.0 and pile.joint is :pinned and not pile.sound
}

test "a wall needs a pile" {
  expect parse(json.encode(Wall { ..canal(), piles: [] })) fails Problem.no_piles
}

test "a pile whose head is underground needs no soil above its head" {
  var wall = canal()
  wall.piles[0].ground_m = 2
  expect parse(json.encode(wall)).piles[0].buried_top() == -1
}

// Changes one byte of a valid file, or cuts the file there.
test "a damaged file is read or refused, without a panic" (position: u16, new_byte: u8?) {
  var source = copy canal_file
  index = Int(position) % source.size
  if new_byte is some(byte) { source[index] = byte } else { source.truncate(index) }
  _ = parse(source) catch _ { return }
}

fn under_loads(loads: [Load]) -> Wall { wall_on(firm_soil(), [], loads) }

test "parking moves a vehicle by its load nearest the canal, and changes nothing else" {
  weight = Load { ..permanent(0.5, 50.0), name: "truck" }
  skip = vehicle("skip", 0.7, 30.0)
  rear = Load { ..truck(-2.0, 10.0, 3.0), level_m: 1, moment_knm: 4.0 }
  expect under_loads([weight, rear, skip, truck(-0.6, 0.0)]).parked_at("truck", -1.2)
    == under_loads([weight, Load { ..rear, x_m: -2.6 }, skip, truck(-1.2, 0.0)])
}

test "a load may be parked on the very end of its range, and no further" {
  described = under_loads([truck(998.3, 1.0), truck(999.7, 1.0)])
  expect described.parked_at("truck", -998.6).loads[0].x_m == -1000.0
  expect described.parked_at("truck", -998.601) fails Problem.parked_out_of_range(_)
}

// The example's wall, as a file that has these levels of ground in place of its own.
fn canal_with_ground(levels: List<Level>) -> Wall {
  var wall = canal()
  for at, level in levels { wall.piles[at].ground_m = level }
  wall
}

test "moving the bed changes every pile's ground, and nothing else" {
  expect parse(canal_file, -0.5)
    == canal_with_ground([-2.9, -2.9, -2.5, -2.5, -2.1, -2.1, -1.7, -1.7])
  expect parse(canal_file, 0.3)
    == canal_with_ground([-2.1, -2.1, -1.7, -1.7, -1.3, -1.3, -0.9, -0.9])
  expect parse(canal_file, 0) == json.decode_strict<Wall>(canal_file)
}

test "a bed that rises above the heads needs no soil there" {
  expect parse(canal_file, 20).piles.all(pile => pile.buried_top() == -1)
}

test "the bed has to stay above every tip, and the first pile that it doesn't is named" {
  var wall = canal()
  wall.piles[3].tip_m = -6
  wall.piles[5].tip_m = -5.7
  wall.piles[6].tip_m = -5.2
  file = json.encode(wall)
  expect parse(file, -3.999).piles[3].ground_m == -5.999
  expect parse(file, each(-4, -4.5)) fails Problem.bed_at_tip("B2")
  expect parse(file, -20) fails Problem.bed_at_tip("A1")
}

test "the bed may take the ground to the very end of its range, and no further" {
  file = json.encode(canal_with_ground([-2.4, 990]))
  expect parse(file, 10).piles[1].ground_m == 1000
  expect parse(file, 10.001) fails Problem.bed_out_of_range("A2")
}

test "a bed below the range of levels still names the first pile whose tip it reaches" {
  var wall = canal()
  wall.layers[2].bottom_m = -1000
  wall.piles[1].tip_m = -1000
  wall.piles[1].ground_m = -999
  expect parse(json.encode(wall), -2) fails Problem.bed_at_tip("A2")
  expect parse(json.encode(wall), -11) fails Problem.bed_at_tip("A1")
}

test "a raised bed is refused if it buries a pile where there's no layer" {
  var wall = canal()
  wall.layers[0].top_m = -1.1
  expect parse(json.encode(wall), 0.1).piles[6].buried_top() == -1.1
  expect parse(json.encode(wall), 0.101) fails Problem.with_moved_bed(:gap("D1", -1.099))
}

test "a raised bed is refused if it buries a pile where layers overlap" {
  var wall = canal()
  wall.layers.push(Layer { ..wall.layers[0], name: "silt", top_m: 0, bottom_m: -1.1 })
  expect parse(json.encode(wall), 0.1).piles[6].buried_top() == -1.1
  expect parse(json.encode(wall), 0.101) fails Problem.with_moved_bed(:overlap("D1", -1.099, [
    "peat", "silt",
  ]))
}

test "layers need to reach only as high as a lowered bed" {
  var wall = canal()
  wall.layers[0].top_m = -1.5
  expect parse(json.encode(wall), -0.3).piles[6].buried_top() == -1.5
  expect parse(json.encode(wall), -0.299) fails Problem.with_moved_bed(:gap("D1", -1.499))
  expect parse(json.encode(wall)) fails Problem.gap("D1", -1.2)
}

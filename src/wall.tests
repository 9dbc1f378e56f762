import ./samples { firm_soil, truck, vehicle, wall_on }

const canal: [u8] = embed "../examples/canal.json"

test "a pile is upright, pinned and decayed unless the file says otherwise" {
  pile = parse(canal).piles[2]
  expect pile.slant_degrees == 0.0 and pile.joint is :pinned and not pile.sound
}

test "a wall needs a pile" {
  expect parse(json.encode(Wall { ..parse(canal), piles: [] })) fails Problem.no_piles
}

test "a pile whose head is underground needs no soil above its head" {
  var wall = parse(canal)
  wall.piles[0].ground_m = 2
  expect parse(json.encode(wall)).piles[0].buried_top() == -1
}

// Changes one byte of a valid file, or cuts the file there.
test "a damaged file is read or refused, without a panic" (position: u16, new_byte: u8?) {
  var source = copy canal
  index = Int(position) % source.size
  if new_byte is some(byte) { source[index] = byte } else { source.truncate(index) }
  _ = parse(source) catch _ { return }
}

fn under_loads(loads: [Load]) -> Wall { wall_on(firm_soil(), [], loads) }

test "parking moves a vehicle by its load nearest the canal, and changes nothing else" {
  weight = Load { ..truck(0.5, 50.0), kind: :permanent }
  skip = vehicle("skip", 0.7, 30.0)
  rear = Load { ..truck(-2.0, 10.0, 3.0), level_m: 1, moment_knm: 4.0 }
  expect under_loads([weight, rear, skip, truck(-0.6, 0.0)]).parked_at("truck", -1.2)
    == under_loads([weight, Load { ..rear, x_m: -2.6 }, skip, truck(-1.2, 0.0)])
}

test "a load may be parked on the very end of its range, and no further" {
  described = under_loads([truck(998.3, 1.0), truck(999.7, 1.0)])
  expect described.parked_at("truck", -998.6).loads[0].x_m == -1000.0
  expect described.parked_at("truck", -998.601) fails Problem.parked_out_of_range(_)
}

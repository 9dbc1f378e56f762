const canal: [u8] = embed "../examples/canal.json"

test "a pile is upright, pinned and decayed unless the file says otherwise" {
  pile = parse(canal).piles[2]
  expect pile.slant_degrees == 0.0 and pile.joint is :pinned and not pile.sound
}

test "a wall needs a pile" {
  expect parse(json.encode(Wall { ..parse(canal), piles: [] })) fails Problem.no_piles
}

test "a pile whose head is underground needs no soil above its head" {
  var wall = parse(canal)
  wall.piles[0].ground_m = 2
  expect parse(json.encode(wall)).piles[0].buried_top() == -1
}

// Changes one byte of a valid file, or cuts the file there.
test "a damaged file is read or refused, without a panic" (position: u16, new_byte: u8?) {
  var source = copy canal
  index = Int(position) % source.size
  if new_byte is some(byte) { source[index] = byte } else { source.truncate(index) }
  _ = parse(source) catch _ { return }
}

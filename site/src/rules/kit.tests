expect Drum.all.size == 20
expect Drum.for_key("KeyZ") is none

test "each drum has a key of its own" {
  for drum in Drum.all { expect Drum.for_key(drum.code) == drum }
}

test "from left to right, the kit reads like the keyboard" {
  across = Drum.all.sorted_by(drum => drum.place.x)
  expect across.filter(drum => drum.place.y < 0).map(drum => drum.cap).join("") == "QWERTYUIOP"
  expect across.filter(drum => drum.place.y > 0).map(drum => drum.cap).join("") == "ASDFGHJKL;"
}

fn keys_covered(socket: Socket) -> Text {
  Drum.all.filter(drum => socket.covers(drum)).map(drum => drum.cap).join("")
}

expect keys_covered(:left_shoulder) == "WERSDFGHJ"
expect keys_covered(:right_shoulder) == "UIOFGHJKL"
expect keys_covered(:left_ribs) == "QWERASDFG"
expect keys_covered(:left_neck) == "WERTYU"
expect keys_covered(:left_waist) == "QWRASDFG"
expect keys_covered(:left_back) == "QWERTS"
expect keys_covered(:left_hip) == "RSDFGHJ"

test "every drum is within the span of some socket" (drum: Drum) {
  expect Socket.all.any(socket => socket.covers(drum))
}

test "the body is the same on both sides" {
  for pair in Socket.all.chunks(2) {
    (left, right) = (pair[0], pair[1])
    expect left.is_left() and not right.is_left()
    expect right.root == at(-left.root.x, left.root.y)
    expect right.center == at(-left.center.x, left.center.y)
  }
}

import ../rules/arm { Press }

test "a stick is on its drum as it sounds, bounces off, and goes home" (
  socket: Socket,
  drum: Drum,
) {
  arm = Arm { socket, last: Press { drum, time: 1000 } }
  target = Vector.from(drum.place)
  expect (Pose(arm, 1000).tip() - target).length() < 0.001
  expect (Pose(arm, 1200).tip() - target).length() > 20.0
  expect (Pose(arm, 2000).tip() - Pose.resting(socket).tip()).length() < 0.001
}

test "an arm's two bones are always as long as each other" (socket: Socket, drum: Drum, age: u8) {
  pose = Pose(Arm { socket, last: Press { drum, time: 0 } }, Millis(age) * 4)
  expect (pose.elbow() - pose.root).length().is_near((pose.hand - pose.elbow()).length(), 0.001)
}

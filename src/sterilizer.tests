test "the clean door is locked until a cycle has passed" {
  var machine = Sterilizer()
  expect machine.open(:clean) fails :not_passed
}

test "one door has to be closed before the other opens" {
  var machine = Sterilizer()
  machine.open(:dirty)
  expect machine.open(:clean) fails :other_door_open

  machine.close(:clean)
  expect machine.open_door == :dirty
  machine.close(:dirty)
  expect machine.open_door is none
}

const gowns = Load { label: "gowns", kind: :textiles, kg: 10 }

test "the clean door is locked until a cycle has passed" {
  var machine = Sterilizer()
  expect machine.open(:clean) fails :not_passed
}

test "one door has to be closed before the other opens" {
  var machine = Sterilizer()
  machine.open(:dirty)
  expect machine.open(:clean) fails :other_door_open

  machine.close(:clean)
  expect machine.open_door == :dirty
  machine.close(:dirty)
  expect machine.open_door is none
}

test "a load goes in and out through an open door, one at a time" {
  var machine = Sterilizer()
  expect machine.put_in(gowns) fails :doors_closed

  machine.open(:dirty)
  expect machine.take_out() fails :empty
  machine.put_in(gowns)
  expect machine.put_in(gowns) fails :occupied

  machine.close(:dirty)
  expect machine.take_out() fails :doors_closed
  machine.open(:dirty)
  expect machine.take_out() == gowns
  expect machine.load is none
}

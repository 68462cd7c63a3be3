fn Chamber.run_for(edit self, seconds: Int, valves: Valves, load: Load? = none) {
  for _ in 0..seconds { @run_one_second(valves, load) }
}

// Returns a chamber that has had this many pulses, and then twenty minutes of steam at 304.2 kPa,
// which is 134 °C if it's saturated.
fn steamed_after(pulses: Int, load: Load? = none) -> Chamber {
  var chamber = Chamber()
  for _ in 0..pulses {
    while chamber.pressure() > 10.0 { chamber.run_one_second(:pump, load) }
    while chamber.pressure() < 119.0 { chamber.run_one_second(:steam(120), load) }
  }

  chamber.run_for(1200, :steam(304.2), load)
  chamber
}

fn textiles(kg: loads.Kilograms) -> Load { Load { label: "linen", kind: :textiles, kg } }

test "the boiling point matches the steam tables" {
  (kpa, celsius) = each(
    (1.228, 10.0),
    (2.339, 20.0),
    (12.352, 50.0),
    (47.414, 80.0),
    (101.418, 100.0),
    (205.04, 121.0),
    (304.2, 134.0),
    (476.16, 150.0),
  )
  expect (boiling_point(kpa) - celsius).abs() < 0.02
}

test "a chamber at rest stays at the room's pressure and temperature" {
  var chamber = Chamber()
  chamber.run_for(3600, :vent, textiles(10))
  reading = chamber.read()
  expect reading.pressure == 101.3
  expect reading.coldest() == 20 and reading.hottest() == 20
}

test "air that's left in makes the chamber colder than its pressure suggests" {
  reading = steamed_after(0).read()
  expect reading.pressure == 304.2 and reading.saturation == 134

  // By Dalton's law the steam has 202.9 kPa, at which water boils at 120.7 °C.
  expect 120.6 <= reading.chamber <= 120.8
  expect reading.drain < reading.chamber
}

test "each pulse takes out most of the air that's left" {
  pulses = each(0..4)
  expect steamed_after(pulses + 1).air < steamed_after(pulses).air / 8.0
}

test "after four pulses, every probe reaches the saturation temperature" {
  reading = steamed_after(4, textiles(10)).read()
  expect reading.saturation - reading.coldest() < 0.1
}

test "densely packed textiles keep a pocket of air that the drain doesn't show" {
  reading = steamed_after(4, textiles(100)).read()
  expect reading.saturation - reading.drain < 0.5
  expect reading.saturation - reading.load > 2
}

test "cooling keeps the pressure up as the steam condenses" {
  var chamber = steamed_after(4)
  chamber.run_for(300, :cool(304.2))
  expect chamber.read().pressure > 300 and chamber.read().chamber < 40
}

test "venting returns to the room's pressure from either side" {
  var chamber = Chamber()
  chamber.run_for(120, each(Valves.pump, Valves.steam(300)))
  chamber.run_for(600, :vent)
  expect (chamber.read().pressure - gauges.atmosphere).abs() < 0.2
}

test "a leak raises a deep vacuum by about its rate" {
  var chamber = Chamber()
  chamber.run_for(600, :pump)
  chamber.set(:leak(2))
  chamber.run_for(60, :shut)
  expect chamber.read().pressure == 4.9
}

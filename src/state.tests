fn loaded() -> State {
  var state = State {}
  state.open(:dirty)
  state.put_in(Load { label: "tray", kind: :instruments, kg: 5 })
  state.close(:dirty)
  state
}

test "a record appears when its cycle ends, and stays after the load has gone" {
  var state = loaded()
  state.advance(7)
  expect state.record(each(0, 1)) fails :no_such_cycle
  expect state.start(:solid_134) == 1
  while state.machine.is_running() {
    expect state.record(1) fails :running
    state.advance(1)
  }

  record = state.record(1)
  expect record.outcome == :passed and record.failure is none
  expect record.started_at == 7 and record.seconds == state.clock - 7
  expect record.steps.map(step => step.phase.name).join(" ")
    == "steaming pumping ".repeat(3) + "steaming heating equalizing holding drying venting done"

  state.open(:clean)
  _ = state.take_out()
  state.advance(100)
  expect state.record(1) == record
}

test "a load that's run again has a record for each cycle" {
  var state = loaded()
  _ = state.start(:solid_134)
  state.abort()
  state.advance(3600)
  expect state.start(:solid_121) == 2
  state.advance(3600)
  expect state.record(1).outcome == :failed and state.record(1).failure?.reason == :aborted
  expect state.record(2).outcome == :passed and state.record(2).program == :solid_121
}

test "the latest 10,000 records are kept" {
  var state = State {}
  state.open(:dirty)
  state.put_in(Load { label: "water", kind: :liquid, kg: 1 })
  state.close(:dirty)
  for _ in 0..10_001 {
    _ = state.start(:liquid_121)
    state.abort()
    while state.machine.is_running() { state.advance(1) }
  }

  expect state.record(1) fails :expired
  expect state.record(2).cycle == 2 and state.records.size() == 10_000
}

import json

fn loaded() -> State {
  var state = State {}
  state.open(:dirty)
  state.put_in(Load { label: "tray", kind: :instruments, kg: 5 })
  state.close(:dirty)
  state
}

// Runs a cycle in a shut and empty chamber, and leaves it that way.
fn State.run(edit self, program: Program, leak: conditions.Leak = 0) {
  @set(:leak(leak))
  @open(:dirty)
  if program is :bowie_dick { @put_in(Load { label: "pack", kind: :test_pack, kg: 7 }) }
  if not program.is_test { @put_in(Load { label: "tray", kind: :instruments, kg: 1 }) }
  @close(:dirty)
  _ = @start(program)
  while @machine.is_running() { @advance(1) }

  door: Door = if @machine.door_lock(:clean) is none { :clean } else { :dirty }
  @open(door)
  if program is not :leak_test { _ = @take_out() }
  @close(door)
}

// Uses up numbers as quickly as can be.
fn State.abort_tests(edit self, count: Int) {
  for _ in 0..count {
    _ = @start(:leak_test)
    @abort(:plain)
    @advance(1)
  }
}

// Expects this recall, and that it was sized for just these loads.
fn State.expect_recall(self, number: Int, since: Size?, cycles: [Size], complete: Bool) {
  loads = cycles.map(cycle => RecalledLoad { cycle, label: "tray" })
  expect @recall(number) == Recall { since, loads, complete }
  expect @max_recall_size(number) == cycles.size * records.max_recalled_size("tray")
}

// ## Records

test "a record appears when its cycle ends, and stays after the load has gone" {
  var state = loaded()
  state.advance(7)
  expect state.record(each(0, 1)) fails :no_such_cycle
  expect state.start(:solid_134) == 1
  while state.machine.is_running() {
    expect state.record(1) fails :running
    state.advance(1)
  }

  record = state.record(1)
  expect record.outcome == :passed and record.failure is none
  expect record.started_at == 7 and record.seconds == state.clock - 7
  expect record.steps.map(step => step.phase.name).join(" ")
    == "steaming pumping ".repeat(3) + "steaming heating equalizing holding drying venting done"

  state.open(:clean)
  _ = state.take_out()
  state.advance(100)
  expect state.record(1) == record
}

test "a load that's run again has a record for each cycle" {
  var state = loaded()
  _ = state.start(:solid_134)
  state.abort(:plain)
  state.advance(3600)
  expect state.start(:solid_121) == 2
  state.advance(3600)
  expect state.record(1).outcome == :failed and state.record(1).failure?.reason == :aborted
  expect state.record(2).outcome == :passed and state.record(2).program == :solid_121
}

test "the latest 10,000 records are kept" {
  var state = State {}
  state.open(:dirty)
  state.put_in(Load { label: "water", kind: :liquid, kg: 1 })
  state.close(:dirty)
  for _ in 0..10_001 {
    _ = state.start(:liquid_121)
    state.abort(:plain)
    while state.machine.is_running() { state.advance(1) }
  }

  expect state.record(1) fails :expired
  expect state.record(2).cycle == 2 and state.records.size() == 10_000
}

// ## Recalls

test "a recall goes back to the last pass of its own test, past any other test" {
  var state = State {}
  programs: List<Program> = [
    :leak_test,
    :solid_134,
    :leak_test,
    :solid_121,
    :bowie_dick,
    :solid_134,
  ]
  for program in programs { state.run(program) }
  state.abort_tests(1)
  for program in [Program.leak_test, Program.bowie_dick, Program.leak_test] {
    state.run(program, leak: 30)
  }

  state.expect_recall(8, 3, [4, 6], complete: true)
  state.expect_recall(9, 5, [6], complete: true)
  expect state.recall(10) == state.recall(8)
}

test "as its records expire, a recall keeps its since and loses only their loads" {
  var state = State {}
  has_since = each(true, false)
  since: Size? = if has_since { 1 } else { none }
  state.run(if has_since { :leak_test } else { :bowie_dick })
  for _ in 0..2 { state.run(:solid_134) }
  state.run(:leak_test, leak: 1)
  state.run(:leak_test)
  state.abort_tests(9_995)
  state.expect_recall(4, since, [2, 3], complete: true)

  state.abort_tests(1)
  expect state.record(1) fails :expired
  state.expect_recall(4, since, [2, 3], complete: has_since)
  state.abort_tests(1)
  state.expect_recall(4, since, [3], complete: false)
  state.abort_tests(1)
  state.expect_recall(4, since, [], complete: false)
  state.abort_tests(1)
  expect state.recall(4) fails :expired
  expect state.max_recall_size(4) fails :expired
}

test "a recall with nothing in its span is complete for as long as it lasts" {
  var state = State {}
  state.run(:leak_test)
  state.run(:leak_test, leak: 1)
  state.abort_tests(9_999)
  state.expect_recall(2, 1, [], complete: true)
}

test "a span of 9,999 loads is complete, and one of 10,000 has lost its first" {
  set_time_limit(120s)
  count = each(9_999, 10_000)
  var state = State {}
  state.run(:leak_test)
  for _ in 0..count { state.run(:solid_134) }
  state.run(:leak_test, leak: 1)

  first = if count == 9_999 { 2 } else { 3 }
  cycles = List.filled_by(9_999, index => Size(first + index))
  state.expect_recall(count + 2, 1, cycles, complete: count == 9_999)
}

test "a recalled load fits in the size that's allowed for it" (cycle: Size, label: Label) {
  longest = RecalledLoad { cycle: 1 << 56, label: "{Char(1)}".repeat(200) }
  load = each(RecalledLoad { cycle, label }, longest)
  one = Recall { since: none, loads: [load], complete: true }
  two = Recall { ..one, loads: [load, load] }
  expect json.encode(two).size - json.encode(one).size <= records.max_recalled_size(load.label)
}

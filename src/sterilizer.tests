const gowns = Load { label: "gowns", kind: :textiles, kg: 10 }
const saline = Load { label: "saline", kind: :liquid, kg: 20 }
const pack = Load { label: "pack", kind: :test_pack, kg: 7 }

// A heavier liquid heats more slowly, and the sessions in commands.tests cover every weight.
type LightKilograms = Int where 1 <= it <= 10

type AmpleSupply = Kpa where 350 <= it <= 600
type SmallLeak = conditions.Amount where 0 <= it <= 1  // Any larger one fails before it's measured.

type Upset = supply(conditions.SupplyPressure) | leak(conditions.Leak) | repair
type Pause = Int where 1 <= it <= 30

data EarlierCycle {
  program: Program,
  kg: loads.Kilograms,
  conditions: Conditions,
  seconds: u8,
  abort: AbortKind,
}

fn Sterilizer.load_with(edit self, load: Load) {
  @open(:dirty)
  @put_in(load)
  @close(:dirty)
}

fn loaded(load: Load) -> Sterilizer {
  var machine = Sterilizer()
  machine.load_with(load)
  machine
}

// This takes no time, and leaves both doors shut.
fn Sterilizer.unload(edit self) {
  door: Door = if @is_clean() { :clean } else { :dirty }
  @open(door)
  if @load is not none { _ = @take_out() }
  @close(door)
}

fn Sterilizer.set_all(edit self, conditions: Conditions) {
  @set(:leak(conditions.leak))
  @set(:steam_pressure(conditions.steam_pressure))
  @set(:steam_air(conditions.steam_air))
  @set(:superheat(conditions.superheat))
}

fn Sterilizer.repair(edit self) { @set_all(Conditions {}) }

fn Sterilizer.run_for(edit self, seconds: Int) {
  for _ in 0..seconds { @run_one_second() }
}

fn Sterilizer.run_until(edit self, phase: cycles.Phase) {
  for _ in 0..10_000 {
    if @cycle?.phase() == phase { return }
    @run_one_second()
  }

  panic("the cycle never reached that phase")
}

fn Sterilizer.run_cycle(edit self, program: Program) -> Cycle {
  _ = @start(program)
  @run_until(:done)
  @cycle else panic("it has just run")
}

// Runs a test in a shut and empty chamber, and leaves it that way.
fn Sterilizer.run_test(edit self, program: Program) {
  if program is :bowie_dick { @load_with(pack) }
  _ = @run_cycle(program)
  @unload()
}

fn reason_of(cycle: Cycle) -> programs.Reason? { cycle.failure?.reason }

// Returns a repaired machine, at the first second that a door unlocks after that cycle.
fn after(earlier: EarlierCycle) -> Sterilizer {
  earlier_load = Load { label: "earlier", kind: :textiles, kg: earlier.kg }
  var machine = match earlier.program {
    :solid_134 | :solid_121 => loaded(earlier_load)
    :liquid_121 => loaded(Load { ..earlier_load, kind: :liquid })
    :leak_test => Sterilizer()
    :bowie_dick => loaded(pack)
  }

  machine.set_all(earlier.conditions)
  _ = machine.start(earlier.program)
  machine.run_for(5 * Int(earlier.seconds))
  if machine.is_running() { machine.abort(earlier.abort) }
  while Door.all.all(door => machine.door_lock(door) is not none) { machine.run_one_second() }
  machine.repair()
  machine
}

// How long after an abort the dirty door unlocks, and then stays so for 2 minutes.
fn wait_after(take machine: Sterilizer, kind: AbortKind) -> Int {
  machine.abort(kind)
  var seconds = 0, last_locked = 0
  while seconds < last_locked + 120 {
    machine.run_one_second()
    seconds += 1
    if machine.door_lock(:dirty) is not none { last_locked = seconds }
  }

  last_locked + 1
}

// ## Doors

test "the clean door is locked until a cycle has passed" {
  var machine = Sterilizer()
  expect machine.open(:clean) fails :not_passed
}

test "one door has to be closed before the other opens" {
  var machine = Sterilizer()
  machine.open(:dirty)
  expect machine.open(:clean) fails :other_door_open

  machine.close(:clean)
  expect machine.open_door == :dirty
  machine.close(:dirty)
  expect machine.open_door is none
}

test "a passed load leaves on the clean side, which locks again once the dirty door has opened" {
  var machine = loaded(gowns)
  expect machine.run_cycle(:solid_134).has_passed()
  expect machine.open(:dirty) fails :passed_load_inside
  expect machine.start(:solid_134) fails :passed_load_inside

  machine.open(:clean)
  expect machine.take_out() == gowns
  expect machine.put_in(gowns) fails :wrong_door
  expect machine.open(:dirty) fails :other_door_open
  machine.close(:clean)

  machine.open(:dirty)
  machine.close(:dirty)
  expect machine.open(:clean) fails :not_passed
}

test "a failed load can go back to the dirty side, or through another cycle" {
  var machine = loaded(gowns)
  _ = machine.start(:solid_134)
  machine.run_until(:holding)
  machine.abort(:plain)
  machine.run_until(:done)
  expect machine.open(:clean) fails :not_passed
  expect machine.door_lock(:dirty) is none
  expect machine.run_cycle(:solid_134).has_passed()
}

test "no door opens during a cycle" {
  door = each(Door.all)
  var machine = loaded(gowns)
  _ = machine.start(:solid_134)
  expect machine.open(door) fails :running
  machine.run_until(each(cycles.Phase.steaming, cycles.Phase.holding))
  expect machine.open(door) fails :under_pressure
}

// Superheated steam that's already at the room's pressure is the hottest that venting leaves it.
test "a hot chamber locks both doors, and is the refusal just after a hot liquid" {
  cases: List<(Load, Program, Refusal)> = [
    (Load { ..gowns, kind: :instruments, kg: 100 }, :solid_121, :chamber_too_hot),
    (saline, :liquid_121, :liquid_too_hot),
  ]
  (load, program, refusal) = each(cases)
  var machine = loaded(load)
  machine.set(:superheat(100))
  _ = machine.start(program)
  while machine.reading().load <= 80 { machine.run_one_second() }
  while machine.reading().pressure < 110 { machine.run_one_second() }
  machine.set(:steam_pressure(0))
  while machine.reading().pressure > 103 { machine.run_one_second() }
  machine.abort(:now)
  expect machine.open(:dirty) fails :running

  machine.run_until(:done)
  expect machine.reading().chamber > 80
  while machine.reading().chamber > 80 {
    for door in Door.all { expect machine.door_lock(door) == refusal }
    machine.run_one_second()
  }

  if load.kind is not :liquid { expect machine.open(:dirty) succeeds }
}

test "a solid's dirty door opens 30 seconds after ABORT now, at any second of its cycle" {
  solids: List<(Load, Program)> = [
    (Load { ..gowns, kind: :instruments, kg: 1 }, :solid_134),
    (Load { ..gowns, kind: :instruments, kg: 100 }, :solid_121),
    (gowns, :solid_134),
    (Load { ..gowns, kg: 100 }, :solid_134),
    (pack, :bowie_dick),
  ]
  (load, program) = each(solids)
  var machine = loaded(load)
  _ = machine.start(program)
  while machine.is_running() {
    var aborted = copy machine
    aborted.abort(:now)
    aborted.run_for(30)
    expect aborted.open(:dirty) succeeds
    machine.run_one_second()
  }
}

// ## Loading and starting

test "a load goes in and out through an open door, one at a time" {
  var machine = Sterilizer()
  expect machine.put_in(gowns) fails :doors_closed

  machine.open(:dirty)
  expect machine.take_out() fails :empty
  machine.put_in(gowns)
  expect machine.put_in(gowns) fails :occupied

  machine.close(:dirty)
  expect machine.take_out() fails :doors_closed
  machine.open(:dirty)
  expect machine.take_out() == gowns
  expect machine.load is none
}

test "a cycle needs shut doors, a load and a program that suits it" {
  var machine = Sterilizer()
  expect machine.start(:solid_134) fails :empty
  machine.open(:dirty)
  machine.put_in(saline)
  expect machine.start(:liquid_121) fails :door_open
  machine.close(:dirty)
  expect machine.start(:solid_121) fails :wrong_program
  _ = machine.start(:liquid_121)
  expect machine.start(:liquid_121) fails :running

  machine = loaded(gowns)
  expect machine.start(:liquid_121) fails :wrong_program
}

test "when several refusals apply, the first that README.md lists is given" {
  var machine = Sterilizer()
  expect machine.take_out() fails :doors_closed
  machine.open(:dirty)
  expect machine.start(:solid_134) fails :door_open

  machine = loaded(saline)
  expect machine.put_in(gowns) fails :doors_closed
  _ = machine.start(:liquid_121)
  expect machine.start(:solid_134) fails :running
  machine.run_until(:done)
  expect machine.open(:dirty) fails :liquid_too_hot
  expect machine.start(:solid_134) fails :passed_load_inside

  machine.run_for(3600)
  machine.open(:clean)
  expect machine.put_in(gowns) fails :wrong_door
  expect machine.start(:liquid_121) fails :door_open
}

// ## Loads on a sound machine

test "ordinary loads pass" {
  program = each(Program.all)
  kind = each(loads.LoadKind.all)
  if not program.suits(kind) { return }
  var machine = loaded(Load { label: "x", kind, kg: each(1, 10, 50) })
  cycle = machine.run_cycle(program)
  expect reason_of(cycle) is none
  expect cycle.hold is some(hold) and hold.seconds == program.recipe?.hold_seconds
}

test "a denser load starts its hold later" {
  var light = loaded(gowns), dense = loaded(Load { ..gowns, kg: 50 })
  light_start = light.run_cycle(:solid_134).hold?.start else panic("it passes")
  dense_start = dense.run_cycle(:solid_134).hold?.start else panic("it passes")
  expect dense_start > light_start + 60
}

test "the densest textiles and liquids never heat through" {
  (load, program) = each((gowns, Program.solid_134), (saline, Program.liquid_121))
  var machine = loaded(Load { ..load, kg: 100 })
  expect reason_of(machine.run_cycle(program)) == :cold_load
}

test "a sound machine fails a load only for being too dense" (
  kind: loads.LoadKind,
  kg: loads.Kilograms,
  supply: AmpleSupply,
) {
  var machine = loaded(Load { label: "x", kind, kg })
  machine.set(:steam_pressure(supply))
  reason = reason_of(machine.run_cycle(each(Program.all.filter(program => program.suits(kind)))))
  expect reason is none or (reason == :cold_load and kg > 45)
}

// ## Faults and their reasons

test "a fault that's there from the start fails the cycle for its own reason" {
  faults: List<(Setting, programs.Reason)> = [
    (:leak(5), :trapped_air),
    (:leak(30), :no_vacuum),
    (:steam_pressure(0), :weak_steam),
    (:steam_pressure(200), :weak_steam),
    (:steam_air(1), :trapped_air),
    (:superheat(1.2), :superheated),
    (:superheat(20), :superheated),
  ]
  (setting, reason) = each(faults)
  var machine = loaded(gowns)
  machine.set(setting)
  cycle = machine.run_cycle(each(Program.solid_134, Program.solid_121))
  expect reason_of(cycle) == reason and cycle.hold is none
  expect machine.open(:clean) fails :not_passed
  machine.open(:dirty)
}

test "a small fault is tolerated" {
  var machine = loaded(gowns)
  machine.set(
    each(
      Setting.leak(0.13),
      Setting.steam_pressure(350),
      Setting.steam_pressure(600),
      Setting.superheat(0.5),
    )
  )
  expect machine.run_cycle(each(Program.solid_134, Program.solid_121)).has_passed()
}

test "a fault in the hold breaks it, even if it's put right" {
  faults: List<(Setting, programs.Reason)> = [
    (:steam_pressure(0), :too_cold),
    (:steam_air(10), :trapped_air),
    (:superheat(1.2), :superheated),
    (:superheat(20), :too_hot),
  ]
  (setting, reason) = each(faults)
  var machine = loaded(gowns)
  _ = machine.start(:solid_134)
  machine.run_until(:holding)
  machine.run_for(60)
  machine.set(setting)
  machine.run_until(:drying)
  machine.repair()
  machine.run_until(:done)

  expect machine.cycle?.failure is some(failure)
    and failure.reason == reason
    and failure.phase == :holding
  expect machine.open(:clean) fails :not_passed
}

test "a leak while drying fails a cycle whose hold was good" {
  var machine = loaded(gowns)
  _ = machine.start(:solid_134)
  machine.run_until(:drying)
  machine.set(:leak(30))
  machine.run_until(:done)
  expect machine.cycle?.failure is some(failure)
    and failure.reason == :no_vacuum
    and failure.phase == :drying
}

test "steam that's lost while the load heats up is reported as weak" {
  var machine =
    loaded(Load { ..gowns, kind: each(loads.LoadKind.textiles, :instruments), kg: each(20, 100) })
  _ = machine.start(each(Program.solid_134, Program.solid_121))
  machine.run_until(:equalizing)
  machine.set(:steam_pressure(each(0, 150)))
  machine.run_until(:done)
  expect machine.cycle?.failure?.reason == :weak_steam
}

test "a leak that takes the pressure in the hold isn't reported as superheat" {
  var machine = loaded(gowns)
  _ = machine.start(:solid_134)
  machine.run_until(:holding)
  machine.run_for(100)
  machine.set(:leak(300))
  machine.run_until(:done)
  expect machine.cycle?.failure?.reason == :weak_steam
}

test "pure steam that's cut off and comes back isn't reported as trapped air" {
  (phase, seconds) = each((cycles.Phase.equalizing, 5), (cycles.Phase.holding, 17))
  var machine = loaded(Load { ..saline, kg: 40 })
  _ = machine.start(:liquid_121)
  machine.run_until(phase)
  machine.run_for(30)
  machine.set(:steam_pressure(0))
  machine.run_for(seconds)
  machine.repair()
  machine.run_until(:done)
  expect machine.cycle?.failure?.reason == :weak_steam and machine.cycle?.failure?.phase == phase
}

test "pure, saturated steam is never blamed, whatever happens to its pressure" (
  upsets: List<(Upset, Pause)>,
) {
  (load, program) =
    each((gowns, Program.solid_134), (gowns, Program.solid_121), (saline, Program.liquid_121))
  var machine = loaded(Load { ..load, kg: 40 })
  _ = machine.start(program)
  machine.run_until(each(cycles.Phase.equalizing, cycles.Phase.holding))
  for (upset, seconds) in upsets {
    match upset {
      :supply(pressure) => machine.set(:steam_pressure(pressure))
      :leak(rate) => machine.set(:leak(rate))
      :repair => machine.repair()
    }

    machine.run_for(seconds)

    // A leak would now let real air in.
    if machine.reading().pressure < gauges.atmosphere { break }
  }

  machine.repair()
  machine.run_until(:done)
  expect machine.cycle?.failure?.reason is not some(:trapped_air | :superheated)
}

// ## Liquids

test "a liquid's pulses stay above the room's pressure" {
  var machine = loaded(Load { ..saline, kg: each(1, 20, 100) })
  _ = machine.start(:liquid_121)
  while machine.cycle?.phase() != :heating {
    machine.run_one_second()
    expect machine.reading().pressure > 101.3 and machine.is_running()
  }
}

test "a strong supply doesn't leave air around a heavy liquid" {
  var machine = loaded(Load { ..saline, kg: 72 })
  machine.set(:steam_pressure(600))
  expect reason_of(machine.run_cycle(:liquid_121)) is none
}

test "a liquid that gets no steam at all waits at the room's pressure" {
  var machine = loaded(saline)
  machine.set(:steam_pressure(0))
  _ = machine.start(:liquid_121)
  machine.run_for(299)
  expect machine.reading().pressure == 101.3
}

test "losing the steam doesn't leave a liquid under vacuum" {
  var machine = loaded(Load { ..saline, kg: each(1, 20, 100) })
  _ = machine.start(:liquid_121)
  machine.run_for(60)
  machine.run_until(each(cycles.Phase.steaming, cycles.Phase.heating, cycles.Phase.equalizing))
  machine.set(:steam_pressure(0))
  while machine.is_running() {
    machine.run_one_second()
    expect machine.reading().pressure > 90
  }

  expect machine.cycle?.failure?.reason == :weak_steam
}

test "a hot liquid keeps its pressure as it cools, and can't boil once it's vented" {
  var machine = loaded(Load { ..saline, kg: each(1, 20, 50) })
  _ = machine.start(:liquid_121)
  machine.run_until(:holding)
  if each(true, false) { machine.abort(each(AbortKind.all)) }
  while machine.cycle?.phase() != :venting {
    expect machine.reading().pressure >= 200
    machine.run_one_second()
  }

  for _ in 0..600 {
    expect machine.reading().load < machine.reading().saturation - 9
    machine.run_one_second()
  }

  expect not machine.is_running()
}

test "a liquid has to cool to 80 °C, whether it passed or failed" {
  door = each(Door.all)
  var machine = loaded(saline)
  _ = machine.start(:liquid_121)
  machine.run_until(:holding)
  if door is :dirty { machine.abort(:plain) }
  machine.run_until(:done)
  expect machine.reading().load > 85

  while machine.reading().load > 80 {
    expect machine.open(door) fails :liquid_too_hot
    machine.run_one_second()
  }

  machine.open(door)
}

test "after a liquid's early abort, the chamber keeps the room's pressure and opens again" {
  var machine = loaded(Load { ..saline, kg: 100 })
  _ = machine.start(:liquid_121)
  machine.run_for(24)
  machine.abort(:plain)
  machine.run_until(:done)
  machine.open(:dirty)
  machine.run_for(3)
  expect machine.reading().pressure == 101.3

  machine.close(:dirty)
  machine.run_for(1)
  expect machine.open(:dirty) succeeds
}

test "a liquid that ABORT now vents never reads above 95 °C, whatever the faults before or after" (
  kg: LightKilograms,
  before: Conditions,
  afterwards: Conditions,
) {
  var machine = loaded(Load { ..saline, kg })
  machine.set_all(before)
  machine.set(:steam_pressure(each(before.steam_pressure, 600)))  // A weak supply heats nothing.
  _ = machine.start(:liquid_121)
  while machine.is_running() and machine.reading().load < 90 {
    var aborted = copy machine
    aborted.set_all(afterwards)
    aborted.abort(:now)
    for _ in 0..40 {
      aborted.run_one_second()
      expect aborted.reading().load <= 95
    }

    machine.run_one_second()
  }
}

test "a liquid's door unlocks for good at most 30 seconds later after ABORT now than after ABORT" (
  kg: loads.Kilograms,
) {
  var machine = loaded(Load { ..saline, kg })
  _ = machine.start(:liquid_121)

  // This tries each 5 °C that the liquid passes through, on its way up and down.
  var tried: Celsius = 0
  while machine.is_running() {
    if (machine.reading().load - tried).abs() >= 5 {
      tried = machine.reading().load
      expect wait_after(machine, :now) <= wait_after(machine, :plain) + 30
    }

    machine.run_one_second()
  }
}

// ## One cycle after another

test "the load's probe doesn't carry one load's heat over to the next" {
  var machine = loaded(gowns)
  _ = machine.run_cycle(:solid_134)
  machine.open(:clean)
  expect machine.reading().load > 60
  _ = machine.take_out()
  expect machine.reading().load == 20
}

test "a load doesn't inherit the air that the last one trapped" {
  var machine = loaded(Load { ..gowns, kg: 100 })
  machine.set(:steam_air(100))
  _ = machine.run_cycle(:solid_134)
  machine.repair()
  machine.open(:dirty)
  _ = machine.take_out()
  machine.run_for(3600)

  machine.put_in(Load { ..gowns, kg: 50 })
  machine.close(:dirty)
  expect reason_of(machine.run_cycle(:solid_134)) is none
}

test "a liquid passes if it's run again straight after two early aborts" {
  var machine = loaded(Load { ..saline, kg: 50 })
  machine.set(:steam_pressure(600))
  for seconds in [7, 4] {
    _ = machine.start(:liquid_121)
    machine.run_for(seconds)
    machine.abort(:plain)
    machine.run_until(:done)
  }

  expect reason_of(machine.run_cycle(:liquid_121)) is none
}

// These are the heaviest loads that "ordinary loads pass" runs on a new machine.
test "an ordinary load passes whatever the machine ran before it" (earlier: EarlierCycle) {
  var machine = after(earlier)
  machine.unload()
  for owed in machine.service.owed_tests() { machine.run_test(owed) }

  (load, program) = each((gowns, Program.solid_121), (saline, Program.liquid_121))
  machine.load_with(Load { ..load, kg: 50 })
  expect reason_of(machine.run_cycle(program)) is none
}

test "a failed load that has stood for a day runs just as a new one does" (
  earlier: EarlierCycle,
  is_door_open: Bool,
) {
  var used = after(earlier)
  if earlier.program.is_test or used.is_clean() { return }
  load = used.load else panic("a load's cycle has one")
  var new = loaded(load)
  if is_door_open { used.open(:dirty) }
  used.run_for(86_400)
  used.close(:dirty)
  expect used.run_cycle(earlier.program).steps() == new.run_cycle(earlier.program).steps()
}

// ## Leak tests

test "a leak test needs a shut and empty chamber" {
  var machine = loaded(each(gowns, saline, pack))
  expect machine.start(:leak_test) fails :wrong_program
  machine.open(:dirty)
  _ = machine.take_out()
  expect machine.start(:leak_test) fails :door_open
  machine.close(:dirty)
  expect machine.start(:leak_test) == 1
  expect machine.start(each(Program.all)) fails :running
}

test "a leak test passes the trade's limit of 0.13 kPa a minute, and fails any leak from 0.16" (
  leak: conditions.Leak,
) {
  var machine = Sterilizer()
  machine.set(:leak(0.13))
  expect machine.run_cycle(:leak_test).has_passed()
  machine.set(:leak(max(leak, 0.16)))
  expect reason_of(machine.run_cycle(:leak_test)) is some(:leak | :no_vacuum)
}

// A fraction of a kPa at the start is enough to change how these round.
test "a leak test that's repeated at once gives the same rise" {
  var machine = Sterilizer()
  machine.set(:leak(each(0.15, 0.18, 0.66)))
  first = machine.run_cycle(:leak_test)
  expect first.rise is not none and machine.run_cycle(:leak_test).rise == first.rise
}

test "a leak test gives just what it does on a new machine, whatever ran before it" (
  earlier: EarlierCycle,
  leak: SmallLeak,
) {
  var used = after(earlier), new = Sterilizer()
  used.unload()
  used.set(:leak(leak))
  new.set(:leak(leak))
  test = used.run_cycle(:leak_test)
  expected = new.run_cycle(:leak_test)
  expect test.rise == expected.rise and reason_of(test) == reason_of(expected)
  expect test.steps().map(step => (step.second, step.gauges.pressure))
    == expected.steps().map(step => (step.second, step.gauges.pressure))
}

// ## Test packs

test "a pack suits only bowie_dick, which suits nothing else" {
  var machine = loaded(pack)
  expect machine.start(each(Program.all.filter(p => p is not :bowie_dick))) fails :wrong_program
  machine = loaded(each(Load { ..gowns, kg: 7 }, Load { ..gowns, kind: :instruments }, saline))
  expect machine.start(:bowie_dick) fails :wrong_program
}

test "bowie_dick runs as solid_134 does on 7 kg of textiles, but holds for 30 seconds more" (
  setting: Setting?,
) {
  var tested = loaded(pack), plain = loaded(Load { ..gowns, kg: 7 })
  if setting is some(fault) {
    tested.set(fault)
    plain.set(fault)
  }

  _ = tested.start(:bowie_dick)
  _ = plain.start(:solid_134)
  while plain.is_running() and plain.cycle?.hold?.seconds != 180 {
    tested.run_one_second()
    plain.run_one_second()
    expect tested.reading() == plain.reading() and tested.cycle?.failure == plain.cycle?.failure
  }

  if setting is none {
    tested.run_until(:done)
    expect tested.cycle?.hold?.seconds == 210 and tested.cycle?.failure is none
  }
}

test "a pack is good for one start however that ends, and leaves on the dirty side" {
  var machine = loaded(pack)
  ending = each("pass", "fail", "abort")
  if ending == "fail" { machine.set(:steam_air(1)) }
  _ = machine.start(:bowie_dick)
  if ending == "abort" { machine.abort(:plain) }
  machine.run_until(:done)
  expect machine.cycle?.has_passed() == (ending == "pass")
  expect machine.start(:bowie_dick) fails :pack_used
  expect machine.start(:solid_134) fails :wrong_program
  expect machine.open(:clean) fails :not_passed

  machine.open(:dirty)
  expect machine.put_in(pack) fails :occupied
  machine.close(:dirty)
  expect machine.start(:bowie_dick) fails :pack_used

  machine.open(:dirty)
  expect machine.take_out() == pack
  machine.put_in(pack)
  machine.close(:dirty)
  expect machine.start(:bowie_dick) == 2
}

// ## Service

test "a failed test is owed from when it's done, even if it's aborted as it winds down" {
  program = each(Program.leak_test, Program.bowie_dick)
  var machine = if program is :leak_test { Sterilizer() } else { loaded(pack) }
  machine.set(:leak(30))
  _ = machine.start(program)
  while machine.cycle?.failure is none { machine.run_one_second() }
  if each(true, false) { machine.abort(each(AbortKind.all)) }
  while machine.is_running() {
    expect machine.service.owed_tests().is_empty()
    machine.run_one_second()
  }

  expect machine.service.owed_tests() == [program]
}

test "no load starts until the test that failed has passed, whatever the other one does" {
  (failed, other) =
    each((Program.leak_test, Program.bowie_dick), (Program.bowie_dick, Program.leak_test))
  (load, program) =
    each((gowns, Program.solid_134), (gowns, Program.solid_121), (saline, Program.liquid_121))
  var machine = Sterilizer()
  machine.set(:leak(30))
  machine.run_test(failed)
  machine.repair()
  for passed in [other, failed] {
    machine.run_test(passed)
    machine.load_with(load)
    if passed == failed { break }
    expect machine.start(program) fails :out_of_service
    machine.unload()
  }

  expect machine.run_cycle(program).has_passed()
}

test "out_of_service is the last of the refusals" {
  var machine = loaded(pack)
  machine.set(:leak(30))
  _ = machine.run_cycle(:bowie_dick)
  expect machine.start(:solid_134) fails :wrong_program
  expect machine.start(:bowie_dick) fails :pack_used
  machine.open(:dirty)
  _ = machine.take_out()
  expect machine.start(:solid_134) fails :door_open
  machine.close(:dirty)
  expect machine.start(:solid_134) fails :empty
  _ = machine.start(:leak_test)
  expect machine.start(:solid_134) fails :running
}

// The whole machine, and the interlocks on its doors. Other modules can't write its fields.
import ./chamber { Chamber, Valves }
import ./conditions { Conditions, Setting }
import ./cycles { AbortKind, Cycle }
import ./gauges { Celsius, Kpa, Reading }
import ./loads { Load }
import ./programs { Program }
import ./refusal { Refusal }
import ./service { Service }

const door_pressure_tolerance: Kpa = 2
const max_liquid_temperature: Celsius = 80
const max_chamber_temperature: Celsius = 80

pub type Door = dirty | clean

pub type Sterilizer {
  pub readonly open_door: Door? = none,  // One field, so that both doors can't be open.
  pub readonly load: Load? = none,
  pub readonly cycle: Cycle? = none,  // The latest one since the dirty door was last open.
  pub readonly cycles_started: Size = 0,
  pub readonly service: Service = Service(),
  is_load_used: Bool = false,  // Whether a cycle has started since the latest load went in.
  chamber: Chamber = Chamber(),
}
  // **The clean door is open only after a load has passed,** and never after a test. The dirty
  // door cancels a pass.
  claim if @open_door == :clean {
    @cycle is some(cycle) and cycle.has_passed() and programs.is_for_loads(cycle.program)
  }

  claim if @open_door == :dirty { @cycle is none }

  // **The load inside is the one that went through the cycle.**
  claim if @cycle is some(cycle) and @load is some(load) { load == cycle.load }

  // **The doors stay shut, with any load inside, for the whole of a cycle.**
  claim if @cycle is some(cycle) and cycle.phase() is not :done {
    @open_door is none and @load == cycle.load
  }

  claim if @cycle is some(cycle) { cycle.number == @cycles_started and cycle.number >= 1 }

  // The history gets each cycle as it ends, and nothing in it ever changes.
  claim if @cycle is some(cycle) and cycle.is_running() {
    @service.history.size == @cycles_started - 1
  } else {
    @service.history.size == @cycles_started
      and (@cycle is none or @service.history.last() == @cycle)
  }

  claim every method {
    before = old @service.history
    before.size <= @service.history.size and @service.history[..before.size] == before
  }

  // **Once a test has failed, no load's cycle runs until that same test has passed.**
  claim if @cycle is some(cycle) and cycle.is_running() and programs.is_for_loads(cycle.program) {
    service.is_in_service(@service.history)
  }

  // **No cycle leaves anything in the chamber for the next,** however soon that starts. Steam
  // would condense in a leak test and hide a leak, and air that's forced into a load would keep
  // it cold.
  claim if @cycle is none or @cycle?.phase() == :done { chamber.is_aired(@chamber) }

  // Only `start` uses up a number, and no number is used twice.
  claim every method except [start] { @cycles_started == old @cycles_started }

  // Nothing drops or replaces a running cycle, which would unlock a door or lose its failure.
  claim every method {
    if old @cycle is some(before) and before.phase() is not :done {
      @cycle is some(after)
        and after.number == before.number
        and after.program == before.program
        and (before.failure is none or after.failure == before.failure)
    }
  }

  // **A cycle starts to vent a liquid only while its probe reads below 90 °C.**
  claim every method {
    if @load?.kind == :liquid
        and old @cycle is some(before)
        and @cycle is some(after)
        and cycles.is_venting(after)
        and not cycles.is_venting(before) {
      @chamber.read().load < 90
    }
  }

  // **A door opens only if both were shut, and it's safe to stand in front of.**
  claim every method {
    if @open_door is not none and @open_door != old @open_door {
      old @open_door is none and is_safe_to_open(old self)
    }
  }

  // **A load goes in on the dirty side, and comes out on the clean side exactly if it's sterile.**
  claim every method {
    if @load != old @load {
      if old @load is none {
        @open_door == :dirty
      } else {
        @load is none and @open_door == proper_door(old self)
      }
    }
  }

  // A passed load stays passed until it's out, so it can't be turned back to the dirty side.
  claim every method {
    if old @load is not none and proper_door(old self) is :clean { proper_door(self) is :clean }
  }

  // A load counts as used from its first start, for as long as it's inside.
  claim every method {
    if @load is not none {
      @is_load_used
        == (old @load is not none and (old @is_load_used or @cycles_started > old @cycles_started))
    }
  }

  // **Only time cools a load or lets the pressure out,** so no command can fool an interlock.
  claim every method except [run_one_second] {
    if @load == old @load { chamber.has_same_contents(@chamber, old @chamber) }
  }

  // A command that's refused changes nothing.
  claim every method {
    if fails { identical(self, old self) }
  }

spec fn is_safe_to_open(machine: Sterilizer) -> Bool {
  reading = machine.chamber.read()
  99.3 <= reading.pressure <= 103.3
    and reading.chamber <= 80
    and (machine.load?.kind != :liquid or reading.load <= 80)
}

spec fn proper_door(machine: Sterilizer) -> Door {
  if machine.cycle is some(cycle) and cycle.has_sterilized() { :clean } else { :dirty }
}

// A program starts if the machine is idle and shut, on a load that suits it and hasn't passed.
// A test pack has to be new, a leak test takes no load, and only tests start while one is owed.
pub spec fn may_start(machine: Sterilizer, program: Program) -> Bool {
  not machine.is_running()
    and machine.open_door is none
    and (not programs.is_for_loads(program) or service.is_in_service(machine.service.history))
    and if machine.load is some(load) {
      program is not :leak_test
        and proper_door(machine) is :dirty
        and (load.kind is :liquid) == (program is :liquid_121)
        and (load.kind is :test_pack) == (program is :bowie_dick)
        and not (program is :bowie_dick and machine.is_load_used)
    } else {
      program is :leak_test
    }
}

// Whether the machine is idle, shut and safe, and this is the door that its load leaves by.
pub spec fn is_way_out(machine: Sterilizer, door: Door) -> Bool {
  machine.open_door is none
    and not machine.is_running()
    and is_safe_to_open(machine)
    and door == proper_door(machine)
}

// Whether the running cycle was aborted in this way, on what the gauges showed.
pub spec fn is_aborted(before: Sterilizer, after: Sterilizer, kind: AbortKind) -> Bool {
  before.cycle is some(running)
    and after.cycle is some(aborted)
    and cycles.is_aborted(running, aborted, kind, before.chamber.read())
}

pub fn Sterilizer.new() -> Sterilizer { Sterilizer {} }

pub fn Sterilizer.reading(self) -> Reading { @chamber.read() }

pub fn Sterilizer.conditions(self) -> Conditions { @chamber.conditions }

pub fn Sterilizer.set(edit self, setting: Setting) { @chamber.set(setting) }

pub fn Sterilizer.is_running(self) -> Bool { @cycle is some(cycle) and cycle.is_running() }

fn Sterilizer.is_clean(self) -> Bool { @cycle is some(cycle) and cycle.has_sterilized() }

fn Sterilizer.holds_passed_load(self) -> Bool { @is_clean() and @load is not none }

// ## Doors

// Returns why a door can't be opened now, or none if it can.
pub fn Sterilizer.door_lock(self, door: Door) -> Refusal? {
  if @open_door is some(open) {
    return if open == door { none } else { :other_door_open }
  }

  reading = @reading()
  if (reading.pressure - gauges.atmosphere).abs() > door_pressure_tolerance {
    return :under_pressure
  }

  if @is_running() { return :running }
  if @load?.kind == :liquid and reading.load > max_liquid_temperature { return :liquid_too_hot }
  if reading.chamber > max_chamber_temperature { return :chamber_too_hot }
  match door {
    :clean => if @is_clean() { none } else { :not_passed }
    :dirty => if @holds_passed_load() { :passed_load_inside } else { none }
  }
}

pub fn Sterilizer.open(edit self, door: Door) {
  // **No load is trapped.** Once the machine is idle, shut and safe, its proper door opens.
  claim if is_way_out(old self, door) { succeeds }
  claim if succeeds { @open_door == door }

  if @door_lock(door) is some(reason) { fail reason }
  @open_door = door
  if door is :dirty { @cycle = none }  // The chamber is no longer clean.
}

pub fn Sterilizer.close(edit self, door: Door) {
  if @open_door == door { @open_door = none }
}

// ## Loads

pub fn Sterilizer.put_in(edit self, take load: Load) {
  claim succeeds == (old @open_door == :dirty and old @load is none)
  claim if succeeds { @load == old load }

  door = @open_door else fail Refusal.doors_closed
  if door is not :dirty { fail Refusal.wrong_door }
  if @load is not none { fail Refusal.occupied }
  @load = load
  @is_load_used = false
  @chamber.change_load()
}

// The load leaves by whichever door is open.
pub fn Sterilizer.take_out(edit self) -> Load {
  claim succeeds == (old @open_door is not none and old @load is not none)
  claim if succeeds { old @load == result and @load is none }

  if @open_door is none { fail Refusal.doors_closed }
  load = @load.take() else fail Refusal.empty
  @chamber.change_load()
  load
}

// ## Cycles

// Returns the new cycle's number.
pub fn Sterilizer.start(edit self, program: Program) -> Size {
  claim succeeds == may_start(old self, program)
  claim if succeeds { result == old @cycles_started + 1 }
  claim if succeeds {
    @cycle is some(cycle)
      and cycle.number == result
      and cycle.program == program
      and cycle.elapsed == 0
  }

  if @is_running() { fail Refusal.running }
  if @open_door is not none { fail Refusal.door_open }
  if @load is none and program is not :leak_test { fail Refusal.empty }
  if @holds_passed_load() { fail Refusal.passed_load_inside }
  if not program.suits(@load?.kind) { fail Refusal.wrong_program }
  if @load?.kind == :test_pack and @is_load_used { fail Refusal.pack_used }
  if not program.is_test and not @service.owed_tests().is_empty() { fail Refusal.out_of_service }
  @is_load_used = true
  @cycles_started += 1
  @cycle = Cycle(@cycles_started, program, @load)
  @cycles_started
}

pub fn Sterilizer.abort(edit self, kind: AbortKind) {
  claim if succeeds { is_aborted(old self, self, kind) }

  reading = @reading()
  edit cycle = @cycle else fail Refusal.not_running
  cycle.abort(reading, kind)
}

pub fn Sterilizer.run_one_second(edit self) {
  // A running cycle misses no second, and is judged on what the gauges show.
  claim if old @cycle is some(before) and before.is_running() {
    @cycle is some(after)
      and after.readings == before.readings + [@chamber.read()]
      and after.valves_used == before.valves_used + [before.valves()]
  }

  // The chamber does what its cycle says, and has the room's air whenever none is running.
  claim Chamber.run_one_second.calls.size == 1
  claim before Chamber.run_one_second(_, valves, load) {
    load == old @load
      and if old @cycle is some(cycle) and cycle.is_running() {
        valves == cycle.valves()
      } else {
        valves is :room_air
      }
  }

  @chamber.run_one_second(@cycle?.valves() else :room_air, @load)
  if edit @cycle is some(cycle) and cycle.is_running() {
    cycle.observe(@chamber.read())
    if not cycle.is_running() { @service.note(cycle) }
  }
}

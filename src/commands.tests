// Runs generated sessions. These checks cover what the proofs leave out: that each command calls
// the right function, that the physics stays sane, and that every cycle ends.
import ./conditions { Setting }
import ./loads { Kilograms, LoadKind }
import ./programs { Program }

const longest_cycle = 4 * 3600

// Single commands seldom add up to a cycle, so some steps take several.
type Action =
  | open(Door)
  | close(Door)
  | load(LoadKind, Kilograms)
  | unload
  | start(Program)
  | abort
  | set(Setting)
  | wait(seconds: u8)
  | load_and_start(Program, Kilograms)
  | finish_cycle

// Keeps its own account of the doors and the load, from the commands that were accepted.
type Inspector {
  state: State = State(),
  open_doors: Set<Door> = Set(),
  load: Load? = none,
  is_clean: Bool = false,
}

fn Inspector.is_accepted(edit self, command: Command) -> Bool {
  _ = run(edit @state, command) catch _ { return false }
  true
}

fn Inspector.perform(edit self, action: Action) {
  match action {
    :open(door) => @open(door)
    :close(door) => if @is_accepted(:close(door)) { @open_doors.swap_remove(door) }
    :load(kind, kg) => {
      load = Load { label: "x", kind, kg }
      if not @is_accepted(:load(load)) { return }
      expect @open_doors.has(:dirty) and @load is none
      @load = load
    }
    :unload => if @is_accepted(:unload) {
      expect @open_doors.has(if @is_clean { :clean } else { :dirty })
      @load = none
    }
    :start(program) => if @is_accepted(:start(program)) { expect @open_doors.is_empty() }
    :abort => _ = @is_accepted(:abort)
    :set(setting) => expect @is_accepted(:set(setting))
    :wait(seconds) => for _ in 0..seconds { @wait_a_second() }
    :load_and_start(program, kg) => {
      kind: LoadKind = if program.is_for_liquids { :liquid } else { :textiles }
      actions: List<Action> = [:open(:dirty), :load(kind, kg), :close(:dirty), :start(program)]
      for part in actions { @perform(part) }
    }
    :finish_cycle => {
      for _ in 0..longest_cycle {
        if @state.machine.is_running() { @wait_a_second() } else { break }
      }

      expect not @state.machine.is_running()
    }
  }
}

fn Inspector.open(edit self, door: Door) {
  shown = status_of(@state)
  is_opened = @is_accepted(:open(door))
  shown_door = if door is :clean { shown.clean_door } else { shown.dirty_door }
  expect is_opened == (shown_door is not :locked)
  if not is_opened or not @open_doors.add(door) { return }

  expect @open_doors.size == 1
  expect 99.3 <= shown.gauges.pressure <= 103.3
  expect @load?.kind != :liquid or shown.gauges.load <= 80
  if door is :clean { expect @is_clean } else { @is_clean = false }
}

fn Inspector.wait_a_second(edit self) {
  was_running = @state.machine.is_running()
  expect @is_accepted(:advance(1))
  reading = @state.machine.reading()
  expect 1 <= reading.pressure <= 320 and 20 <= reading.coldest() and reading.load <= 136

  if was_running and not @state.machine.is_running() {
    record = @state.record(@state.machine.cycles_started)
    expect record.load == @load
    @is_clean = record.outcome is :passed
  }
}

// Whatever has happened, the load can be taken out within an hour of the cycle's end.
fn Inspector.empty_the_chamber(edit self) {
  @perform(:finish_cycle)
  for _ in 0..60 {
    if @load is none { return }
    for door in Door.all { @perform(:open(door)) }
    @perform(:unload)
    @perform(:wait(60))
  }

  panic("the load is trapped")
}

test "no session breaks a rule or traps a load" (actions: List<Action>) {
  var inspector = Inspector {}
  for action in actions { inspector.perform(action) }
  inspector.empty_the_chamber()
}

test "every cycle ends at the extremes of every setting, whenever they're set" {
  var inspector = Inspector {}
  inspector.perform(:load_and_start(each(Program.solid_134, Program.liquid_121), each(1, 100)))
  for _ in 0..each(0, 2) { inspector.perform(:wait(240)) }
  inspector.perform(:set(:leak(each(0, 1000))))
  inspector.perform(:set(:steam_pressure(each(0, 600))))
  inspector.perform(:set(:steam_air(each(0, 100))))
  inspector.perform(:set(:superheat(each(0, 100))))
  inspector.empty_the_chamber()
}

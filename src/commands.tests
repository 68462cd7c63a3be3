// Runs generated sessions. These checks cover what the proofs leave out: that each command calls
// the right function, that the physics stays sane, and that every cycle ends.
import ./conditions { Setting }
import ./cycles { AbortKind }
import ./loads { Kilograms, LoadKind }
import ./programs { Program }
import ./records { Recall, RecalledLoad, Record }

const longest_cycle = 4 * 3600

// Single commands seldom add up to a cycle, so some steps take several.
type Action =
  | open(Door)
  | close(Door)
  | load(LoadKind, Kilograms)
  | unload
  | start(Program)
  | abort(AbortKind)
  | set(Setting)
  | wait(seconds: u8)
  | load_and_start(Program, Kilograms)
  | finish_cycle

type Fault = sound | leaking | aborted(AbortKind)

// What a cycle was started with, and the first reply that gave its record.
data Entry { program: Program, load: Load?, started_at: Int, reply: Text? = none }

// Keeps its own account of the doors, the load and the cycles, from the commands that were
// accepted.
type Inspector {
  state: State = State(),
  open_doors: Set<Door> = Set(),
  load: Load? = none,
  is_clean: Bool = false,
  owed: Set<Program> = Set(),
  seconds: Int = 0,
  entries: List<Entry> = [],
}

fn is_test(program: Program) -> Bool { program is :leak_test | :bowie_dick }

fn is_failed_test(record: Record) -> Bool {
  is_test(record.program) and record.failure is some(failure) and failure.reason is not :aborted
}

fn Inspector.is_accepted(edit self, command: Command) -> Bool {
  _ = run(edit @state, command) catch _ { return false }
  true
}

fn Inspector.perform(edit self, action: Action) {
  match action {
    :open(door) => @open(door)
    :close(door) => if @is_accepted(:close(door)) { @open_doors.swap_remove(door) }
    :load(kind, kg) => {
      load = Load { label: "x", kind, kg }
      if not @is_accepted(:load(load)) { return }
      expect @open_doors.has(:dirty) and @load is none
      @load = load
    }
    :unload => if @is_accepted(:unload) {
      expect @open_doors.has(if @is_clean { :clean } else { :dirty })
      @load = none
    }
    :start(program) => {
      reply = run(edit @state, :start(program)) catch _ { return }
      @entries.push(Entry { program, load: @load, started_at: @seconds })
      expect reply == "OK {@entries.size}" and @open_doors.is_empty()
      expect is_test(program) or @owed.is_empty()
    }
    :abort(kind) => @abort(kind)
    :set(setting) => expect @is_accepted(:set(setting))
    :wait(seconds) => for _ in 0..seconds { @wait_a_second() }
    :load_and_start(program, kg) => {
      loading: Action = match program {
        :solid_134 | :solid_121 => :load(:textiles, kg)
        :liquid_121 => :load(:liquid, kg)
        :leak_test => :unload
        :bowie_dick => :load(:test_pack, 7)
      }

      actions: List<Action> = [:open(:dirty), loading, :close(:dirty), :start(program)]
      for part in actions { @perform(part) }
    }
    :finish_cycle => {
      for _ in 0..longest_cycle {
        if @state.machine.is_running() { @wait_a_second() } else { break }
      }

      expect not @state.machine.is_running()
    }
  }
}

fn Inspector.open(edit self, door: Door) {
  shown = status_of(@state)
  is_opened = @is_accepted(:open(door))
  shown_door = if door is :clean { shown.clean_door } else { shown.dirty_door }
  expect is_opened == (shown_door is not :locked)
  if not is_opened or not @open_doors.add(door) { return }

  expect @open_doors.size == 1
  expect 99.3 <= shown.gauges.pressure <= 103.3 and shown.gauges.chamber <= 80
  expect @load?.kind != :liquid or shown.gauges.load <= 80
  if door is :clean { expect @is_clean } else { @is_clean = false }
}

fn Inspector.abort(edit self, kind: AbortKind) {
  before = status_of(@state)
  if not @is_accepted(:abort(kind)) { return }

  is_liquid = @load?.kind == :liquid
  should_vent = before.phase == :venting
    or @load is none
    or (kind is :now and not (is_liquid and before.gauges.load >= 90))
  wind_down: Phase = if is_liquid { :cooling } else { :drying }
  expect status_of(@state).phase == if should_vent { :venting } else { wind_down }
}

fn Inspector.wait_a_second(edit self) {
  was_running = @state.machine.is_running()
  expect @is_accepted(:advance(1))
  @seconds += 1
  reading = @state.machine.reading()
  expect 1 <= reading.pressure <= 320 and 20 <= reading.coldest() and reading.load <= 136

  if not @open_doors.is_empty() { expect reading.pressure == 101.3 }
  if @load?.kind == :liquid {
    expect reading.pressure > 85
    if @state.machine.cycle?.phase() is some(:venting | :done) {
      expect reading.load < reading.saturation - 5
    }

    if not @open_doors.is_empty() { expect reading.load <= 80 }
  }

  if was_running and not @state.machine.is_running() {
    record = @state.record(@state.machine.cycles_started)
    expect record.load == @load
    @is_clean = record.outcome is :passed and not is_test(record.program)
    if is_failed_test(record) { @owed.add(record.program) }
    if record.outcome is :passed { @owed.swap_remove(record.program) }
  }
}

fn Inspector.check_status(edit self) {
  status = json.decode<Status>(run(edit @state, :status).trim_prefix("OK "))
  expect status.clock == @seconds and status.load == @load
  expect (status.dirty_door is :open) == @open_doors.has(:dirty)
  expect (status.clean_door is :open) == @open_doors.has(:clean)
  expect status.cycle is none or status.cycle == @entries.size
  owed = [Program.leak_test, Program.bowie_dick].filter(program => @owed.has(program))
  expect status.out_of_service == if owed.is_empty() { none } else { owed }
}

fn Inspector.check_records(edit self) {
  expect run(edit @state, :record(@entries.size + 1)) fails :no_such_cycle
  var earlier = List<Record>()
  for number in 1..=@entries.size {
    if number == @entries.size and @state.machine.is_running() {
      expect run(edit @state, :record(number)) fails :running
      return
    }

    reply = run(edit @state, :record(number))
    record = json.decode<Record>(reply.trim_prefix("OK "))
    edit entry = @entries[number - 1]
    expect record.cycle == number and record.program == entry.program
    expect record.load == entry.load and record.started_at == entry.started_at
    expect entry.reply is none or entry.reply == reply
    entry.reply = reply

    if is_failed_test(record) {
      recall = json.decode<Recall>(run(edit @state, :recall(number)).trim_prefix("OK "))
      expect recall == expected_recall(record.program, earlier)
    } else {
      expect run(edit @state, :recall(number)) fails :not_a_failed_test
    }

    earlier.push(record)
  }
}

// Works out a recall from the records of all the cycles before its test.
fn expected_recall(test: Program, earlier: [Record]) -> Recall {
  var recall = Recall { since: none, loads: [], complete: true }
  for record in earlier {
    if record.outcome is :failed { continue }
    if record.program == test {
      recall = Recall { since: record.cycle, loads: [], complete: true }
    }

    if not is_test(record.program) and record.load is some(load) {
      recall.loads.push(RecalledLoad { cycle: record.cycle, label: load.label })
    }
  }

  recall
}

// Whatever has happened, the load can be taken out within an hour of the cycle's end.
fn Inspector.empty_the_chamber(edit self) {
  @perform(:finish_cycle)
  for _ in 0..60 {
    if @load is none { return }
    for door in Door.all { @perform(:open(door)) }
    @perform(:unload)
    @perform(:wait(60))
  }

  panic("the load is trapped")
}

// ## Any session

test "no session breaks a rule or traps a load" (actions: List<Action>) {
  var inspector = Inspector {}
  for action in actions {
    inspector.perform(action)
    inspector.check_status()
    inspector.check_records()
  }

  inspector.empty_the_chamber()
  inspector.check_records()
}

// Unlike the sessions above, these get through many cycles.
test "any run of tests and loads owes and recalls what it should" (cycles: List<(Program, Fault)>) {
  var inspector = Inspector {}
  for (program, fault) in cycles {
    inspector.perform(:set(:leak(if fault is :leaking { 30 } else { 0 })))
    may_start = is_test(program) or inspector.owed.is_empty()
    inspector.perform(:load_and_start(program, 1))
    expect inspector.state.machine.is_running() == may_start
    if fault is :aborted(kind) { inspector.perform(:abort(kind)) }
    inspector.empty_the_chamber()
    inspector.perform(:close(:clean))
    inspector.check_status()
  }

  inspector.check_records()
}

test "every cycle ends at the extremes of every setting, whenever they're set" {
  var inspector = Inspector {}
  inspector.perform(
    :load_and_start(each(Program.solid_134, Program.liquid_121, Program.leak_test), each(1, 100))
  )
  for _ in 0..each(0, 2) { inspector.perform(:wait(240)) }
  inspector.perform(:set(:leak(each(0, 1000))))
  inspector.perform(:set(:steam_pressure(each(0, 600))))
  inspector.perform(:set(:steam_air(each(0, 100))))
  inspector.perform(:set(:superheat(each(0, 100))))
  inspector.empty_the_chamber()
}

// ## Liquids

test "a door that opens just after an early abort is safe" {
  var inspector = Inspector {}
  inspector.perform(:load_and_start(:liquid_121, 3))
  inspector.perform(:wait(9))
  inspector.perform(:abort(each(AbortKind.all)))
  inspector.perform(:finish_cycle)
  inspector.perform(:open(:dirty))
  expect inspector.open_doors.has(:dirty)
  inspector.perform(:wait(60))
  expect inspector.state.machine.reading().pressure == 101.3
}

test "a liquid neither boils nor is left in a vacuum, whenever ABORT now comes" (
  kg: Kilograms,
  setting: Setting?,
  seconds: u16,
) {
  var inspector = Inspector {}
  if setting is some(fault) { inspector.perform(:set(fault)) }
  inspector.perform(:load_and_start(:liquid_121, kg))
  for _ in 0..seconds {
    if inspector.state.machine.is_running() { inspector.wait_a_second() } else { break }
  }

  inspector.perform(:abort(:now))
  inspector.empty_the_chamber()
}

// The steam goes on heating it for a few seconds after that.
test "a liquid of any weight doesn't boil if it's vented at the last second below 90 °C" {
  var inspector = Inspector {}
  inspector.perform(:set(:steam_pressure(each(400, 600))))
  inspector.perform(:load_and_start(:liquid_121, each(1..=100)))
  var ahead = copy inspector.state.machine
  ahead.run_one_second()
  while ahead.reading().load < 90 {
    ahead.run_one_second()
    inspector.wait_a_second()
  }

  inspector.perform(:abort(:now))
  expect status_of(inspector.state).phase == :venting
  inspector.empty_the_chamber()
}

test "a liquid that's loaded straight after ABORT now and then vented peaks at 90.36 °C" {
  var inspector = Inspector {}
  actions: List<Action> = [
    :load_and_start(:solid_134, 1),
    :wait(250),
    :wait(250),
    :abort(:now),
    :wait(16),
    :open(:dirty),
    :unload,
    :set(:steam_pressure(500)),
    :load_and_start(:liquid_121, 4),
    :wait(99),
    :abort(:now),
  ]
  for action in actions { inspector.perform(action) }

  var peak = inspector.state.machine.reading().load
  for _ in 0..120 {
    inspector.wait_a_second()
    peak = max(peak, inspector.state.machine.reading().load)
  }

  expect peak == 90.36
}

test "a liquid that ABORT now has vented is already cooling when its door opens" {
  var inspector = Inspector {}
  actions: List<Action> = [
    :load_and_start(:liquid_121, 2),
    :wait(40),
    :abort(:now),
    :finish_cycle,
    :open(:dirty),
  ]
  for action in actions { inspector.perform(action) }
  opened_at = inspector.state.machine.reading().load
  inspector.wait_a_second()
  expect inspector.open_doors.has(:dirty) and inspector.state.machine.reading().load < opened_at
}

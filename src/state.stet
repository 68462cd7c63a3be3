// The state that all connections share. A change runs on a draft, so a command that's refused
// leaves the state as it was.
import shared_state { SharedState, Table, Visitor }
import ./conditions { Setting }
import ./cycles { AbortKind }
import ./loads { Label, Load }
import ./programs { Program }
import ./records { Recall, RecalledLoad, Record }
import ./refusal { Refusal }
import ./service
import ./sterilizer { Door, Sterilizer }

const max_records = 10_000  // Older ones are dropped.

pub shared port Shared = SharedState<State>

pub type State {
  pub readonly machine: Sterilizer = Sterilizer(),
  pub readonly clock: Size = 0,  // The simulated seconds since the server started.
  records: Table<Int, Record> = Table(),
}
  // **The latest 10,000 cycles to end each have a record, under their own number.** No others do.
  claim every number: Int {
    (@records.get(number) is not none) == is_kept(number, @machine)
      and if @records.get(number) is some(record) { record.cycle == number }
  }

  // **When a cycle ends, its record is made from it.**
  claim if @machine.cycle is some(cycle) and not cycle.is_running() {
    @records.get(cycle.number) is some(record) and records.describes(record, cycle)
  }

  // Each record describes its cycle in the history, and knows its test's last pass up to then.
  claim every number: Int {
    if @records.get(number) is some(record) {
      history = @machine.service.history
      1 <= number <= history.size
        and records.describes(record, history[number - 1])
        and service.is_latest(record.last_pass, history[..number], record.program, :passed)
    }
  }

  // **A record never changes afterwards.**
  claim every method { keeps_records(old self, self) }

  // A cycle keeps pace with the clock, and its record says when it started.
  claim every method {
    if old @machine.is_running() { start_time(self) == start_time(old self) }
  }

// When the latest cycle started.
spec fn start_time(state: State) -> Int? {
  cycle = state.machine.cycle else return none
  if cycle.is_running() { return state.clock - cycle.elapsed }
  record = state.records.get(cycle.number) else return none
  record.started_at
}

spec fn cycles_ended(machine: Sterilizer) -> Int {
  if machine.is_running() { machine.cycles_started - 1 } else { machine.cycles_started }
}

pub spec fn is_kept(number: Int, machine: Sterilizer) -> Bool {
  number >= 1 and cycles_ended(machine) - 10_000 < number <= cycles_ended(machine)
}

// Each record is just as it was, unless 10,000 later cycles have ended.
pub spec fn keeps_records(before: State, after: State) -> Bool {
  every number: Int {
    if before.records.get(number) is some(record) {
      after.records.get(number) == record or number <= cycles_ended(after.machine) - 10_000
    }
  }
}

// Whether a cycle still has its record, and was a test that failed other than by an abort.
pub spec fn may_recall(number: Int, machine: Sterilizer) -> Bool {
  is_kept(number, machine)
    and machine.service.history.get(number - 1) is some(cycle)
    and service.verdict(cycle, cycle.program) == :failed
}

// What a recall has to say, going by every cycle that there has been, even those that have expired.
pub spec fn is_recall_of(number: Int, recall: Recall, machine: Sterilizer) -> Bool {
  history = machine.service.history
  failed = history.get(number - 1) else return false
  first = (recall.since else 0) + 1
  service.is_latest(recall.since, history[..number - 1], failed.program, :passed)
    and recall.complete == (every cycle in first..number { is_kept(cycle, machine) })
    and lists_passed_loads(recall.loads, first, number, machine)
}

// Whether these are just the loads that passed in a span and still have records, oldest first.
spec fn lists_passed_loads(
  loads: [RecalledLoad],
  first: Int,
  end: Int,
  machine: Sterilizer,
) -> Bool {
  (every cycle in first..end {
    if kept_label(cycle, machine) is not none {
      any load in loads { load.cycle == cycle }
    }
  })
    and (every load in loads {
      first <= load.cycle < end and kept_label(load.cycle, machine) == load.label
    })
    and every at in 1..loads.size { loads[at - 1].cycle < loads[at].cycle }
}

// The label of the load that a cycle sterilized, if it did and its record is kept.
spec fn kept_label(number: Int, machine: Sterilizer) -> Label? {
  cycle = machine.service.history.get(number - 1) else return none
  if is_kept(number, machine) and cycle.has_sterilized() { cycle.load?.label } else { none }
}

pub fn State.new() -> State { State {} }

fn State.visit_tables(edit self, edit visitor: Visitor) { @records.visit(edit visitor) }

pub fn new() -> SharedState<State> { shared_state.new(State(), State.visit_tables) }

// ## The machine
// Other modules change it only through these, so that a cycle can't end without a record.

pub fn State.open(edit self, door: Door) { @machine.open(door) }

pub fn State.close(edit self, door: Door) { @machine.close(door) }

pub fn State.put_in(edit self, take load: Load) { @machine.put_in(load) }

pub fn State.take_out(edit self) -> Load { @machine.take_out() }

pub fn State.start(edit self, program: Program) -> Size { @machine.start(program) }

pub fn State.abort(edit self, kind: AbortKind) { @machine.abort(kind) }

pub fn State.set(edit self, setting: Setting) { @machine.set(setting) }

// ## Time and records

pub fn State.advance(edit self, seconds: Size) {
  claim @clock == old @clock + seconds

  for _ in 0..seconds {
    was_running = @machine.is_running()
    @clock += 1
    @machine.run_one_second()
    if was_running and @machine.cycle is some(cycle) and not cycle.is_running() {
      last_pass = @machine.service.last_pass(cycle.program)
      @records.put(cycle.number, records.of(cycle, @clock, last_pass))
      @records.remove(cycle.number - max_records)
    }
  }
}

pub fn State.record(self, number: Int) -> Record {
  claim succeeds == is_kept(number, @machine)
  claim if succeeds { result.cycle == number and @records.get(number) == result }

  if @records.get(number) is some(record) { return record }
  latest = @machine.cycles_started
  if not (1 <= number <= latest) { fail Refusal.no_such_cycle }
  fail if number == latest { Refusal.running } else { Refusal.expired }
}

pub fn State.recall(self, number: Int) -> Recall {
  claim succeeds == may_recall(number, @machine)
  claim if succeeds { is_recall_of(number, result, @machine) }

  failed = @failed_test(number)
  first = failed.first_in_doubt()
  var loads = List<RecalledLoad>()
  for cycle in max(first, number - max_records)..number {
    invariant lists_passed_loads(loads, first, cycle, @machine)

    if @records.get(cycle)?.sterilized_label() is some(label) {
      loads.push(RecalledLoad { cycle, label })
    }
  }

  // Records expire oldest first, so the rest of the span is there if its first one is.
  Recall { since: failed.last_pass, loads, complete: @records.has(first) }
}

// The most bytes that a recall's loads can take in JSON. This copies none of them, and is refused
// just as the recall would be.
pub fn State.max_recall_size(self, number: Int) -> Int {
  var size = 0
  for cycle in max(@failed_test(number).first_in_doubt(), number - max_records)..number {
    if @records.get(cycle)?.sterilized_label() is some(label) {
      size += records.max_recalled_size(label)
    }
  }

  size
}

fn State.failed_test(self, number: Int) -> Record {
  record = @record(number)
  if not service.is_failed_test(record.program, record.failure) { fail Refusal.not_a_failed_test }
  record
}

// Carries out each command, and words its reply. Nothing here waits.
import json { Json }
import ./conditions { Conditions }
import ./cycles { Phase }
import ./gauges { Reading }
import ./loads { Load }
import ./programs { Program }
import ./protocol { Command }
import ./state { State, is_kept, is_recall_of, keeps_records, may_recall }
import ./sterilizer { Door, Sterilizer }

// Returns the reply.
pub fn run(edit state: State, command: Command) -> Text {
  // **`RECORD n` replies with the record of cycle n,** and no command changes a record.
  claim if command is :record(number) { succeeds == is_kept(number, state.machine) }
  claim if command is :record(number) and succeeds {
    record = state.record(number)
    record.cycle == number and result == "OK {json.encode(record)}"
  }

  claim keeps_records(old state, state)

  // **`RECALL n` replies with the loads since that test last passed.**
  claim if command is :recall(number) { succeeds == may_recall(number, state.machine) }
  claim if command is :recall(number) and succeeds {
    recall = state.recall(number)
    is_recall_of(number, recall, state.machine) and result == "OK {json.encode(recall)}"
  }

  // `START` replies with the number of the cycle that it started.
  claim if command is :start(program) and succeeds {
    state.machine.cycle is some(cycle)
      and cycle.program == program
      and result == "OK {cycle.number}"
  }

  // A door opens only when it's asked to.
  claim if state.machine.open_door is some(door) and old state.machine.open_door != door {
    command == :open(door)
  }

  // **A command is accepted when it should be, and then it takes effect.**
  spec before = old state.machine
  claim match command {
    :open(door) => if succeeds {
      state.machine.open_door == door
    } else {
      not sterilizer.is_way_out(before, door)
    }
    :close(door) => succeeds and state.machine.open_door != door
    :load(load) => succeeds == (before.open_door == :dirty and before.load is none)
      and if succeeds { state.machine.load == load }
    :unload => succeeds == (before.open_door is not none and before.load is not none)
      and if succeeds { state.machine.load is none }
    :start(program) => succeeds == sterilizer.may_start(before, program)
    :abort(kind) => succeeds == before.is_running()
      and if succeeds { sterilizer.is_aborted(before, state.machine, kind) }
    :advance(seconds) => succeeds and state.clock == old state.clock + seconds
    :status | :set(_) => succeeds
    :record(_) | :recall(_) => true
  }

  match command {
    :status => return "OK {json.encode(status_of(state))}"
    :open(door) => state.open(door)
    :close(door) => state.close(door)
    :load(load) => state.put_in(load)
    :unload => return "OK {json.encode(state.take_out())}"
    :start(program) => return "OK {state.start(program)}"
    :abort(kind) => state.abort(kind)
    :record(cycle) => return "OK {json.encode(state.record(cycle))}"
    :recall(cycle) => return "OK {json.encode(state.recall(cycle))}"
    :set(setting) => state.set(setting)
    :advance(seconds) => state.advance(seconds)
  }

  "OK"
}

type DoorStatus = open | unlocked | locked

data Status is Json {
  clock: Size,
  cycle: Size?,
  phase: Phase?,
  out_of_service: List<Program>?,
  dirty_door: DoorStatus,
  clean_door: DoorStatus,
  load: Load?,
  gauges: Reading,
  conditions: Conditions,
}

fn status_of(state: State) -> Status {
  machine = state.machine
  owed = machine.service.owed_tests()
  Status {
    clock: state.clock,
    cycle: machine.cycle?.number,
    phase: machine.cycle?.phase(),
    out_of_service: if owed.is_empty() { none } else { owed },
    dirty_door: door_status(machine, :dirty),
    clean_door: door_status(machine, :clean),
    load: machine.load,
    gauges: machine.reading(),
    conditions: machine.conditions(),
  }
}

fn door_status(machine: Sterilizer, door: Door) -> DoorStatus {
  if machine.open_door == door { return :open }
  if machine.door_lock(door) is none { :unlocked } else { :locked }
}

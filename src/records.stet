// What the tracking software is told about a cycle that has ended.
import json { Json }
import ./cycles { Cycle, Failure, Hold, Step }
import ./gauges { Kpa }
import ./loads { Label, Load }
import ./programs { Program }

pub type Outcome = passed | failed

pub data Record {
  cycle: Size,
  outcome: Outcome,
  failure: Failure?,
  program: Program,
  load: Load?,
  started_at: Size,  // By the simulated clock. The other times count from here.
  seconds: Size,
  hold: Hold?,
  rise: Kpa?,
  steps: List<Step>,

  // For a test, the number of its latest pass when this cycle ended. A recall needs that even
  // after the pass's own record has expired.
  last_pass: Size? = none,
}

pub Record is Json { skip last_pass }

// The loads that passed between a failed test and the last pass of that test.
pub data Recall { since: Size?, loads: List<RecalledLoad>, complete: Bool }
pub Recall is Json

pub data RecalledLoad { cycle: Size, label: Label }

const max_escape_size = 6  // JSON writes a control character as `\u0001`.

// `{"cycle":,"label":""},` takes 22 bytes, which leaves 18 for the digits of any cycle's number.
const max_size_around_label = 40

// The most bytes that a load with this label can add to a recall's JSON.
pub fn max_recalled_size(label: Label) -> Int {
  max_escape_size * label.size + max_size_around_label
}

// Whether a record gives everything that its cycle did.
pub spec fn describes(record: Record, cycle: Cycle) -> Bool {
  record.cycle == cycle.number
    and record.program == cycle.program
    and record.load == cycle.load
    and (record.outcome is :passed) == cycle.has_passed()
    and record.failure == cycle.failure
    and record.seconds == cycle.elapsed
    and record.hold == cycle.hold
    and record.rise == cycle.rise
    and record.steps == cycle.steps()
}

pub fn of(cycle: Cycle, ended_at: Size, last_pass: Size?) -> Record {
  require not cycle.is_running()

  claim describes(result, cycle) and result.started_at + result.seconds == ended_at
  claim result.last_pass == last_pass

  // A record gives either a pass with a full hold or a small rise, or the cycle's first failure.
  claim (result.outcome is :passed) == (result.failure is none)
  claim if result.outcome is :passed {
    if result.program is :leak_test {
      result.rise is some(rise) and rise <= 1.3
    } else {
      result.hold?.seconds == cycles.full_hold(result.program)
    }
  }

  Record {
    cycle: cycle.number,
    outcome: if cycle.has_passed() { :passed } else { :failed },
    failure: cycle.failure,
    program: cycle.program,
    load: cycle.load,
    started_at: ended_at - cycle.elapsed,
    seconds: cycle.elapsed,
    hold: cycle.hold,
    rise: cycle.rise,
    steps: cycle.steps(),
    last_pass,
  }
}

// Returns none unless the cycle sterilized a load.
pub fn Record.sterilized_label(self) -> read Label? {
  if @outcome is not :passed or @program.is_test { return none }
  (try @load).label
}

// The first cycle that this test puts in doubt, if it failed.
pub fn Record.first_in_doubt(self) -> Int { (@last_pass else 0) + 1 }

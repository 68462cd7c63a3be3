// Whether the machine may be used, going by how each of its tests last ended.
import ./cycles { Cycle, Failure }
import ./programs { Program }

// Each map has the number of a test's latest cycle to end that way. An abort is in neither.
pub type Service {
  last_passes: Map<Program, Size> = Map(),
  last_failures: Map<Program, Size> = Map(),
  pub readonly history: ProofOnly<List<Cycle>> = proof_only([]),  // Each that has ended, from 1.
}
  claim every test: Program {
    is_latest(@last_passes.get(test), @history, test, :passed)
      and is_latest(@last_failures.get(test), @history, test, :failed)
  }

pub type Verdict = passed | failed

// How a cycle that has ended came out as this test. It's none if it's something else, or aborted.
pub spec fn verdict(cycle: Cycle, test: Program) -> Verdict? {
  if cycle.program != test or programs.is_for_loads(test) { return none }
  failure = cycle.failure else return :passed
  if failure.reason is :aborted { none } else { :failed }
}

// Whether a number is that of the last cycle with this verdict, or is none if there wasn't one.
pub spec fn is_latest(number: Size?, history: [Cycle], test: Program, wanted: Verdict) -> Bool {
  (if number is some(last) {
    1 <= last <= history.size and verdict(history[last - 1], test) == wanted
  }) and every at in (number else 0)..history.size { verdict(history[at], test) != wanted }
}

// Whether a test has failed, and hasn't passed since.
pub spec fn is_owed(history: [Cycle], test: Program) -> Bool {
  any at in 0..history.size {
    verdict(history[at], test) == :failed
      and every later in at..history.size { verdict(history[later], test) != :passed }
  }
}

pub spec fn is_in_service(history: [Cycle]) -> Bool {
  not is_owed(history, :leak_test) and not is_owed(history, :bowie_dick)
}

pub fn Service.new() -> Service { Service {} }

// Takes account of a cycle that has just ended.
pub fn Service.note(edit self, cycle: Cycle) {
  proved require not cycle.is_running() and cycle.number == @history.size + 1
  claim @history == old @history + [cycle]

  @history = proof_only(@history + [cycle])
  if is_failed_test(cycle.program, cycle.failure) {
    @last_failures[cycle.program] = cycle.number
  } else if cycle.program.is_test and cycle.has_passed() {
    @last_passes[cycle.program] = cycle.number
  }
}

// Whether a cycle that ended this way takes the machine out of service, and has a recall. An abort
// shows nothing about the machine, so it doesn't count.
pub fn is_failed_test(program: Program, failure: Failure?) -> Bool {
  program.is_test and failure is some(first) and first.reason is not :aborted
}

pub fn Service.last_pass(self, test: Program) -> Size? { @last_passes.get(test) }

// The tests that have failed and haven't passed since. The machine is out of service while there
// are any.
pub fn Service.owed_tests(self) -> List<Program> {
  claim every test: Program { result.has(test) == is_owed(@history, test) }
  claim result.is_empty() == is_in_service(@history)

  Program.all.filter(test => @owes(test))
}

fn Service.owes(self, test: Program) -> Bool {
  claim result == is_owed(@history, test)

  failed = @last_failures.get(test) else return false
  passed = @last_passes.get(test) else return true
  passed < failed
}

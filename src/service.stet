// Whether the machine may be used, going by how each of its tests last ended.
import ./cycles { Cycle }
import ./programs { Program }

// Each map has the number of a test's latest cycle to end that way. An abort is in neither.
pub type Service {
  last_passes: Map<Program, Size> = Map(),
  last_failures: Map<Program, Size> = Map(),
}

pub fn Service.new() -> Service { Service {} }

// Takes account of a cycle that has just ended.
pub fn Service.note(edit self, cycle: Cycle) {
  if not cycle.program.is_test { return }
  if cycle.has_passed() {
    @last_passes[cycle.program] = cycle.number
  } else if cycle.failure?.reason != :aborted {
    @last_failures[cycle.program] = cycle.number
  }
}

pub fn Service.last_pass(self, test: Program) -> Size? { @last_passes.get(test) }

// The tests that have failed and haven't passed since. The machine is out of service while there
// are any.
pub fn Service.owed_tests(self) -> List<Program> { Program.all.filter(test => @owes(test)) }

fn Service.owes(self, test: Program) -> Bool {
  failed = @last_failures.get(test) else return false
  passed = @last_passes.get(test) else return true
  passed < failed
}

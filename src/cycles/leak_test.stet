// How a leak test runs until it's ready to vent. It pumps the empty chamber down, shuts every
// valve and watches the pressure. A failure skips to venting.
part of cycles

// These are in seconds.
const leak_pumping_limit = 300
const leak_settling_time = 300
const leak_measuring_time = 600

// It pumps down to the first of these, and may settle as high as the second.
const leak_test_vacuum: Kpa = 7
const max_settled_pressure: Kpa = 10
const max_rise: Kpa = 1.3

type LeakTest = pumping | settling | measuring(from: Kpa)

fn LeakTest.phase(self) -> Phase {
  match self {
    :pumping => :pumping
    :settling => :settling
    :measuring(_) => :measuring
  }
}

fn LeakTest.valves(self) -> Valves {
  if self is :pumping { :pump } else { :shut }
}

// A shut phase always runs for its full time, and only its last reading counts.
fn LeakTest.decide(self, now: Observation) -> Decision {
  pressure = now.reading.pressure
  stay = Decision { next: :leak_test(self) }
  match self {
    :pumping => {
      if pressure <= leak_test_vacuum { return Decision { next: :leak_test(:settling) } }
      if now.seconds_in_phase < leak_pumping_limit { return stay }
      Decision { next: :venting, fault: :no_vacuum }
    }
    :settling => {
      if now.seconds_in_phase < leak_settling_time { return stay }
      if pressure > max_settled_pressure { return Decision { next: :venting, fault: :leak } }
      Decision { next: :leak_test(:measuring(pressure)) }
    }
    :measuring(from) => {
      if now.seconds_in_phase < leak_measuring_time { return stay }
      rise = pressure - from
      Decision { next: :venting, rise, fault: if rise > max_rise { :leak } else { none } }
    }
  }
}

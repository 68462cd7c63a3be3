// These tests give the controller made-up readings, to reach its exact limits.
const vacuum = Reading { pressure: 5, saturation: 32.88, chamber: 33, drain: 33, load: 60 }
const good = Reading { pressure: 317.8, saturation: 135.5, chamber: 135.5, drain: 135.4, load: 135 }

const good_at_121 = Reading {
  pressure: 215,
  saturation: 122.5,
  chamber: 122.5,
  drain: 122.4,
  load: 122,
}

const vented = Reading { pressure: 101.3, saturation: 99.97, chamber: 40, drain: 20, load: 60 }

fn started(program: Program = :solid_134) -> Cycle {
  kind = loads.LoadKind.all.first_where(kind => program.suits(kind))
  Cycle(1, program, kind.map(suited => Load { label: "x", kind: suited, kg: 7 }))
}

fn at(pressure: Kpa) -> Reading { Reading { ..vented, pressure } }

fn Cycle.feed(edit self, seconds: Int, reading: Reading) {
  for _ in 0..seconds { @observe(reading) }
}

fn Cycle.reason(self) -> Reason? { @failure?.reason }

// Returns a cycle that's 9 seconds old, and has just reached its pressure.
fn at_pressure() -> Cycle {
  var cycle = started()
  for _ in 0..4 {
    expect cycle.valves() == :pump
    cycle.observe(vacuum)
    expect cycle.valves() == :steam(120)
    cycle.observe(Reading { ..vacuum, pressure: 119 })
  }

  expect cycle.phase() == :heating
  cycle.observe(good)
  cycle
}

// Gives each earlier phase just what it's waiting for.
fn Cycle.hurry_to(edit self, phase: Phase) {
  while @phase() != phase {
    @observe(match @progress.stage {
      :leak_test(_) => at(7)
      :steam(run) => match run.phase {
        :pumping | :drying => at(run.recipe.pulses().trough)
        :steaming | :heating | :equalizing | :holding => if run.recipe.temperature == 134 {
          good
        } else {
          good_at_121
        }
        :cooling => vented
      }
      :venting | :done => vented
    })
  }
}

fn Cycle.finish(edit self) {
  while @phase() is :drying { @observe(vacuum) }
  @observe(vented)
  expect not @is_running()
}

// ## Pulses and heating

test "every pulse has to reach its trough, and come within 1 kPa of its crest" {
  programs: List<(Program, Int, Kpa, Kpa)> = [
    (:solid_134, 4, 10, 120),
    (:solid_121, 4, 10, 120),
    (:liquid_121, 17, 110, 200),
    (:bowie_dick, 4, 10, 120),
  ]
  (program, count, trough, crest) = each(programs)
  var cycle = started(program)
  for pulse in 0..count {
    if pulse > 0 or program is not :liquid_121 {  // A liquid starts below its trough.
      cycle.observe(at(trough + 0.1))
      expect cycle.phase() == :pumping
      cycle.observe(at(trough))
    }

    cycle.observe(at(crest - 1.1))
    expect cycle.phase() == :steaming and cycle.valves() == :steam(crest)
    cycle.observe(at(crest - 1))
  }

  expect cycle.phase() == :heating
}

test "each half of a pulse may take 5 minutes, and heating may take 15" {
  limits: List<(Phase, Int, Reason)> = [
    (:pumping, 300, :no_vacuum),
    (:steaming, 300, :weak_steam),
    (:heating, 900, :weak_steam),
  ]
  (phase, limit, reason) = each(limits)
  var cycle = started(each(Program.all.filter(program => program is not :leak_test)))
  cycle.hurry_to(phase)
  start = cycle.elapsed
  stuck = at(115)
  cycle.feed(limit, stuck)
  expect cycle.failure == Failure { reason, second: start + limit, phase, gauges: stuck }
}

// ## The hold

test "the hold is timed from when the coldest probe comes into range" {
  var cycle = at_pressure()
  cycle.feed(100, Reading { ..good, load: 133.99 })
  expect cycle.hold is none

  cycle.observe(Reading { ..good, load: 134 })
  cycle.feed(179, good)
  expect cycle.phase() == :holding
  cycle.observe(good)
  expect cycle.hold == Hold { start: 110, seconds: 180, coldest: 134, hottest: 135.5 }
  expect cycle.phase() == :drying and not cycle.has_passed()

  cycle.finish()
  expect cycle.has_passed()
}

test "a hold keeps the extremes of any probe, at its first, middle or last second" {
  (warm, hottest) = each(
    (Reading { ..good, chamber: 136.2 }, Celsius(136.2)),
    (Reading { ..good, drain: 136.3 }, Celsius(136.3)),
    (Reading { ..good, load: 137 }, Celsius(137)),
  )
  (warm_at, cool_at) = each((0, 90), (90, 180), (180, 0))
  cool = Reading { ..good, drain: 134.6 }
  var cycle = at_pressure()
  for second in 0..=180 {
    cycle.observe(if second == warm_at { warm } else if second == cool_at { cool } else { good })
  }

  expect cycle.hold == Hold { start: 10, seconds: 180, coldest: 134.6, hottest }
}

test "one bad reading at any second of the hold fails the cycle" {
  seconds = each(1..=180)
  var cycle = at_pressure()
  cycle.feed(seconds, good)
  bad = Reading { ..good, load: 133.99 }
  cycle.observe(bad)
  cycle.feed(200, good)
  cycle.finish()
  expect cycle.failure
    == Failure { reason: :too_cold, second: 10 + seconds, phase: :holding, gauges: bad }
  expect cycle.hold?.seconds == seconds - 1 and not cycle.has_passed()
}

// ## Faults and their reasons

test "the steam is judged once the probes have caught up with it" {
  var cycle = at_pressure()
  cycle.feed(14, Reading { ..good, drain: 130 })
  expect cycle.reason() is none
  cycle.observe(Reading { ..good, drain: 130 })
  expect cycle.reason() == :trapped_air
}

test "bad steam is put down to a lost pressure until that has been back for 15 seconds" {
  (fault, reason) = each(
    (Reading { ..good, drain: 134.4 }, Reason.trapped_air),
    (Reading { ..good, chamber: 136.6 }, Reason.superheated),
  )
  waiting = each(good, Reading { ..good, load: 130 })  // The first of these starts the hold.
  seconds_back = each(1, 14, 15)
  var cycle = at_pressure()
  cycle.feed(20, waiting)
  cycle.observe(Reading { ..waiting, pressure: 316.7 })
  cycle.feed(seconds_back - 1, waiting)
  cycle.observe(fault)
  expect cycle.reason() == if seconds_back < 15 { Reason.weak_steam } else { reason }
}

test "a load that stays cold is blamed only if the pressure is up" {
  (reading, reason) = each(
    (Reading { ..good, load: 130 }, Reason.cold_load),
    (
      Reading { pressure: 270.3, saturation: 130, chamber: 130, drain: 130, load: 130 },
      Reason.weak_steam,
    ),
  )
  var cycle = at_pressure()
  cycle.feed(599, reading)
  expect cycle.reason() is none
  cycle.observe(reading)
  expect cycle.reason() == reason
}

test "the first reason is kept" {
  var cycle = started()
  cycle.feed(300, vented)
  expect cycle.reason() == :no_vacuum
  first = cycle.failure

  cycle.abort(vented, :plain)
  cycle.feed(301, vented)
  expect cycle.failure == first and not cycle.is_running()
}

// ## Drying

test "drying takes 5 minutes, and has to stay at 10 kPa or less from its 150th second" {
  pressure = each(Kpa(10), Kpa(10.1))
  second = each(1, 149, 150, 151, 299, 300)
  var cycle = started(each(Program.solid_134, Program.solid_121, Program.bowie_dick))
  cycle.hurry_to(:drying)
  start = cycle.elapsed
  for now in 1..=300 {
    expect cycle.phase() == :drying and cycle.valves() == :pump
    cycle.observe(at(if now == second { pressure } else { 10 }))
  }

  expect cycle.phase() == :venting
  if pressure == 10 or second < 150 {
    expect cycle.failure is none
  } else {
    expect cycle.failure == Failure {
      reason: :no_vacuum,
      second: start + second,
      phase: :drying,
      gauges: at(pressure),
    }
  }
}

// ## Liquids

test "a liquid fails as soon as it's below 95 kPa" {
  var cycle = started(:liquid_121)
  cycle.hurry_to(each(Phase.steaming, Phase.heating, Phase.equalizing))
  cycle.observe(at(95))
  expect cycle.reason() is none
  cycle.observe(at(94.9))
  expect cycle.reason() == :weak_steam and cycle.valves() == :cool(215)
}

test "a liquid has an hour to come into range" {
  var cycle = started(:liquid_121)
  cycle.hurry_to(:equalizing)
  cycle.feed(3599, Reading { ..good_at_121, load: 120.99 })
  expect cycle.reason() is none
  cycle.observe(Reading { ..good_at_121, load: 120.99 })
  expect cycle.reason() == :cold_load
}

test "a liquid is cooled under air pressure until every probe is below 90 °C" {
  var cycle = started(:liquid_121)
  cycle.hurry_to(:cooling)
  cool = Reading { ..good_at_121, chamber: 89.99, drain: 89.99, load: 89.99 }
  cycle.feed(
    3600,
    each(
      Reading { ..cool, chamber: 90 },
      Reading { ..cool, drain: 90 },
      Reading { ..cool, load: 90 },
    ),
  )
  expect cycle.valves() == :cool(215)
  cycle.observe(cool)
  expect cycle.valves() == :vent
}

test "an abort fails a liquid that's cooling after a full hold" {
  var cycle = started(:liquid_121)
  cycle.hurry_to(:cooling)
  cycle.abort(good_at_121, :plain)
  expect cycle.reason() == :aborted and cycle.valves() == :cool(215)
}

test "ABORT now does just what ABORT does to a liquid at 90 °C" {
  var cycle = started(:liquid_121)
  cycle.hurry_to(each(Phase.all.filter(p => p is not :drying | :settling | :measuring | :done)))
  was_venting = cycle.phase() is :venting
  hot = Reading { ..vented, load: 90 }
  var plain = copy cycle
  plain.abort(hot, :plain)
  cycle.abort(hot, :now)
  expect cycle.failure == plain.failure and cycle.progress == plain.progress
  expect cycle.valves() == if was_venting { :vent } else { :cool(215) }
}

// ## Aborts

test "an abort is recorded in any phase, and doesn't undo venting" {
  phase = each(Phase.all.filter(phase => phase is not :cooling | :settling | :measuring | :done))
  var cycle = started()
  cycle.hurry_to(phase)
  cycle.abort(good, :plain)
  expect cycle.failure == Failure { reason: :aborted, second: cycle.elapsed, phase, gauges: good }
  expect cycle.phase() == if phase is :venting { :venting } else { :drying }
}

test "a cycle can be aborted until it's done" {
  var cycle = at_pressure()
  cycle.feed(181, good)
  var aborted = copy cycle
  aborted.abort(good, :plain)
  aborted.finish()
  expect aborted.reason() == :aborted

  cycle.finish()
  expect cycle.abort(vented, :plain) fails :not_running
  expect cycle.has_passed()
}

test "aborting a cycle that has already failed changes nothing" {
  var cycle = started(each(Program.all))
  cycle.feed(310, at(115))
  before = copy cycle
  cycle.abort(vented, :plain)
  expect cycle.failure == before.failure and cycle.progress == before.progress
}

test "ABORT now goes from any phase straight to venting, and a later abort changes nothing" {
  phases: List<(Program, List<Phase>)> = [
    (:solid_134, [:pumping, :steaming, :heating, :equalizing, :holding, :drying, :venting]),
    (:liquid_121, [:pumping, :steaming, :heating, :equalizing, :holding, :cooling, :venting]),
    (:leak_test, [:pumping, :settling, :measuring, :venting]),
  ]
  (program, its_phases) = each(phases)
  phase = each(its_phases)
  var cycle = started(program)
  cycle.hurry_to(phase)
  second = cycle.elapsed
  gauges = Reading { ..good, load: if program is :liquid_121 { 89.99 } else { 135 } }
  var steps = copy cycle.steps()
  if phase is not :venting { steps.push(Step { second, phase: :venting, gauges }) }

  cycle.abort(gauges, :now)
  cycle.abort(good, each(AbortKind.all))
  expect cycle.failure == Failure { reason: :aborted, second, phase, gauges }
  expect cycle.steps() == steps and cycle.valves() == :vent
  cycle.finish()
  expect not cycle.has_passed()
}

test "ABORT now cuts short the wind-down of a cycle that has failed, and keeps its failure" {
  var cycle = started(each(Program.all))
  cycle.feed(310, Reading { ..good_at_121, pressure: 115 })
  first = cycle.failure
  cycle.abort(vented, :now)
  expect first?.second == 300 and cycle.failure == first and cycle.phase() == :venting
}

// ## Leak tests

test "a leak test has 5 minutes to pump down to 7 kPa" {
  pressure = each(Kpa(7), Kpa(7.1))
  var cycle = started(:leak_test)
  cycle.feed(299, at(7.1))
  expect cycle.phase() == :pumping and cycle.valves() == :pump
  cycle.observe(at(pressure))
  if pressure == 7 {
    expect cycle.phase() == :settling and cycle.reason() is none
  } else {
    expect cycle.reason() == :no_vacuum and cycle.phase() == :venting
  }
}

test "settling takes 5 minutes shut, and has to end at 10 kPa or less" {
  pressure = each(Kpa(10), Kpa(10.1))
  var cycle = started(:leak_test)
  cycle.hurry_to(:settling)
  cycle.feed(299, at(50))
  expect cycle.phase() == :settling and cycle.valves() == :shut
  cycle.observe(at(pressure))
  if pressure == 10 {
    expect cycle.phase() == :measuring and cycle.reason() is none
  } else {
    expect cycle.failure
      == Failure { reason: :leak, second: 301, phase: :settling, gauges: at(pressure) }
    expect cycle.phase() == :venting and cycle.rise is none
  }
}

test "measuring takes 10 minutes shut, and allows a rise of 1.3 kPa from its own start" {
  rise = each(Kpa(-0.2), Kpa(0), Kpa(1.3), Kpa(1.4))
  var cycle = started(:leak_test)
  cycle.hurry_to(:settling)
  cycle.feed(299, at(8))
  cycle.observe(at(9.5))
  cycle.feed(599, at(50))
  expect cycle.phase() == :measuring and cycle.valves() == :shut and cycle.rise is none
  cycle.observe(at(rise + 9.5))
  expect cycle.phase() == :venting and cycle.rise == rise

  cycle.finish()
  if rise <= 1.3 {
    expect cycle.has_passed() and not cycle.has_sterilized()
  } else {
    expect cycle.reason() == :leak and cycle.failure?.phase == :measuring
  }
}

test "an aborted leak test vents, and has a rise only if it measured in full" {
  phase = each(Phase.pumping, Phase.settling, Phase.measuring, Phase.venting)
  var cycle = started(:leak_test)
  cycle.hurry_to(phase)
  if phase is :measuring { cycle.feed(599, at(7)) }
  cycle.abort(at(7), :plain)
  expect cycle.valves() == :vent
  cycle.finish()
  expect cycle.reason() == :aborted and cycle.failure?.phase == phase
  expect (cycle.rise is not none) == (phase is :venting)
}

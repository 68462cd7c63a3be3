// What the claims in cycles.stet mean. Nothing here is built into the program, and the limits are
// written out again so that a slip in the controller can't change them too.
part of cycles

// ## The program

// A liquid gets its own program, and is cooled where any other load is dried. A leak test alone has
// no load. It has no steam, hold or drying, and nothing else measures.
spec fn Cycle.follows_its_program(self) -> Bool {
  (@program is :liquid_121) == (@load?.kind == :liquid)
    and @progress.phase() != (if @load?.kind == :liquid { Phase.drying } else { Phase.cooling })
    and (@program is :leak_test) == (@load is none)
    and (if @program is :leak_test {
      @hold is none and @progress.phase() is :pumping | :settling | :measuring | :venting | :done
    } else {
      @rise is none and @progress.phase() is not :settling | :measuring
    })
    and match @progress.stage {
      :steam(run) => @program is not :leak_test and @program.recipe == run.recipe
      :leak_test(_) => @program is :leak_test
      :venting | :done => true
    }
}

// **A cycle gets past its hold, or its measuring, only by finishing it or by failing.**
spec fn Cycle.winds_down_only_if_finished_or_failed(self) -> Bool {
  match @progress.phase() {
    :pumping | :steaming | :heating | :equalizing | :settling | :measuring =>
      @hold is none and @rise is none and @failure is none
    :holding => @hold is some(hold)
      and hold.start == @progress.phase_start
      and hold.start + hold.seconds == @elapsed
      and hold.seconds < full_hold(@program)
      and @failure is none
    :drying | :cooling | :venting | :done => @failure is not none
      or @hold?.seconds == full_hold(@program)
      or (@rise is some(rise) and rise <= 1.3)
  }
}

pub spec fn is_venting(cycle: Cycle) -> Bool { cycle.progress.phase() is :venting | :done }

// ## Pulses

// The pump stops as soon as a liquid is down to 110 kPa, which is above the room's pressure.
spec fn Cycle.pumps_a_liquid_only_above_110_kpa(self) -> Bool {
  if @load?.kind == :liquid and @progress.phase() is :pumping {
    @elapsed > 0 and @readings[@elapsed - 1].pressure > 110
  }
}

// Until the hold, the controller's count of pulses agrees with the gauge.
spec fn Cycle.has_counted_its_pulses(self) -> Bool {
  if @progress.stage is :steam(run) {
    match run.phase {
      :pumping => half_pulses(@program, @readings) == 2 * run.pulses_done
      :steaming => half_pulses(@program, @readings) == 2 * run.pulses_done + 1
      :heating | :equalizing => has_had_all_pulses(@program, @readings)
      :holding | :drying | :cooling => true
    }
  }
}

// **The hold comes only after all of the pulses,** as the pressure gauge showed them.
spec fn Cycle.holds_only_after_all_pulses(self) -> Bool {
  if @hold is some(hold) { has_had_all_pulses(@program, @readings[..hold.start - 1]) }
}

spec fn has_had_all_pulses(program: Program, readings: [Reading]) -> Bool {
  half_pulses(program, readings) >= 2 * if program is :liquid_121 { 17 } else { 4 }
}

// How often the pressure fell to the trough, or then rose to within 1 kPa of the crest. A liquid
// starts below its trough. This shares no limit with the code that it judges.
spec fn half_pulses(program: Program, readings: [Reading]) -> Int {
  last = readings.last() else return if program is :liquid_121 { 1 } else { 0 }
  before = half_pulses(program, readings[..readings.size - 1])
  trough: Kpa = if program is :liquid_121 { 110 } else { 10 }
  crest: Kpa = if program is :liquid_121 { 200 } else { 120 }
  has_turned = if before % 2 == 0 { last.pressure <= trough } else { last.pressure >= crest - 1 }
  if has_turned { before + 1 } else { before }
}

// ## The hold and drying

pub spec fn full_hold(program: Program) -> Int {
  if program is :solid_134 { 3 * 60 } else if program is :bowie_dick { 210 } else { 15 * 60 }
}

// **The hold is unbroken.** Every reading in it was in range and saturated.
spec fn Cycle.has_an_unbroken_hold(self) -> Bool {
  if @hold is some(hold) {
    1 <= hold.start
      and hold.start + hold.seconds <= @elapsed
      and every second in hold.start..=hold.start + hold.seconds {
        programs.is_sterilizing(@program, @readings[second - 1])
      }
  }
}

// The hold's coldest and hottest are the extremes of every probe over all of it.
spec fn Cycle.has_the_extremes_of_its_hold(self) -> Bool {
  if @hold is some(hold) {
    held = @readings[hold.start - 1..hold.start + hold.seconds]
    (every reading in held { probes_are_within(reading, hold.coldest, hold.hottest) })
      and (any reading in held { a_probe_shows(reading, hold.coldest) })
      and (any reading in held { a_probe_shows(reading, hold.hottest) })
  }
}

spec fn probes_are_within(reading: Reading, low: Celsius, high: Celsius) -> Bool {
  low <= reading.chamber <= high and low <= reading.drain <= high and low <= reading.load <= high
}

spec fn a_probe_shows(reading: Reading, temperature: Celsius) -> Bool {
  reading.chamber == temperature or reading.drain == temperature or reading.load == temperature
}

// **Any load but a liquid passes only after 5 minutes of drying, with every reading from the
// 150th second on at 10 kPa or less.**
spec fn Cycle.passes_only_if_dried(self) -> Bool {
  if @load?.kind != :liquid and @failure is none and @hold is some(hold) {
    start = hold.start + full_hold(@program)
    end = start + 5 * 60
    (every second in start + 150..=min(end, @elapsed) { @readings[second - 1].pressure <= 10 })
      and if is_venting(self) {
        end <= @elapsed
      } else {
        @progress.phase() is :holding or (@progress.phase_start == start and @elapsed < end)
      }
  }
}

// ## The leak test

// **A leak test's rise is over 10 full minutes shut,** which began once it had settled.
spec fn Cycle.has_a_rise_only_after_10_minutes_shut(self) -> Bool {
  if @rise is some(rise) {
    any start in 1..=@elapsed - 10 * 60 {
      has_settled(@readings, @valves_used, start)
        and was_shut(@valves_used, start, start + 10 * 60)
        and rise == @readings[start + 10 * 60 - 1].pressure - @readings[start - 1].pressure
    }
  }
}

// Until then, it has been shut since its phase began, on a reading that allowed that.
spec fn Cycle.is_shut_while_it_measures(self) -> Bool {
  if @progress.phase() is :settling | :measuring {
    start = @progress.phase_start
    1 <= start <= @elapsed
      and was_shut(@valves_used, start, @elapsed)
      and @progress.steps.last()?.gauges == @readings[start - 1]
      and if @progress.stage is :leak_test(:measuring(from)) {
        @elapsed < start + 10 * 60
          and has_settled(@readings, @valves_used, start)
          and from == @readings[start - 1].pressure
      } else {
        @elapsed < start + 5 * 60 and @readings[start - 1].pressure <= 7
      }
  }
}

// Whether a second ends 5 minutes shut, which began at 7 kPa or less and ended at 10 or less.
spec fn has_settled(readings: [Reading], valves: [Valves], second: Int) -> Bool {
  5 * 60 < second <= readings.size
    and readings[second - 5 * 60 - 1].pressure <= 7
    and was_shut(valves, second - 5 * 60, second)
    and readings[second - 1].pressure <= 10
}

// Whether every valve was shut from one second's reading to another's.
spec fn was_shut(valves: [Valves], from: Int, to: Int) -> Bool {
  0 <= from <= to <= valves.size and every at in from..to { valves[at] is :shut }
}

// ## Failures

// Unless the cycle was aborted, its failure has that second's reading, which bears out the
// reason. Weak steam may have got its pressure back by then.
spec fn Cycle.has_readings_that_bear_out_its_failure(self) -> Bool {
  if @failure is some(failure) and failure.reason is not :aborted {
    1 <= failure.second <= @elapsed
      and failure.gauges == @readings[failure.second - 1]
      and (programs.is_shown(failure.reason, @program, failure.gauges)
        or is_after_a_dip(failure, @program, @readings)
        or shows_a_leak(failure, @rise))
  }
}

// A loss of pressure is one that the gauge showed.
spec fn Cycle.notes_only_a_real_loss_of_pressure(self) -> Bool {
  if @progress.stage is :steam(run) and run.pressure_lost_at is some(second) {
    1 <= second <= @elapsed and not programs.is_up_to_pressure(@program, @readings[second - 1])
  }
}

// Whether a failure is for weak steam, with a pressure that was too low in its last 15 seconds.
spec fn is_after_a_dip(failure: Failure, program: Program, readings: [Reading]) -> Bool {
  failure.reason is :weak_steam
    and failure.phase is :equalizing | :holding
    and any at in max(failure.second - 15, 0)..failure.second {
      not programs.is_up_to_pressure(program, readings[at])
    }
}

// Whether a failure is for a leak, with a pressure that settled too high or then rose too far.
spec fn shows_a_leak(failure: Failure, rise: Kpa?) -> Bool {
  failure.reason is :leak
    and if rise is some(measured) {
      failure.phase is :measuring and measured > 1.3
    } else {
      failure.phase is :settling and failure.gauges.pressure > 10
    }
}

// ## Aborts

// Whether a cycle is as an abort should leave it. It keeps any earlier failure, and takes at most
// one step, at that second.
pub spec fn is_aborted(before: Cycle, after: Cycle, kind: AbortKind, gauges: Reading) -> Bool {
  second = before.elapsed
  failure = before.failure else Failure { reason: :aborted, second, phase: before.phase(), gauges }
  phase = phase_after_abort(before, kind, gauges)
  after.failure == failure
    and after.phase() == phase
    and after.elapsed == second
    and after.hold == before.hold
    and after.rise == before.rise
    and if phase == before.phase() {
      after.progress == before.progress
    } else {
      after.progress.steps == before.progress.steps + [Step { second, phase, gauges }]
    }
}

spec fn phase_after_abort(cycle: Cycle, kind: AbortKind, gauges: Reading) -> Phase {
  if is_venting(cycle) or cycle.program is :leak_test { return :venting }
  if cycle.load?.kind != :liquid {
    return if kind is :now { :venting } else { :drying }
  }

  if kind is :now and gauges.load < 90 { :venting } else { :cooling }
}

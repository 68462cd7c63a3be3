// The controller. It's given a reading each second, and decides the phase, the valves and whether
// the cycle has passed. This file has what all cycles share, and the first two parts have the two
// kinds of cycle. The third spells out the terms that the claims use.
part cycles/steam, cycles/leak_test, cycles/rules

import json { Json }
import ./chamber { Valves }
import ./gauges { Celsius, Kpa, Reading }
import ./loads { Load }
import ./programs { Program, Reason, Recipe }
import ./refusal { Refusal }

const venting_temperature: Celsius = 90  // Below this, a liquid won't boil at the room's pressure.

// What a client is told that a cycle is doing.
pub type Phase =
  | pumping
  | steaming
  | heating
  | equalizing
  | holding
  | drying
  | cooling
  | settling
  | measuring
  | venting
  | done

pub Phase is Json

// Every reading from `start` to `start + seconds` was good. The temperatures are their extremes.
pub data Hold { start: Size, seconds: Size, coldest: Celsius, hottest: Celsius }
pub Hold is Json

pub data Failure { reason: Reason, second: Size, phase: Phase, gauges: Reading }
pub Failure is Json

// A plain abort leaves the cycle to wind down, and `now` skips that where it's safe to.
pub type AbortKind = plain | now

// The moment that a cycle moved on to a phase.
pub data Step { second: Size, phase: Phase, gauges: Reading }
pub Step is Json

// Where a cycle is, with what the controller has to remember there. Both kinds end by venting.
type Stage = steam(SteamRun) | leak_test(LeakTest) | venting | done

fn Stage.phase(self) -> Phase {
  match self {
    :steam(run) => run.phase.reported_as
    :leak_test(test) => test.phase()
    :venting => :venting
    :done => :done
  }
}

type Progress { stage: Stage, phase_start: Size = 0, steps: List<Step> = [] }

fn Progress.phase(self) -> Phase { @stage.phase() }

fn Progress.move_to(edit self, stage: Stage, second: Size, reading: Reading) {
  if stage.phase() != @phase() {
    @phase_start = second
    @steps.push(Step { second, phase: stage.phase(), gauges: reading })
  }

  @stage = stage
}

// Its times are in seconds since it started.
pub type Cycle {
  pub readonly number: Size,
  pub readonly program: Program,
  pub readonly load: Load?,  // A leak test has none.
  progress: Progress,
  pub readonly elapsed: Size = 0,
  pub readonly hold: Hold? = none,
  pub readonly rise: Kpa? = none,  // Over the whole of a leak test's measuring.
  pub readonly failure: Failure? = none,
  pub readonly readings: ProofOnly<List<Reading>> = proof_only([]),    // The first is at second 1.
  pub readonly valves_used: ProofOnly<List<Valves>> = proof_only([]),  // Up to each reading.
}
  claim @readings.size == @elapsed and @valves_used.size == @elapsed
  claim @follows_its_program()
  claim @pumps_a_liquid_only_above_110_kpa()
  claim @has_counted_its_pulses()
  claim @has_an_unbroken_hold()
  claim @holds_only_after_all_pulses()
  claim @has_the_extremes_of_its_hold()
  claim @winds_down_only_if_finished_or_failed()
  claim @passes_only_if_dried()
  claim @is_shut_while_it_measures()
  claim @has_a_rise_only_after_10_minutes_shut()
  claim @notes_only_a_real_loss_of_pressure()
  claim @has_readings_that_bear_out_its_failure()

  // **The first failure is final.**
  claim every method {
    if old @failure is not none { @failure == old @failure }
  }

  // **A liquid is vented only on a reading below 90 °C,** however its cycle went. An abort's
  // reading isn't one of `readings`, so `abort` has its own claim of this.
  claim every method except [abort] {
    if @load?.kind == :liquid and is_venting(self) and not is_venting(old self) {
      @elapsed == old @elapsed + 1 and @readings[@elapsed - 1].load < 90
    }
  }

pub fn Cycle.new(number: Size, program: Program, take load: Load?) -> Cycle {
  proved require program.suits(load?.kind)
  claim not is_venting(result)

  stage: Stage = match program.recipe {
    some(recipe) => :steam(SteamRun(recipe))
    none => :leak_test(:pumping)
  }

  Cycle { number, program, load, progress: Progress { stage } }
}

pub fn Cycle.phase(self) -> Phase { @progress.phase() }

pub fn Cycle.steps(self) -> [Step] { @progress.steps }

pub fn Cycle.is_running(self) -> Bool { @progress.stage is not :done }

pub fn Cycle.has_passed(self) -> Bool {
  claim result == (@progress.phase() is :done and @failure is none)
  claim if result and @program is not :leak_test { @hold?.seconds == full_hold(@program) }
  claim if result and @program is :leak_test { @rise is some(rise) and rise <= 1.3 }

  not @is_running() and @failure is none
}

// A test sterilizes nothing, even if it passes.
pub fn Cycle.has_sterilized(self) -> Bool {
  claim result == (@has_passed() and programs.is_for_loads(@program))

  @has_passed() and not @program.is_test
}

pub fn Cycle.valves(self) -> Valves {
  claim (result is :vent) == (@phase() is :venting) and (result is :room_air) == (@phase() is :done)
  claim if @program is :leak_test and @is_running() { result is :pump | :shut | :vent }

  // **A liquid isn't pumped into a vacuum.** The pump runs only after a reading above 110 kPa.
  claim if @load?.kind == :liquid and result is :pump {
    @elapsed > 0 and @readings[@elapsed - 1].pressure > 110
  }

  // **From its last pulse or its failure until it's vented, a liquid is kept under pressure.**
  // Water boils at 122.5 °C at this one.
  claim if @load?.kind == :liquid and @phase() is not :pumping | :steaming | :done {
    result == :steam(215) or result == :cool(215) or result is :vent
  }

  // A cycle that has failed, or finished its hold, gets no more steam.
  claim if @failure is not none or @hold?.seconds == full_hold(@program) { result is not :steam(_) }

  match @progress.stage {
    :steam(run) => run.valves()
    :leak_test(test) => test.valves()
    :venting => :vent
    :done => :room_air
  }
}

// Moves the cycle on by one second, given the reading at the end of that second.
pub fn Cycle.observe(edit self, reading: Reading) {
  require @is_running()
  claim @readings == old @readings + [reading]
  claim @valves_used == old @valves_used + [old @valves()]

  // Only a client aborts a cycle.
  claim if old @failure is none { @failure?.reason != :aborted }

  // **A liquid isn't left in a vacuum** while it waits for its hold. Cooling lets air in.
  spec is_liquid_in_vacuum = (old @load)?.kind == :liquid and reading.pressure < 95
  claim if is_liquid_in_vacuum and old @hold is none and old @failure is none {
    @phase() is :cooling and @failure?.reason == :weak_steam
  }

  // The hold starts with the first good reading at pressure.
  claim if old @phase() is :equalizing
      and programs.is_sterilizing(@program, reading)
      and not is_liquid_in_vacuum {
    @phase() is :holding and @hold?.start == @elapsed
  }

  // A good reading extends it. **A bad one fails the cycle at once,** so a hold never starts again.
  claim if old @phase() is :holding {
    if programs.is_sterilizing(@program, reading) {
      @failure is none and @hold?.start == old @hold?.start and @hold is not none
    } else {
      @failure?.second == @elapsed and @failure?.phase == :holding and @hold == old @hold
    }
  }

  // Drying takes 5 minutes, whatever it shows. **From its 150th second, the first reading above
  // 10 kPa fails the cycle,** and nothing else in it does.
  claim if old @phase() is :drying {
    seconds = @elapsed - old @progress.phase_start
    failure = Failure { reason: :no_vacuum, second: @elapsed, phase: :drying, gauges: reading }
    @phase() == (if seconds < 5 * 60 { Phase.drying } else { Phase.venting })
      and if old @failure is none {
        if seconds >= 150 and reading.pressure > 10 {
          @failure == failure
        } else {
          @failure is none
        }
      }
  }

  spec valves = @valves()
  decision = @decide(reading)

  @elapsed += 1
  @readings = proof_only(@readings + [reading])
  @valves_used = proof_only(@valves_used + [valves])
  if decision.counts_toward_hold { @hold = extended(@hold, @elapsed, reading) }
  if decision.rise is some(rise) { @rise = rise }
  if decision.fault is some(reason) and @failure is none {
    @failure = Failure { reason, second: @elapsed, phase: @progress.phase(), gauges: reading }
  }

  @progress.move_to(decision.next, @elapsed, reading)
}

pub fn Cycle.abort(edit self, reading: Reading, kind: AbortKind) {
  claim succeeds == old @is_running()
  claim if succeeds { is_aborted(old self, self, kind, reading) }

  // **No abort vents a hot liquid.**
  claim if @load?.kind == :liquid and is_venting(self) and not is_venting(old self) {
    reading.load < 90
  }

  // A plain abort changes nothing in a cycle that has failed.
  claim if kind is :plain and old @failure is not none { self == old self }

  if not @is_running() { fail Refusal.not_running }

  // A hot liquid would boil if it were vented, so nothing skips its cooling.
  has_hot_liquid = @load?.kind == :liquid and reading.load >= venting_temperature
  next: Stage = match @progress.stage {
    :steam(run) if kind is :plain or has_hot_liquid => run.wound_down()
    else => :venting
  }

  if @failure is none {
    @failure = Failure { reason: :aborted, second: @elapsed, phase: @phase(), gauges: reading }
  }

  @progress.move_to(next, @elapsed, reading)
}

// Returns the hold with one more good reading, which starts it if it hasn't started.
fn extended(so_far: Hold?, second: Size, reading: Reading) -> Hold {
  coldest = reading.coldest()
  hottest = reading.hottest()
  hold = so_far else return Hold { start: second, seconds: 0, coldest, hottest }
  Hold {
    start: hold.start,
    seconds: hold.seconds + 1,
    coldest: min(hold.coldest, coldest),
    hottest: max(hold.hottest, hottest),
  }
}

// ## Deciding

// A reading, and when it was taken. Both times include the second that it ends.
type Observation { reading: Reading, second: Size, seconds_in_phase: Int }

// All that one reading changes. `observe` only writes it down.
type Decision {
  next: Stage,
  fault: Reason? = none,  // This fails the cycle, unless it has already failed.
  counts_toward_hold: Bool = false,
  rise: Kpa? = none,
}

fn Cycle.decide(self, reading: Reading) -> Decision {
  second = @elapsed + 1
  now = Observation { reading, second, seconds_in_phase: second - @progress.phase_start }
  match @progress.stage {
    :steam(run) => run.decide(now)
    :leak_test(test) => test.decide(now)
    // The chamber airs itself in this same second, so a cycle mustn't end any sooner.
    :venting if gauges.is_venting_over(reading.pressure) => Decision { next: :done }
    :venting | :done => Decision { next: @progress.stage }
  }
}

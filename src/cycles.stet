// The controller. It's given a reading each second, and decides the phase, the valves and whether
// the cycle has passed. The terms that its claims use are spelled out in cycles/rules.stet.
part cycles/rules

import json { Json }
import ./chamber { Valves }
import ./gauges { Celsius, Kpa, Reading }
import ./loads { Load }
import ./programs { Program, Reason }
import ./refusal { Refusal }

// These are in seconds.
const pulse_limit = 300  // For each half of a pulse.
const heating_limit = 900
const probe_lag = 15  // The bare probes need this long to catch up with the steam.
const solid_equalizing_limit = 600
const liquid_equalizing_limit = 3600
const drying_time = 300
const drying_vacuum_time = 150  // From this second of drying on, the vacuum has to hold.
const leak_pumping_limit = 300
const leak_settling_time = 300
const leak_measuring_time = 600

const pressure_tolerance: Kpa = 1        // A pressure this close to its target has reached it.
const venting_temperature: Celsius = 90  // Below this, a liquid won't boil at the room's pressure.
const min_liquid_pressure: Kpa = 95      // The pump never takes a liquid this low.
const max_drying_pressure: Kpa = 10

// A leak test pumps down to the first of these, and may settle as high as the second.
const leak_test_vacuum: Kpa = 7
const max_settled_pressure: Kpa = 10
const max_rise: Kpa = 1.3

// In order, except that the first two repeat, and that a load is either dried or cooled. A failure
// skips ahead to that, so that the chamber always ends up safe to open. A leak test goes from
// pumping to settling, and its failure skips to venting. So may `ABORT now`, in any cycle.
pub type Phase =
  | pumping
  | steaming
  | heating     // up to the program's pressure
  | equalizing  // until the coldest probe is in range
  | holding
  | drying
  | cooling
  | settling
  | measuring
  | venting
  | done

pub Phase is Json

// Every reading from `start` to `start + seconds` was good. The temperatures are their extremes.
pub data Hold { start: Size, seconds: Size, coldest: Celsius, hottest: Celsius }
pub Hold is Json

pub data Failure { reason: Reason, second: Size, phase: Phase, gauges: Reading }
pub Failure is Json

// A plain abort leaves the cycle to wind down, and `now` skips that where it's safe to.
pub type AbortKind = plain | now

// The moment that a cycle moved on to a phase.
pub data Step { second: Size, phase: Phase, gauges: Reading }
pub Step is Json

type Progress { phase: Phase, phase_start: Size = 0, pulses_done: Size = 0, steps: List<Step> = [] }

fn Progress.move_to(edit self, phase: Phase, second: Size, reading: Reading) {
  if phase == @phase { return }
  if @phase is :steaming { @pulses_done += 1 }
  @phase = phase
  @phase_start = second
  @steps.push(Step { second, phase, gauges: reading })
}

// Its times are in seconds since it started.
pub type Cycle {
  pub readonly number: Size,
  pub readonly program: Program,
  pub readonly load: Load?,  // A leak test has none.
  progress: Progress,
  pressure_lost_at: Size? = none,  // The latest second that it was too low, since it was reached.
  pub readonly elapsed: Size = 0,
  pub readonly hold: Hold? = none,
  pub readonly rise: Kpa? = none,  // Over the whole of a leak test's measuring.
  pub readonly failure: Failure? = none,
  pub readonly readings: ProofOnly<List<Reading>> = proof_only([]),    // The first is at second 1.
  pub readonly valves_used: ProofOnly<List<Valves>> = proof_only([]),  // Up to each reading.
}
  claim @readings.size == @elapsed and @valves_used.size == @elapsed
  claim @follows_its_program()
  claim @pumps_a_liquid_only_above_110_kpa()
  claim @has_counted_its_pulses()
  claim @has_an_unbroken_hold()
  claim @holds_only_after_all_pulses()
  claim @has_the_extremes_of_its_hold()
  claim @winds_down_only_if_finished_or_failed()
  claim @passes_only_if_dried()
  claim @is_shut_while_it_measures()
  claim @has_a_rise_only_after_10_minutes_shut()
  claim @notes_only_a_real_loss_of_pressure()
  claim @has_readings_that_bear_out_its_failure()

  // **The first failure is final.**
  claim every method {
    if old @failure is not none { @failure == old @failure }
  }

  // **A liquid is vented only on a reading below 90 °C,** however its cycle went. An abort's
  // reading isn't one of `readings`, so `abort` has its own claim of this.
  claim every method except [abort] {
    if @load?.kind == :liquid and is_venting(self) and not is_venting(old self) {
      @elapsed == old @elapsed + 1 and @readings[@elapsed - 1].load < 90
    }
  }

pub fn Cycle.new(number: Size, program: Program, take load: Load?) -> Cycle {
  proved require program.suits(load?.kind)
  claim not is_venting(result)

  // The room's pressure is already below a liquid's trough, and the pump would make it a vacuum.
  phase: Phase = if program.is_for_liquids { :steaming } else { :pumping }
  Cycle { number, program, load, progress: Progress { phase } }
}

pub fn Cycle.phase(self) -> Phase { @progress.phase }

pub fn Cycle.steps(self) -> [Step] { @progress.steps }

pub fn Cycle.is_running(self) -> Bool { @phase() is not :done }

pub fn Cycle.has_passed(self) -> Bool {
  claim result == (@progress.phase is :done and @failure is none)
  claim if result and @program is not :leak_test { @hold?.seconds == full_hold(@program) }
  claim if result and @program is :leak_test { @rise is some(rise) and rise <= 1.3 }

  not @is_running() and @failure is none
}

// A test sterilizes nothing, even if it passes.
pub fn Cycle.has_sterilized(self) -> Bool {
  claim result == (@has_passed() and programs.is_for_loads(@program))

  @has_passed() and not @program.is_test
}

pub fn Cycle.valves(self) -> Valves {
  claim (result is :vent) == is_venting(self)
  claim if @program is :leak_test { result is :pump | :shut | :vent }

  // **A liquid isn't pumped into a vacuum.** The pump runs only after a reading above 110 kPa.
  claim if @load?.kind == :liquid and result is :pump {
    @elapsed > 0 and @readings[@elapsed - 1].pressure > 110
  }

  // **From its last pulse or its failure until it's vented, a liquid is kept under pressure.**
  // Water boils at 122.5 °C at this one.
  claim if @load?.kind == :liquid and @phase() is not :pumping | :steaming {
    result == :steam(215) or result == :cool(215) or result is :vent
  }

  // A cycle that has failed, or finished its hold, gets no more steam.
  claim if @failure is not none or @hold?.seconds == full_hold(@program) { result is not :steam(_) }

  match @phase() {
    :pumping | :drying => :pump
    :steaming => :steam(@program.pulses().crest)
    :heating | :equalizing | :holding => :steam(@program.pressure)
    :cooling => :cool(@program.pressure)
    :settling | :measuring => :shut
    :venting | :done => :vent
  }
}

// Moves the cycle on by one second, given the reading at the end of that second.
pub fn Cycle.observe(edit self, reading: Reading) {
  require @is_running()
  claim @readings == old @readings + [reading]
  claim @valves_used == old @valves_used + [old @valves()]

  // Only a client aborts a cycle.
  claim if old @failure is none { @failure?.reason != :aborted }

  // **A liquid isn't left in a vacuum** while it waits for its hold. Cooling lets air in.
  spec is_liquid_in_vacuum = (old @load)?.kind == :liquid and reading.pressure < 95
  claim if is_liquid_in_vacuum and old @hold is none and old @failure is none {
    @phase() is :cooling and @failure?.reason == :weak_steam
  }

  // The hold starts with the first good reading at pressure.
  claim if old @phase() is :equalizing
      and programs.is_sterilizing(@program, reading)
      and not is_liquid_in_vacuum {
    @phase() is :holding and @hold?.start == @elapsed
  }

  // A good reading extends it. **A bad one fails the cycle at once,** so a hold never starts again.
  claim if old @phase() is :holding {
    if programs.is_sterilizing(@program, reading) {
      @failure is none and @hold?.start == old @hold?.start and @hold is not none
    } else {
      @failure?.second == @elapsed and @failure?.phase == :holding and @hold == old @hold
    }
  }

  // Drying takes 5 minutes, whatever it shows. **From its 150th second, the first reading above
  // 10 kPa fails the cycle,** and nothing else in it does.
  claim if old @phase() is :drying {
    seconds = @elapsed - old @progress.phase_start
    failure = Failure { reason: :no_vacuum, second: @elapsed, phase: :drying, gauges: reading }
    @phase() == (if seconds < 5 * 60 { Phase.drying } else { Phase.venting })
      and if old @failure is none {
        if seconds >= 150 and reading.pressure > 10 {
          @failure == failure
        } else {
          @failure is none
        }
      }
  }

  spec valves = @valves()
  decision = @decide(reading)

  @elapsed += 1
  @readings = proof_only(@readings + [reading])
  @valves_used = proof_only(@valves_used + [valves])
  if decision.has_lost_pressure { @pressure_lost_at = @elapsed }
  if decision.counts_toward_hold { @hold = extended(@hold, @elapsed, reading) }
  if decision.rise is some(rise) { @rise = rise }
  if decision.fault is some(reason) and @failure is none {
    @failure = Failure { reason, second: @elapsed, phase: @progress.phase, gauges: reading }
  }

  @progress.move_to(decision.next, @elapsed, reading)
}

pub fn Cycle.abort(edit self, reading: Reading, kind: AbortKind = :plain) {
  claim succeeds == old @is_running()
  claim if succeeds { @failure is not none and @is_running() }
  claim if succeeds { is_aborted(old self, self, kind, reading) }

  // **No abort vents a hot liquid.**
  claim if @load?.kind == :liquid and is_venting(self) and not is_venting(old self) {
    reading.load < 90
  }

  // A plain abort changes nothing in a cycle that has failed.
  claim if kind is :plain and old @failure is not none { self == old self }

  if not @is_running() { fail Refusal.not_running }

  // A hot liquid would boil if it were vented, so nothing skips its cooling.
  has_hot_liquid = @program.is_for_liquids and reading.load >= venting_temperature
  next: Phase = if kind is :now and not has_hot_liquid { :venting } else { @wind_down_phase() }
  if @failure is none {
    @failure = Failure { reason: :aborted, second: @elapsed, phase: @phase(), gauges: reading }
  }

  @progress.move_to(next, @elapsed, reading)
}

// Where the cycle goes once its hold is over, or it has failed.
fn Cycle.wind_down_phase(self) -> Phase {
  if @phase() is :venting or @program is :leak_test { return :venting }
  if @program.is_for_liquids { :cooling } else { :drying }
}

// Returns the hold with one more good reading, which starts it if it hasn't started.
fn extended(so_far: Hold?, second: Size, reading: Reading) -> Hold {
  coldest = reading.coldest()
  hottest = reading.hottest()
  hold = so_far else return Hold { start: second, seconds: 0, coldest, hottest }
  Hold {
    start: hold.start,
    seconds: hold.seconds + 1,
    coldest: min(hold.coldest, coldest),
    hottest: max(hold.hottest, hottest),
  }
}

// ## Deciding

// All that one reading changes. `observe` only writes it down.
type Decision {
  next: Phase,
  fault: Reason? = none,  // This fails the cycle, unless it has already failed.
  has_lost_pressure: Bool = false,
  counts_toward_hold: Bool = false,
  rise: Kpa? = none,
}

fn Cycle.decide(self, reading: Reading) -> Decision {
  if @has_liquid_in_vacuum(reading) { return @give_up(:weak_steam) }

  match @phase() {
    :pumping if @program is :leak_test =>
      @wait_for(reading.pressure <= leak_test_vacuum, :settling, leak_pumping_limit, :no_vacuum)
    :pumping =>
      @wait_for(reading.pressure <= @program.pulses().trough, :steaming, pulse_limit, :no_vacuum)
    :steaming => {
      pulses = @program.pulses()
      next: Phase = if @progress.pulses_done + 1 < pulses.count { :pumping } else { :heating }
      @wait_for(has_reached(reading, pulses.crest), next, pulse_limit, :weak_steam)
    }
    :heating =>
      @wait_for(has_reached(reading, @program.pressure), :equalizing, heating_limit, :weak_steam)
    :equalizing => @noting_pressure(@decide_while_equalizing(reading), reading)
    :holding => @noting_pressure(@decide_while_holding(reading), reading)
    :drying => @decide_while_drying(reading)
    :cooling => Decision {
      next: if reading.hottest() < venting_temperature { :venting } else { :cooling },
    }
    :settling => @decide_while_settling(reading)
    :measuring => @decide_while_measuring(reading)
    :venting => Decision {
      next: if gauges.is_room_pressure(reading.pressure) { :done } else { :venting },
    }
    :done => @stay()
  }
}

fn Cycle.stay(self) -> Decision { Decision { next: @phase() } }

fn Cycle.give_up(self, reason: Reason) -> Decision {
  Decision { next: @wind_down_phase(), fault: reason }
}

// Steam that condenses and isn't replaced pulls a vacuum. A hold breaks long before that.
fn Cycle.has_liquid_in_vacuum(self, reading: Reading) -> Bool {
  @program.is_for_liquids
    and @phase() is :pumping | :steaming | :heating | :equalizing
    and reading.pressure < min_liquid_pressure
}

fn Cycle.wait_for(self, is_ready: Bool, next: Phase, limit: Int, reason: Reason) -> Decision {
  if is_ready { return Decision { next } }
  if @seconds_in_phase() < limit { @stay() } else { @give_up(reason) }
}

fn Cycle.noting_pressure(self, decision: Decision, reading: Reading) -> Decision {
  Decision { ..decision, has_lost_pressure: not has_reached(reading, @program.pressure) }
}

fn Cycle.decide_while_equalizing(self, reading: Reading) -> Decision {
  proved require @program is not :leak_test

  if @program.hold_fault(reading) is none {
    return Decision { next: :holding, counts_toward_hold: true }
  }

  if @seconds_in_phase() < probe_lag { return @stay() }
  if programs.steam_fault(reading) is some(reason) { return @give_up(@blame(reason, reading)) }

  limit = if @program.is_for_liquids { liquid_equalizing_limit } else { solid_equalizing_limit }
  if @seconds_in_phase() < limit { @stay() } else { @give_up(@blame(:cold_load, reading)) }
}

fn Cycle.decide_while_holding(self, reading: Reading) -> Decision {
  proved require @program is not :leak_test

  if @program.hold_fault(reading) is some(reason) {
    return @give_up(if reason is :too_cold | :too_hot { reason } else { @blame(reason, reading) })
  }

  is_over = @seconds_in_phase() >= @program.hold_seconds
  Decision { next: if is_over { @wind_down_phase() } else { :holding }, counts_toward_hold: true }
}

// The probes lag behind a pressure that falls or comes back, which looks like superheat or air. So
// the steam is blamed for being weak instead, until they've had time to catch up.
fn Cycle.blame(self, suspect: Reason, reading: Reading) -> Reason {
  are_probes_behind = @pressure_lost_at is some(second) and @elapsed + 1 - second < probe_lag
  has_pressure = has_reached(reading, @program.pressure)
  if has_pressure and not are_probes_behind { suspect } else { :weak_steam }
}

// A leak that spoils the vacuum has drawn unfiltered air over the load. That fails the cycle, but
// doesn't change when drying ends.
fn Cycle.decide_while_drying(self, reading: Reading) -> Decision {
  is_spoiled = @seconds_in_phase() >= drying_vacuum_time and reading.pressure > max_drying_pressure
  Decision {
    next: if @seconds_in_phase() < drying_time { :drying } else { :venting },
    fault: if is_spoiled { :no_vacuum } else { none },
  }
}

// A shut phase always runs for its full time, and only its last reading counts.
fn Cycle.decide_while_settling(self, reading: Reading) -> Decision {
  if @seconds_in_phase() < leak_settling_time { return @stay() }
  if reading.pressure > max_settled_pressure { return @give_up(:leak) }
  Decision { next: :measuring }
}

fn Cycle.decide_while_measuring(self, reading: Reading) -> Decision {
  if @seconds_in_phase() < leak_measuring_time { return @stay() }
  rise = @rise_to(reading)
  Decision { next: :venting, rise, fault: if rise > max_rise { :leak } else { none } }
}

// How far the pressure has risen since this phase began.
fn Cycle.rise_to(self, reading: Reading) -> Kpa {
  start = @progress.steps.last() else panic("measuring is never the first phase")
  reading.pressure - start.gauges.pressure
}

// This includes the second that's being decided.
fn Cycle.seconds_in_phase(self) -> Int { @elapsed + 1 - @progress.phase_start }

fn has_reached(reading: Reading, target: Kpa) -> Bool {
  reading.pressure >= target - pressure_tolerance
}

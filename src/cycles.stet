// The controller. It's given a reading each second, and decides the phase, the valves and whether
// the cycle has passed.
import json { Json }
import ./chamber { Valves }
import ./gauges { Celsius, Kpa, Reading }
import ./loads { Load }
import ./programs { Program, Reason }
import ./refusal { Refusal }

// These are in seconds.
const pulse_limit = 300  // For each half of a pulse.
const heating_limit = 900
const settling_time = 15  // The bare probes need this long to catch up with the steam.
const solid_equalizing_limit = 600
const liquid_equalizing_limit = 3600
const drying_time = 300
const drying_vacuum_time = 150  // From this second of drying on, the vacuum has to hold.
const leak_pumping_limit = 300
const leak_settling_time = 300
const leak_measuring_time = 600

const pressure_tolerance: Kpa = 1        // A pressure this close to its target has reached it.
const venting_temperature: Celsius = 90  // Below this, a liquid won't boil at the room's pressure.
const min_liquid_pressure: Kpa = 95      // The pump never takes a liquid this low.

// A leak test pumps down to the first of these, and may settle as high as the second.
const leak_test_vacuum: Kpa = 7
const max_settled_pressure: Kpa = 10
const max_rise: Kpa = 1.3

// In order, except that the first two repeat, and that a load is either dried or cooled. A failure
// skips ahead to that, so that the chamber always ends up safe to open. A leak test goes from
// pumping to settling, and its failure skips to venting. So may `ABORT now`, in any cycle.
pub type Phase =
  | pumping
  | steaming
  | heating     // up to the program's pressure
  | equalizing  // until the coldest probe is in range
  | holding
  | drying
  | cooling
  | settling
  | measuring
  | venting
  | done

pub Phase is Json

// Every reading from `start` to `start + seconds` was good. The temperatures are their extremes.
pub data Hold { start: Size, seconds: Size, coldest: Celsius, hottest: Celsius }
pub Hold is Json

pub data Failure { reason: Reason, second: Size, phase: Phase, gauges: Reading }
pub Failure is Json

// A plain abort leaves the cycle to wind down, and `now` skips that where it's safe to.
pub type AbortKind = plain | now

// The moment that a cycle moved on to a phase.
pub data Step { second: Size, phase: Phase, gauges: Reading }
pub Step is Json

type Progress { phase: Phase, phase_start: Size = 0, pulses_done: Size = 0, steps: List<Step> = [] }

fn Progress.move_to(edit self, phase: Phase, second: Size, reading: Reading) {
  if phase == @phase { return }
  if @phase is :steaming { @pulses_done += 1 }
  @phase = phase
  @phase_start = second
  @steps.push(Step { second, phase, gauges: reading })
}

// Its times are in seconds since it started.
pub type Cycle {
  pub readonly number: Size,
  pub readonly program: Program,
  pub readonly load: Load?,  // A leak test has none.
  progress: Progress,
  pressure_lost_at: Size? = none,  // The latest second that it was too low, since it was reached.
  pub readonly elapsed: Size = 0,
  pub readonly hold: Hold? = none,
  pub readonly rise: Kpa? = none,  // Over the whole of a leak test's measuring.
  pub readonly failure: Failure? = none,
  pub readonly readings: ProofOnly<List<Reading>> = proof_only([]),    // The first is at second 1.
  pub readonly valves_used: ProofOnly<List<Valves>> = proof_only([]),  // Up to each reading.
}
  claim @readings.size == @elapsed and @valves_used.size == @elapsed

  // A liquid gets its own program, and is cooled where any other load is dried.
  claim (@program is :liquid_121) == (@load?.kind == :liquid)
  claim @progress.phase != if @load?.kind == :liquid { Phase.drying } else { Phase.cooling }

  // A leak test alone has no load. It has no steam, hold or drying, and nothing else measures.
  claim (@program is :leak_test) == (@load is none)
  claim if @program is :leak_test {
    @hold is none and @progress.phase is :pumping | :settling | :measuring | :venting | :done
  } else {
    @rise is none and @progress.phase is not :settling | :measuring
  }

  // The pump stops as soon as a liquid is down to 110 kPa, which is above the room's pressure.
  claim if @load?.kind == :liquid and @progress.phase is :pumping {
    @elapsed > 0 and @readings[@elapsed - 1].pressure > 110
  }

  // **The hold is unbroken.** Every reading in it was in range and saturated.
  claim if @hold is some(hold) {
    1 <= hold.start
      and hold.start + hold.seconds <= @elapsed
      and every second in hold.start..=hold.start + hold.seconds {
        programs.is_sterilizing(@program, @readings[second - 1])
      }
  }

  // The hold's coldest and hottest are the extremes of every probe over all of it.
  claim if @hold is some(hold) {
    held = @readings[hold.start - 1..hold.start + hold.seconds]
    (every reading in held { probes_are_within(reading, hold.coldest, hold.hottest) })
      and (any reading in held { a_probe_shows(reading, hold.coldest) })
      and (any reading in held { a_probe_shows(reading, hold.hottest) })
  }

  // **The hold comes only after all of the pulses,** as the pressure gauge showed them.
  claim if @hold is some(hold) { has_had_all_pulses(@program, @readings[..hold.start - 1]) }

  // Until then, the controller's count of pulses agrees with the gauge.
  claim match @progress.phase {
    :pumping =>
      @program is :leak_test or half_pulses(@program, @readings) == 2 * @progress.pulses_done
    :steaming => half_pulses(@program, @readings) == 2 * @progress.pulses_done + 1
    :heating | :equalizing => has_had_all_pulses(@program, @readings)
    :holding | :drying | :cooling | :settling | :measuring | :venting | :done => true
  }

  // **A cycle gets past its hold, or its measuring, only by finishing it or by failing.**
  claim match @progress.phase {
    :pumping | :steaming | :heating | :equalizing | :settling | :measuring =>
      @hold is none and @rise is none and @failure is none
    :holding => @hold is some(hold)
      and hold.start + hold.seconds == @elapsed
      and hold.seconds < full_hold(@program)
      and @failure is none
    :drying | :cooling | :venting | :done => @failure is not none
      or @hold?.seconds == full_hold(@program)
      or (@rise is some(rise) and rise <= 1.3)
  }

  // **Any load but a liquid passes only after 5 minutes of drying, with every reading from the
  // 150th second on at 10 kPa or less.**
  claim if @load?.kind != :liquid and @failure is none and @hold is some(hold) {
    start = hold.start + full_hold(@program)
    end = start + 5 * 60
    (every second in start + 150..=min(end, @elapsed) { @readings[second - 1].pressure <= 10 })
      and if is_venting(self) {
        end <= @elapsed
      } else {
        @progress.phase is :holding or (@progress.phase_start == start and @elapsed < end)
      }
  }

  // **A leak test's rise is over 10 full minutes shut,** which began once it had settled.
  claim if @rise is some(rise) {
    any start in 1..=@elapsed - 10 * 60 {
      has_settled(@readings, @valves_used, start)
        and was_shut(@valves_used, start, start + 10 * 60)
        and rise == @readings[start + 10 * 60 - 1].pressure - @readings[start - 1].pressure
    }
  }

  // Until then, it has been shut since its phase began, on a reading that allowed that.
  claim if @progress.phase is :settling | :measuring {
    start = @progress.phase_start
    1 <= start <= @elapsed
      and was_shut(@valves_used, start, @elapsed)
      and @progress.steps.last()?.gauges == @readings[start - 1]
      and if @progress.phase is :settling {
        @elapsed < start + 5 * 60 and @readings[start - 1].pressure <= 7
      } else {
        @elapsed < start + 10 * 60 and has_settled(@readings, @valves_used, start)
      }
  }

  // A loss of pressure is one that the gauge showed.
  claim if @pressure_lost_at is some(second) {
    1 <= second <= @elapsed and not programs.is_up_to_pressure(@program, @readings[second - 1])
  }

  // Unless the cycle was aborted, its failure has that second's reading, which bears out the
  // reason. Weak steam may have got its pressure back by then.
  claim if @failure is some(failure) and failure.reason is not :aborted {
    1 <= failure.second <= @elapsed
      and failure.gauges == @readings[failure.second - 1]
      and (programs.is_shown(failure.reason, @program, failure.gauges)
        or is_after_a_dip(failure, @program, @readings)
        or shows_a_leak(failure, @rise))
  }

  // **The first failure is final.**
  claim every method {
    if old @failure is not none { @failure == old @failure }
  }

  // **A liquid is vented only on a reading below 90 °C,** however its cycle went. An abort's
  // reading isn't one of `readings`, so `abort` has its own claim of this.
  claim every method except [abort] {
    if @load?.kind == :liquid and is_venting(self) and not is_venting(old self) {
      @elapsed == old @elapsed + 1 and @readings[@elapsed - 1].load < 90
    }
  }

pub spec fn is_venting(cycle: Cycle) -> Bool { cycle.progress.phase is :venting | :done }

// Whether a cycle is as an abort should leave it. It keeps any earlier failure, and takes at most
// one step, at that second.
pub spec fn is_aborted(before: Cycle, after: Cycle, kind: AbortKind, gauges: Reading) -> Bool {
  second = before.elapsed
  failure = before.failure else Failure { reason: :aborted, second, phase: before.phase(), gauges }
  phase = phase_after_abort(before, kind, gauges)
  after.failure == failure
    and after.phase() == phase
    and after.elapsed == second
    and after.hold == before.hold
    and after.rise == before.rise
    and if phase == before.phase() {
      after.progress == before.progress
    } else {
      after.progress.steps == before.progress.steps + [Step { second, phase, gauges }]
    }
}

spec fn phase_after_abort(cycle: Cycle, kind: AbortKind, gauges: Reading) -> Phase {
  if is_venting(cycle) or cycle.program is :leak_test { return :venting }
  if cycle.load?.kind != :liquid {
    return if kind is :now { :venting } else { :drying }
  }

  if kind is :now and gauges.load < 90 { :venting } else { :cooling }
}

pub spec fn full_hold(program: Program) -> Int {
  if program is :solid_134 { 3 * 60 } else if program is :bowie_dick { 210 } else { 15 * 60 }
}

spec fn has_had_all_pulses(program: Program, readings: [Reading]) -> Bool {
  half_pulses(program, readings) >= 2 * if program is :liquid_121 { 17 } else { 4 }
}

// How often the pressure fell to the trough, or then rose to within 1 kPa of the crest. A liquid
// starts below its trough. This shares no limit with the code that it judges.
spec fn half_pulses(program: Program, readings: [Reading]) -> Int {
  last = readings.last() else return if program is :liquid_121 { 1 } else { 0 }
  before = half_pulses(program, readings[..readings.size - 1])
  trough: Kpa = if program is :liquid_121 { 110 } else { 10 }
  crest: Kpa = if program is :liquid_121 { 200 } else { 120 }
  has_turned = if before % 2 == 0 { last.pressure <= trough } else { last.pressure >= crest - 1 }
  if has_turned { before + 1 } else { before }
}

// Whether a failure is for weak steam, with a pressure that was too low in its last 15 seconds.
spec fn is_after_a_dip(failure: Failure, program: Program, readings: [Reading]) -> Bool {
  failure.reason is :weak_steam
    and failure.phase is :equalizing | :holding
    and any at in max(failure.second - 15, 0)..failure.second {
      not programs.is_up_to_pressure(program, readings[at])
    }
}

// Whether a failure is for a leak, with a pressure that settled too high or then rose too far.
spec fn shows_a_leak(failure: Failure, rise: Kpa?) -> Bool {
  failure.reason is :leak
    and if rise is some(measured) {
      failure.phase is :measuring and measured > 1.3
    } else {
      failure.phase is :settling and failure.gauges.pressure > 10
    }
}

// Whether a second ends 5 minutes shut, which began at 7 kPa or less and ended at 10 or less.
spec fn has_settled(readings: [Reading], valves: [Valves], second: Int) -> Bool {
  5 * 60 < second <= readings.size
    and readings[second - 5 * 60 - 1].pressure <= 7
    and was_shut(valves, second - 5 * 60, second)
    and readings[second - 1].pressure <= 10
}

// Whether every valve was shut from one second's reading to another's.
spec fn was_shut(valves: [Valves], from: Int, to: Int) -> Bool {
  0 <= from <= to <= valves.size and every at in from..to { valves[at] is :shut }
}

spec fn probes_are_within(reading: Reading, low: Celsius, high: Celsius) -> Bool {
  low <= reading.chamber <= high and low <= reading.drain <= high and low <= reading.load <= high
}

spec fn a_probe_shows(reading: Reading, temperature: Celsius) -> Bool {
  reading.chamber == temperature or reading.drain == temperature or reading.load == temperature
}

pub fn Cycle.new(number: Size, program: Program, take load: Load?) -> Cycle {
  proved require program.suits(load?.kind)
  claim not is_venting(result)

  // The room's pressure is already below a liquid's trough, and the pump would make it a vacuum.
  phase: Phase = if program.is_for_liquids { :steaming } else { :pumping }
  Cycle { number, program, load, progress: Progress { phase } }
}

pub fn Cycle.phase(self) -> Phase { @progress.phase }

pub fn Cycle.steps(self) -> [Step] { @progress.steps }

pub fn Cycle.is_running(self) -> Bool { @phase() is not :done }

pub fn Cycle.has_passed(self) -> Bool {
  claim result == (@progress.phase is :done and @failure is none)
  claim if result and @program is not :leak_test { @hold?.seconds == full_hold(@program) }
  claim if result and @program is :leak_test { @rise is some(rise) and rise <= 1.3 }

  not @is_running() and @failure is none
}

// A test sterilizes nothing, even if it passes.
pub fn Cycle.has_sterilized(self) -> Bool {
  claim result == (@has_passed() and programs.is_for_loads(@program))

  @has_passed() and not @program.is_test
}

pub fn Cycle.valves(self) -> Valves {
  claim (result is :vent) == is_venting(self)
  claim if @program is :leak_test { result is :pump | :shut | :vent }

  // **A liquid isn't pumped into a vacuum.** The pump runs only after a reading above 110 kPa.
  claim if @load?.kind == :liquid and result is :pump {
    @elapsed > 0 and @readings[@elapsed - 1].pressure > 110
  }

  // **From its last pulse or its failure until it's vented, a liquid is kept under pressure.**
  // Water boils at 122.5 °C at this one.
  claim if @load?.kind == :liquid and @phase() is not :pumping | :steaming {
    result == :steam(215) or result == :cool(215) or result is :vent
  }

  // A cycle that has failed, or finished its hold, gets no more steam.
  claim if @failure is not none or @hold?.seconds == full_hold(@program) { result is not :steam(_) }

  match @phase() {
    :pumping | :drying => :pump
    :steaming => :steam(@program.pulses().crest)
    :heating | :equalizing | :holding => :steam(@program.pressure)
    :cooling => :cool(@program.pressure)
    :settling | :measuring => :shut
    :venting | :done => :vent
  }
}

// Moves the cycle on by one second, given the reading at the end of that second.
pub fn Cycle.observe(edit self, reading: Reading) {
  require @is_running()
  claim @readings == old @readings + [reading]
  claim @valves_used == old @valves_used + [old @valves()]

  // Only a client aborts a cycle.
  claim if old @failure is none { @failure?.reason != :aborted }

  // **A liquid isn't left in a vacuum** while it waits for its hold. Cooling lets air in.
  spec is_liquid_in_vacuum = (old @load)?.kind == :liquid and reading.pressure < 95
  claim if is_liquid_in_vacuum and old @hold is none and old @failure is none {
    @phase() is :cooling and @failure?.reason == :weak_steam
  }

  // The hold starts with the first good reading at pressure.
  claim if old @phase() is :equalizing
      and programs.is_sterilizing(@program, reading)
      and not is_liquid_in_vacuum {
    @phase() is :holding and @hold?.start == @elapsed
  }

  // A good reading extends it. **A bad one fails the cycle at once,** so a hold never starts again.
  claim if old @phase() is :holding {
    if programs.is_sterilizing(@program, reading) {
      @failure is none and @hold?.start == old @hold?.start and @hold is not none
    } else {
      @failure?.second == @elapsed and @failure?.phase == :holding and @hold == old @hold
    }
  }

  // Drying takes 5 minutes, whatever it shows. **From its 150th second, the first reading above
  // 10 kPa fails the cycle,** and nothing else in it does.
  claim if old @phase() is :drying {
    seconds = @elapsed - old @progress.phase_start
    failure = Failure { reason: :no_vacuum, second: @elapsed, phase: :drying, gauges: reading }
    @phase() == (if seconds < 5 * 60 { Phase.drying } else { Phase.venting })
      and if old @failure is none {
        if seconds >= 150 and reading.pressure > 10 {
          @failure == failure
        } else {
          @failure is none
        }
      }
  }

  spec valves = @valves()
  decision = @decide(reading)
  rise = if @phase() is :measuring and decision is not :stay { @rise_to(reading) } else { @rise }
  wind_down: Phase = if @is_drying_over() { :venting } else { @wind_down_phase() }
  if @phase() is :equalizing | :holding and not has_reached(reading, @program.pressure) {
    @pressure_lost_at = @elapsed + 1
  }

  @rise = rise
  @elapsed += 1
  @readings = proof_only(@readings + [reading])
  @valves_used = proof_only(@valves_used + [valves])
  next: Phase = match decision {
    :stay => @progress.phase
    :enter(phase) => phase
    :count_toward_hold => {
      hold = extended(@hold, @elapsed, reading)
      @hold = hold
      if hold.seconds < @program.hold_seconds { :holding } else { wind_down }
    }
    :give_up(reason) => {
      @failure = Failure { reason, second: @elapsed, phase: @progress.phase, gauges: reading }
      wind_down
    }
  }

  @progress.move_to(next, @elapsed, reading)
}

pub fn Cycle.abort(edit self, reading: Reading, kind: AbortKind = :plain) {
  claim succeeds == old @is_running()
  claim if succeeds { @failure is not none and @is_running() }
  claim if succeeds { is_aborted(old self, self, kind, reading) }

  // **No abort vents a hot liquid.**
  claim if @load?.kind == :liquid and is_venting(self) and not is_venting(old self) {
    reading.load < 90
  }

  // A plain abort changes nothing in a cycle that has failed.
  claim if kind is :plain and old @failure is not none { self == old self }

  if not @is_running() { fail Refusal.not_running }

  // A hot liquid would boil if it were vented, so nothing skips its cooling.
  has_hot_liquid = @program.is_for_liquids and reading.load >= venting_temperature
  next: Phase = if kind is :now and not has_hot_liquid { :venting } else { @wind_down_phase() }
  if @failure is none {
    @failure = Failure { reason: :aborted, second: @elapsed, phase: @phase(), gauges: reading }
  }

  @progress.move_to(next, @elapsed, reading)
}

// Where the cycle goes once its hold is over, or it has failed.
fn Cycle.wind_down_phase(self) -> Phase {
  if @phase() is :venting or @program is :leak_test { return :venting }
  if @program.is_for_liquids { :cooling } else { :drying }
}

// Returns the hold with one more good reading, which starts it if it hasn't started.
fn extended(so_far: Hold?, second: Size, reading: Reading) -> Hold {
  coldest = reading.coldest()
  hottest = reading.hottest()
  hold = so_far else return Hold { start: second, seconds: 0, coldest, hottest }
  Hold {
    start: hold.start,
    seconds: hold.seconds + 1,
    coldest: min(hold.coldest, coldest),
    hottest: max(hold.hottest, hottest),
  }
}

// ## Deciding

type Decision = stay | enter(Phase) | count_toward_hold | give_up(Reason)

fn Cycle.decide(self, reading: Reading) -> Decision {
  if @has_liquid_in_vacuum(reading) { return :give_up(:weak_steam) }

  match @phase() {
    :pumping if @program is :leak_test =>
      @wait_for(reading.pressure <= leak_test_vacuum, :settling, leak_pumping_limit, :no_vacuum)
    :pumping =>
      @wait_for(reading.pressure <= @program.pulses().trough, :steaming, pulse_limit, :no_vacuum)
    :steaming => {
      pulses = @program.pulses()
      next: Phase = if @progress.pulses_done + 1 < pulses.count { :pumping } else { :heating }
      @wait_for(has_reached(reading, pulses.crest), next, pulse_limit, :weak_steam)
    }
    :heating =>
      @wait_for(has_reached(reading, @program.pressure), :equalizing, heating_limit, :weak_steam)
    :equalizing => @decide_while_equalizing(reading)
    :holding => if @program.hold_fault(reading) is some(reason) {
      :give_up(if reason is :too_cold | :too_hot { reason } else { @blame(reason, reading) })
    } else {
      :count_toward_hold
    }
    :drying => @decide_while_drying(reading)
    :cooling => if reading.hottest() < venting_temperature { :enter(:venting) } else { :stay }
    :settling =>
      @judge_leak(leak_settling_time, reading.pressure <= max_settled_pressure, :measuring)
    :measuring => @judge_leak(leak_measuring_time, @rise_to(reading) <= max_rise, :venting)
    :venting => if gauges.is_room_pressure(reading.pressure) { :enter(:done) } else { :stay }
    :done => :stay
  }
}

// Steam that condenses and isn't replaced pulls a vacuum. A hold breaks long before that.
fn Cycle.has_liquid_in_vacuum(self, reading: Reading) -> Bool {
  @program.is_for_liquids
    and @phase() is :pumping | :steaming | :heating | :equalizing
    and reading.pressure < min_liquid_pressure
}

fn Cycle.wait_for(self, is_ready: Bool, next: Phase, limit: Int, reason: Reason) -> Decision {
  if is_ready {
    :enter(next)
  } else if @seconds_in_phase() >= limit {
    :give_up(reason)
  } else {
    :stay
  }
}

fn Cycle.decide_while_equalizing(self, reading: Reading) -> Decision {
  proved require @program is not :leak_test

  if @program.hold_fault(reading) is none { return :count_toward_hold }
  if @seconds_in_phase() < settling_time { return :stay }
  if programs.steam_fault(reading) is some(reason) { return :give_up(@blame(reason, reading)) }

  limit = if @program.is_for_liquids { liquid_equalizing_limit } else { solid_equalizing_limit }
  if @seconds_in_phase() < limit { return :stay }
  :give_up(@blame(:cold_load, reading))
}

// The probes lag behind a pressure that falls or comes back, which looks like superheat or air. So
// the steam is blamed for being weak instead, until they've had time to settle.
fn Cycle.blame(self, suspect: Reason, reading: Reading) -> Reason {
  is_settling = @pressure_lost_at is some(second) and @elapsed + 1 - second < settling_time
  if has_reached(reading, @program.pressure) and not is_settling { suspect } else { :weak_steam }
}

// A leak that spoils the drying vacuum has drawn unfiltered air over the load.
fn Cycle.decide_while_drying(self, reading: Reading) -> Decision {
  proved require @program is not :leak_test

  needs_vacuum = @failure is none and @seconds_in_phase() >= drying_vacuum_time
  if needs_vacuum and reading.pressure > @program.pulses().trough { return :give_up(:no_vacuum) }
  if @is_drying_over() { :enter(:venting) } else { :stay }
}

// Whether the second that's being decided is the last of drying.
fn Cycle.is_drying_over(self) -> Bool { @phase() is :drying and @seconds_in_phase() >= drying_time }

// A shut phase always runs for its full time, and only its last reading counts.
fn Cycle.judge_leak(self, seconds: Int, is_tight: Bool, next: Phase) -> Decision {
  if @seconds_in_phase() < seconds { return :stay }
  if is_tight { :enter(next) } else { :give_up(:leak) }
}

// How far the pressure has risen since this phase began.
fn Cycle.rise_to(self, reading: Reading) -> Kpa {
  start = @progress.steps.last() else panic("measuring is never the first phase")
  reading.pressure - start.gauges.pressure
}

// This includes the second that's being decided.
fn Cycle.seconds_in_phase(self) -> Int { @elapsed + 1 - @progress.phase_start }

fn has_reached(reading: Reading, target: Kpa) -> Bool {
  reading.pressure >= target - pressure_tolerance
}

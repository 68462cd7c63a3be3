// How every program but the leak test runs, from its first pulse until it's ready to vent.
part of cycles

// These are in seconds.
const pulse_limit = 300  // For each half of a pulse.
const heating_limit = 900
const probe_lag = 15  // The bare probes need this long to catch up with the steam.
const solid_equalizing_limit = 600
const liquid_equalizing_limit = 3600
const drying_time = 300
const drying_vacuum_time = 150  // From this second of drying on, the vacuum has to hold.

const pressure_tolerance: Kpa = 1    // A pressure this close to its target has reached it.
const min_liquid_pressure: Kpa = 95  // The pump never takes a liquid this low.
const max_drying_pressure: Kpa = 10

// In order, except that the first two repeat, and that a load is either dried or cooled. A failure
// skips ahead to that, so that the chamber always ends up safe to open.
table SteamPhase | reported_as: Phase {
  pumping        | :pumping
  steaming       | :steaming
  heating        | :heating     // up to the recipe's pressure
  equalizing     | :equalizing  // until the coldest probe is in range
  holding        | :holding
  drying         | :drying
  cooling        | :cooling
}

type SteamRun {
  recipe: Recipe,
  phase: SteamPhase,
  pulses_done: Size = 0,
  pressure_lost_at: Size? = none,  // The latest second that it was too low, since it was reached.
}

fn SteamRun.new(recipe: Recipe) -> SteamRun {
  // The room's pressure is already below a liquid's trough, and the pump would make it a vacuum.
  SteamRun { recipe, phase: if recipe.is_for_liquids { :steaming } else { :pumping } }
}

fn SteamRun.valves(self) -> Valves {
  match @phase {
    :pumping | :drying => :pump
    :steaming => :steam(@recipe.pulses().crest)
    :heating | :equalizing | :holding => :steam(@recipe.pressure)
    :cooling => :cool(@recipe.pressure)
  }
}

fn SteamRun.decide(self, now: Observation) -> Decision {
  if @has_liquid_in_vacuum(now.reading) { return @give_up(:weak_steam) }

  match @phase {
    :pumping => if now.reading.pressure <= @recipe.pulses().trough {
      Decision { next: @moved_to(:steaming) }
    } else {
      @keep_waiting(now, pulse_limit, :no_vacuum)
    }
    :steaming => if has_reached(now.reading, @recipe.pulses().crest) {
      Decision { next: @after_a_pulse() }
    } else {
      @keep_waiting(now, pulse_limit, :weak_steam)
    }
    :heating => if has_reached(now.reading, @recipe.pressure) {
      Decision { next: @moved_to(:equalizing) }
    } else {
      @keep_waiting(now, heating_limit, :weak_steam)
    }
    :equalizing => @noting_pressure(now).decide_while_equalizing(now)
    :holding => @noting_pressure(now).decide_while_holding(now)
    :drying => @decide_while_drying(now)
    :cooling => if now.reading.hottest() < venting_temperature {
      Decision { next: :venting }
    } else {
      @stay()
    }
  }
}

// Steam that condenses and isn't replaced pulls a vacuum. A hold breaks long before that.
fn SteamRun.has_liquid_in_vacuum(self, reading: Reading) -> Bool {
  @recipe.is_for_liquids
    and @phase is :pumping | :steaming | :heating | :equalizing
    and reading.pressure < min_liquid_pressure
}

fn SteamRun.decide_while_equalizing(self, now: Observation) -> Decision {
  if @recipe.hold_fault(now.reading) is none {
    return Decision { next: @moved_to(:holding), counts_toward_hold: true }
  }

  if now.seconds_in_phase < probe_lag { return @stay() }
  if programs.steam_fault(now.reading) is some(reason) { return @give_up(@blame(reason, now)) }

  limit = if @recipe.is_for_liquids { liquid_equalizing_limit } else { solid_equalizing_limit }
  @keep_waiting(now, limit, @blame(:cold_load, now))
}

fn SteamRun.decide_while_holding(self, now: Observation) -> Decision {
  if @recipe.hold_fault(now.reading) is some(reason) {
    return @give_up(if reason is :too_cold | :too_hot { reason } else { @blame(reason, now) })
  }

  is_over = now.seconds_in_phase >= @recipe.hold_seconds
  Decision { next: if is_over { @wound_down() } else { :steam(self) }, counts_toward_hold: true }
}

// A leak that spoils the vacuum has drawn unfiltered air over the load. That fails the cycle, but
// doesn't change when drying ends.
fn SteamRun.decide_while_drying(self, now: Observation) -> Decision {
  needs_vacuum = now.seconds_in_phase >= drying_vacuum_time
  is_spoiled = needs_vacuum and now.reading.pressure > max_drying_pressure
  Decision {
    next: if now.seconds_in_phase < drying_time { :steam(self) } else { :venting },
    fault: if is_spoiled { :no_vacuum } else { none },
  }
}

// ## Pressure

fn has_reached(reading: Reading, target: Kpa) -> Bool {
  reading.pressure >= target - pressure_tolerance
}

fn SteamRun.noting_pressure(self, now: Observation) -> SteamRun {
  if has_reached(now.reading, @recipe.pressure) { return self }
  SteamRun { ..self, pressure_lost_at: now.second }
}

// The probes lag behind a pressure that falls or comes back, which looks like superheat or air. So
// the steam is blamed for being weak instead, until they've had time to catch up. This second's
// pressure has to have been noted already.
fn SteamRun.blame(self, suspect: Reason, now: Observation) -> Reason {
  are_probes_behind = @pressure_lost_at is some(second) and now.second - second < probe_lag
  if are_probes_behind { :weak_steam } else { suspect }
}

// ## Moving on

fn SteamRun.stay(self) -> Decision { Decision { next: :steam(self) } }

fn SteamRun.give_up(self, reason: Reason) -> Decision {
  Decision { next: @wound_down(), fault: reason }
}

// Gives up for this reason once the phase has lasted as long as the limit.
fn SteamRun.keep_waiting(self, now: Observation, limit: Int, reason: Reason) -> Decision {
  if now.seconds_in_phase < limit { @stay() } else { @give_up(reason) }
}

fn SteamRun.moved_to(self, phase: SteamPhase) -> Stage { :steam(SteamRun { ..self, phase }) }

fn SteamRun.after_a_pulse(self) -> Stage {
  pulses_done = @pulses_done + 1
  phase: SteamPhase = if pulses_done < @recipe.pulses().count { :pumping } else { :heating }
  :steam(SteamRun { ..self, phase, pulses_done })
}

// Where the cycle goes once its hold is over, or it has failed.
fn SteamRun.wound_down(self) -> Stage {
  @moved_to(if @recipe.is_for_liquids { :cooling } else { :drying })
}

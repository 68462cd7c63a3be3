// The physics of the chamber, a second at a time. Air and steam each have a partial pressure, and
// steam heats whatever it condenses on up to the boiling point at its own share of the pressure.
// So wherever there's air, a probe is colder than the total pressure suggests.
//
// Pressures are in kPa, temperatures are in °C, and rates are per second.
import ./conditions { Conditions, Setting }
import ./gauges { Celsius, Kpa, Reading }
import ./loads { Load }

const atmosphere = F64(gauges.atmosphere)
const room_temperature = 20.0
const room_vapor_pressure = 2.34  // Steam thinner than this has nothing to condense on.
const pump_limit = 3.0            // The deepest vacuum that the pump can pull.

// The share of a pressure difference that flows through each valve.
const pump_rate = 0.03
const steam_rate = 0.04
const air_rate = 0.3

const purge_rate = 0.3  // The share of the steam that air drives out while the chamber is vented.

// The share of the steam that condenses on the walls.
const wall_rate = 0.002
const cooled_wall_rate = 0.03

const probe_rate = 0.3          // The share of a temperature difference that a bare probe closes.
const drain_concentration = 10  // How much richer in air the drain is than the chamber.

// The steam that a kilojoule condenses, as a pressure in this chamber of 600 liters.
const kpa_per_kilojoule = 0.14

// What the chamber is connected to.
pub type Valves =
  | pump
  | steam(up_to: Kpa)
  | cool(air_up_to: Kpa)  // Compressed air takes the place of the steam that condenses.
  | vent
  | shut
  | room_air  // It takes the place of whatever was there, through a door or the vent.

pub type Chamber {
  pub readonly conditions: Conditions = Conditions {},
  air: F64 = atmosphere,
  steam: F64 = 0.0,
  air_in_load: F64 = atmosphere,
  chamber_probe: F64 = room_temperature,
  drain_probe: F64 = room_temperature,
  load_probe: F64 = room_temperature,
}

// Whether the gases and the probes are the same, whatever the conditions are.
pub spec fn has_same_contents(a: Chamber, b: Chamber) -> Bool {
  identical(Chamber { ..a, conditions: b.conditions }, b)
}

// Whether it and its load hold the room's air and nothing else, as new ones do.
pub spec fn is_aired(chamber: Chamber) -> Bool {
  chamber.air == atmosphere and chamber.steam == 0.0 and chamber.air_in_load == atmosphere
}

pub fn Chamber.new() -> Chamber { Chamber {} }

pub fn Chamber.read(self) -> Reading {
  Reading {
    pressure: to_kpa(@pressure()),
    saturation: to_celsius(boiling_point(@pressure())),
    chamber: to_celsius(@chamber_probe),
    drain: to_celsius(@drain_probe),
    load: to_celsius(@load_probe),
  }
}

pub fn Chamber.set(edit self, setting: Setting) { @conditions.apply(setting) }

// A load takes its heat with it when it goes, and a new one comes from the room.
pub fn Chamber.change_load(edit self) { @load_probe = room_temperature }

pub fn Chamber.run_one_second(edit self, valves: Valves, load: Load?) {
  @condense_on_walls(if valves is :cool(_) { cooled_wall_rate } else { wall_rate })
  if load is some(contents) { @exchange_heat(contents) }
  @exchange_with_room(F64(@conditions.leak) / 60.0 / atmosphere, load)
  @flow(valves, load)
  @air_in_load = max(@air_in_load, @air)
  @update_bare_probes()
}

fn Chamber.pressure(self) -> F64 { @air + @steam }

// ## Gas

fn Chamber.flow(edit self, valves: Valves, load: Load?) {
  pressure = @pressure()
  match valves {
    :pump => if pressure > pump_limit { @let_out(pump_rate * (pressure - pump_limit), load) }
    :steam(target) => {
      amount = inflow(steam_rate, F64(@conditions.steam_pressure), pressure, target)
      air_share = F64(@conditions.steam_air) / 100.0
      @air += amount * air_share
      @steam += amount * (1.0 - air_share)
    }
    :cool(target) => @air += inflow(air_rate, F64(target), pressure, target)
    :vent => {
      @exchange_with_room(air_rate, load)
      @purge()

      // With no pressure left to hold it back, the air blows right through. The cycle ends on this
      // same test, so this is its last chance to leave the chamber aired.
      if gauges.is_venting_over(to_kpa(@pressure())) { @air_out() }
    }
    :shut => {}
    :room_air => @air_out()
  }
}

fn Chamber.air_out(edit self) {
  @air = atmosphere
  @steam = 0.0
  @air_in_load = atmosphere
}

// Filtered air takes the place of steam, which would otherwise stay and go on heating the load.
fn Chamber.purge(edit self) {
  amount = purge_rate * @steam
  @steam -= amount
  @air += amount
}

// What a regulator lets in from a source. It stops at its target, and nothing flows back.
fn inflow(rate: F64, source: F64, pressure: F64, target: Kpa) -> F64 {
  max(0.0, min(rate * (source - pressure), F64(target) - pressure))
}

// Air comes in under vacuum, and the mixture goes out under pressure.
fn Chamber.exchange_with_room(edit self, rate: F64, load: Load?) {
  excess = @pressure() - atmosphere
  if excess > 0.0 { @let_out(rate * excess, load) } else { @air -= rate * excess }
}

// Air and steam leave in the proportion that they're in, which is why it takes several pulses.
fn Chamber.let_out(edit self, amount: F64, load: Load?) {
  share = amount / @pressure()
  @air -= @air * share
  @steam -= @steam * share
  @air_in_load -= @air_in_load * share * (load?.permeability() else 1.0)
}

// ## Heat

fn Chamber.condense_on_walls(edit self, rate: F64) {
  if @steam > room_vapor_pressure { @steam -= rate * (@steam - room_vapor_pressure) }
}

fn Chamber.exchange_heat(edit self, load: Load) {
  gap = temperature_under(@pressure() - @air_in_load) - @load_probe
  if gap < 0.0 {
    @load_probe += gap / load.cooling_lag()
    return
  }

  // A cold load is held back by the steam that there is to condense.
  kpa_per_degree = load.heat_capacity() * kpa_per_kilojoule
  condensed = min(kpa_per_degree * gap / load.heating_lag(), @steam / 2.0)
  @steam -= condensed
  @load_probe += condensed / kpa_per_degree
}

fn Chamber.update_bare_probes(edit self) {
  steam_share = @steam / @pressure()
  steam_in_drain = @pressure() * steam_share.powi(drain_concentration)
  superheat = F64(@conditions.superheat) * steam_share  // The drain is wet, so it has none.
  @chamber_probe += probe_rate * (temperature_under(@steam) + superheat - @chamber_probe)
  @drain_probe += probe_rate * (temperature_under(steam_in_drain) - @drain_probe)
}

// The temperature that a surface settles at, given the partial pressure of the steam around it.
fn temperature_under(steam: F64) -> F64 {
  if steam <= room_vapor_pressure { room_temperature } else { boiling_point(steam) }
}

// Equation 31 of the steam standard IAPWS-IF97, with its names. It holds from 0.6 kPa up.
fn boiling_point(pressure: F64) -> F64 {
  beta = (pressure / 1000.0).sqrt().sqrt()
  e = (beta - 17.073846940092) * beta + 14.915108613530
  f = (1167.0521452767 * beta + 12020.824702470) * beta - 4823.2657361591
  g = (-724213.16703206 * beta - 3232555.0322333) * beta + 405113.40542057
  d = 2.0 * g / (-f - (f * f - 4.0 * e * g).sqrt())
  n9 = -0.23855557567849
  n10 = 650.17534844798
  kelvins = (n10 + d - ((n10 + d).powi(2) - 4.0 * (n9 + n10 * d)).sqrt()) / 2.0
  kelvins - 273.15
}

fn to_kpa(pressure: F64) -> Kpa {
  Kpa.from_float(pressure, :half_even) else panic("the pressure is finite")
}

fn to_celsius(degrees: F64) -> Celsius {
  Celsius.from_float(degrees, :half_even) else panic("a temperature is finite")
}

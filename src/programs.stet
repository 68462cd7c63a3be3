// The programs that a cycle can run, and what each asks of the steam.
import json { Json }
import ./gauges { Celsius, Kpa, Reading }
import ./loads { LoadKind }

const band: Celsius = 3  // How far above its program's temperature a probe may be in the hold.
const saturation_tolerance: Celsius = 1

// How steam is used. The pressure is that of saturated steam in the middle of the band.
pub table Recipe | temperature: Celsius | pressure: Kpa | hold_seconds: Int | is_for_liquids: Bool {
  solid_134      | 134                  | 317.8         | 180               | false
  solid_121      | 121                  | 215.0         | 900               | false
  liquid_121     | 121                  | 215.0         | 900               | true
  bowie_dick     | 134                  | 317.8         | 210               | false
}

// What a client can start. A leak test uses no steam, so it has no recipe.
pub table Program | is_test: Bool | recipe: Recipe? {
  solid_134       | false         | :solid_134
  solid_121       | false         | :solid_121
  liquid_121      | false         | :liquid_121
  leak_test       | true          | none
  bowie_dick      | true          | :bowie_dick
}

pub Program is Json

// Whether a program sterilizes a load. The others test the machine.
pub spec fn is_for_loads(program: Program) -> Bool {
  program is :solid_134 | :solid_121 | :liquid_121
}

// Each pulse pumps the chamber down to the trough, and fills it with steam to the crest.
pub data Pulses { count: Int, trough: Kpa, crest: Kpa }

// A vacuum would boil a liquid, so its pulses stay above the room's pressure, and it needs more.
pub fn Recipe.pulses(self) -> Pulses {
  if @is_for_liquids {
    Pulses { count: 17, trough: 110, crest: 200 }
  } else {
    Pulses { count: 4, trough: 10, crest: 120 }
  }
}

// The kind is none if the chamber is empty.
pub fn Program.suits(self, kind: LoadKind?) -> Bool {
  match self {
    :solid_134 | :solid_121 => kind is some(:instruments | :textiles)
    :liquid_121 => kind == :liquid
    :leak_test => kind is none
    :bowie_dick => kind == :test_pack
  }
}

// Why a cycle failed.
pub type Reason =
  | no_vacuum    // The pump didn't reach its vacuum in time, or keep it in drying, as with a leak.
  | weak_steam   // The steam didn't reach its pressure in time, or lost it.
  | trapped_air  // The steam is colder than its pressure says that it should be.
  | superheated  // The steam is hotter than that.
  | cold_load    // The steam was good, but the middle of the load didn't heat up in time.
  | too_cold     // A probe fell below the band during the hold.
  | too_hot      // A probe rose above it.
  | leak         // The pressure rose too far in a leak test.
  | aborted

pub Reason is Json

// What the hold asks of a reading. This shares no helper or limit with the code that it judges.
pub spec fn is_sterilizing(program: Program, reading: Reading) -> Bool {
  low: Celsius = if program is :solid_134 | :bowie_dick { 134 } else { 121 }
  low <= reading.chamber <= low + 3
    and low <= reading.drain <= low + 3
    and low <= reading.load <= low + 3
    and -1 <= reading.saturation - reading.chamber <= 1
    and -1 <= reading.saturation - reading.drain <= 1
}

pub spec fn is_up_to_pressure(program: Program, reading: Reading) -> Bool {
  reading.pressure >= if program is :solid_134 | :bowie_dick { 316.8 } else { 214 }
}

// Whether the gauges bear out a reason. This too shares nothing with the code that it judges.
pub spec fn is_shown(reason: Reason, program: Program, reading: Reading) -> Bool {
  low: Celsius = if program is :solid_134 | :bowie_dick { 134 } else { 121 }
  has_pressure = is_up_to_pressure(program, reading)
  match reason {
    :no_vacuum => reading.pressure > match program {
      :liquid_121 => 110
      :leak_test => 7
      else => 10
    }
    :weak_steam => not has_pressure
    :trapped_air => has_pressure and min(reading.chamber, reading.drain) < reading.saturation - 1
    :superheated => has_pressure and max(reading.chamber, reading.drain) > reading.saturation + 1
    :cold_load => has_pressure and not is_sterilizing(program, reading)
    :too_cold => reading.chamber < low or reading.drain < low or reading.load < low
    :too_hot => reading.chamber > low + 3 or reading.drain > low + 3 or reading.load > low + 3
    :leak | :aborted => false  // One reading isn't enough.
  }
}

// Compares pressure with temperature. The load's probe is left out, since it lags in good steam.
pub fn steam_fault(reading: Reading) -> Reason? {
  if reading.saturation - min(reading.chamber, reading.drain) > saturation_tolerance {
    return :trapped_air
  }

  if max(reading.chamber, reading.drain) - reading.saturation > saturation_tolerance {
    return :superheated
  }

  none
}

// Returns why a reading can't count toward the hold, or none if it can.
pub fn Recipe.hold_fault(self, reading: Reading) -> Reason? {
  claim every program: Program {
    if program.recipe == self { (result is none) == is_sterilizing(program, reading) }
  }

  if reading.coldest() < @temperature { return :too_cold }
  if reading.hottest() > @temperature + band { return :too_hot }
  steam_fault(reading)
}

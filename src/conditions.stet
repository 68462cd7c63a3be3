// What a test can change about the machine and its steam supply.
import json { Json }
import ./gauges { Celsius, Kpa }

pub type Amount = Decimal(2)
pub type Leak = Amount where 0 <= it <= 1000
pub type SupplyPressure = Kpa where 0 <= it <= 600
pub type Percent = Amount where 0 <= it <= 100
pub type Superheat = Celsius where 0 <= it <= 100

pub data Conditions {
  leak: Leak = 0,  // How fast the pressure rises under a full vacuum, in kPa a minute.
  steam_pressure: SupplyPressure = 400,
  steam_air: Percent = 0,    // How much of the supply is air.
  superheat: Superheat = 0,  // How far the supply is above its saturation temperature.
}

pub Conditions is Json

pub type Setting =
  | leak(Leak)
  | steam_pressure(SupplyPressure)
  | steam_air(Percent)
  | superheat(Superheat)

pub fn Conditions.apply(edit self, setting: Setting) {
  match setting {
    :leak(value) => @leak = value
    :steam_pressure(value) => @steam_pressure = value
    :steam_air(value) => @steam_air = value
    :superheat(value) => @superheat = value
  }
}

// What the instruments show. The controller and the door locks see nothing else of the chamber.
import json { Json }

pub type Celsius = Decimal(2)
pub type Kpa = Decimal(1)  // Every pressure is absolute.

pub const atmosphere: Kpa = 101.3

const venting_tolerance: Kpa = 1

// The chamber and the controller both ask this, of the same second's pressure. The chamber then
// lets the room's air right through, and the controller ends the cycle. The next cycle may start
// before another second has run, so it finds the chamber aired only because the two agree. A
// claim on `Sterilizer` proves that it does.
pub fn is_venting_over(pressure: Kpa) -> Bool { (pressure - atmosphere).abs() <= venting_tolerance }

pub data Reading {
  pressure: Kpa,
  saturation: Celsius,  // How hot pure, saturated steam would be at this pressure.
  chamber: Celsius,     // The probe in the free space, which superheated steam makes too hot.
  drain: Celsius,       // The probe in the drain, where air collects.
  load: Celsius,        // The probe in the middle of the load.
}

pub Reading is Json

pub fn Reading.coldest(self) -> Celsius { min(@chamber, min(@drain, @load)) }

pub fn Reading.hottest(self) -> Celsius { max(@chamber, max(@drain, @load)) }

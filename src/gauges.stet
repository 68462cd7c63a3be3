// What the instruments show. The controller and the door locks see nothing else of the chamber.
import json { Json }

pub type Celsius = Decimal(2)
pub type Kpa = Decimal(1)  // Every pressure is absolute.

pub const atmosphere: Kpa = 101.3

// Whether venting is over.
pub fn is_room_pressure(pressure: Kpa) -> Bool { (pressure - atmosphere).abs() <= 1 }

pub data Reading {
  pressure: Kpa,
  saturation: Celsius,  // How hot pure, saturated steam would be at this pressure.
  chamber: Celsius,     // The probe in the free space, which superheated steam makes too hot.
  drain: Celsius,       // The probe in the drain, where air collects.
  load: Celsius,        // The probe in the middle of the load.
}

pub Reading is Json

pub fn Reading.coldest(self) -> Celsius { min(@chamber, min(@drain, @load)) }

pub fn Reading.hottest(self) -> Celsius { max(@chamber, max(@drain, @load)) }

// What goes into the chamber, and how it takes up heat and holds on to air.
import json { Json }

// The tracking software's name for a load, such as its barcode.
pub type Label = Text where 1 <= it.size <= 200

// The chamber has one size, so a heavier load is a denser one.
pub type Kilograms = Int where 1 <= it <= 100

// The specific heat is in kJ per kg and degree, and the lag is in seconds.
pub table LoadKind | specific_heat: F64 | lag_per_kg: F64 {
  instruments      | 0.5                | 0.8
  textiles         | 1.4                | 1.0
  liquid           | 4.2                | 12.0
  test_pack        | 1.4                | 1.0  // It's made of textiles.
}

pub const test_pack_kg = 7

pub data Load { label: Label, kind: LoadKind, kg: Kilograms }
pub Load is Json

// In kJ per degree.
pub fn Load.heat_capacity(self) -> F64 { @kind.specific_heat * F64(@kg) }

// The time constant of the load's middle, in seconds, while steam condenses on it.
pub fn Load.heating_lag(self) -> F64 { 5.0 + @kind.lag_per_kg * F64(@kg) }

pub fn Load.cooling_lag(self) -> F64 { 300.0 + @heating_lag() }

// How freely air leaves the load's middle, from 1 for an open tray down toward 0.
pub fn Load.permeability(self) -> F64 {
  match @kind {
    :textiles | :test_pack => 1.0 / (1.0 + (F64(@kg) / 35.0).powi(2))
    :instruments | :liquid => 1.0
  }
}

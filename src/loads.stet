// What goes into the chamber.
import json { Json }

// The tracking software's name for a load, such as its barcode.
pub type Label = Text where 1 <= it.size <= 200

// The chamber has one size, so a heavier load is a denser one.
pub type Kilograms = Int where 1 <= it <= 100

pub type LoadKind = instruments | textiles | liquid

pub data Load { label: Label, kind: LoadKind, kg: Kilograms }
pub Load is Json

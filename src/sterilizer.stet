// The whole machine, and the interlocks on its doors. Other modules can't write its fields.
import ./chamber { Chamber }
import ./gauges { Reading }
import ./loads { Load }
import ./refusal { Refusal }

pub type Door = dirty | clean

pub type Sterilizer {
  pub readonly open_door: Door? = none,  // One field, so that both doors can't be open.
  pub readonly load: Load? = none,
  chamber: Chamber = Chamber(),
}

pub fn Sterilizer.new() -> Sterilizer { Sterilizer {} }

pub fn Sterilizer.reading(self) -> Reading { @chamber.read() }

// ## Doors

// Returns why a door can't be opened now, or none if it can.
pub fn Sterilizer.door_lock(self, door: Door) -> Refusal? {
  if @open_door is some(open) {
    return if open == door { none } else { :other_door_open }
  }

  match door {
    :clean => :not_passed
    :dirty => none
  }
}

pub fn Sterilizer.open(edit self, door: Door) {
  if @door_lock(door) is some(reason) { fail reason }
  @open_door = door
}

pub fn Sterilizer.close(edit self, door: Door) {
  if @open_door == door { @open_door = none }
}

// ## Loads

pub fn Sterilizer.put_in(edit self, take load: Load) {
  door = @open_door else fail Refusal.doors_closed
  if door is not :dirty { fail Refusal.wrong_door }
  if @load is not none { fail Refusal.occupied }
  @load = load
  @chamber.reset_load_probe()
}

// The load leaves by whichever door is open.
pub fn Sterilizer.take_out(edit self) -> Load {
  if @open_door is none { fail Refusal.doors_closed }
  load = @load.take() else fail Refusal.empty
  @chamber.reset_load_probe()
  load
}

// Why a command was refused. The client is sent the case's name.
pub type Refusal =
  | unknown_command
  | bad_argument
  | other_door_open
  | not_passed  // No cycle has passed since the dirty door was last open.
  | doors_closed
  | wrong_door  // A load goes in only on the dirty side.
  | occupied
  | empty
  | not_running

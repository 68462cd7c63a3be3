// Why a command was refused. The client is sent the case's name.
pub type Refusal =
  | unknown_command
  | bad_argument
  | other_door_open
  | under_pressure  // or under vacuum
  | running
  | liquid_too_hot
  | chamber_too_hot
  | not_passed          // No load has passed since the dirty door was last open.
  | passed_load_inside  // All that can be done with it is to take it out on the clean side.
  | doors_closed
  | wrong_door  // A load goes in only on the dirty side.
  | occupied
  | empty
  | door_open
  | wrong_program
  | pack_used
  | out_of_service
  | not_running
  | no_such_cycle
  | expired
  | not_a_failed_test
